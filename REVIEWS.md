# Reviews

## 2027-01-09, at 24b3913

I tried the built page in Chromium:
- About 1,000 small random plays, with random answers, cuts, keeps, take-backs and Undo. A checker
  that shares no code with the page judged each call sheet, dead end and offer to settle. All were
  right, and so every listed rule held.
- The sample with each actor and each pair out, sketch shows of 12 to 30 scenes, and crowded plays of
  up to 30 actors, 100 roles and 60 scenes. The slowest answer took 2.3 s.
- Double clicks, Y and N in a menu, Ctrl+Z in a form, two tabs, full storage, odd titles, damaged
  copies, replacing a play and undoing that, and printing. I found nothing wrong there.

### Bugs

Both use this play, which has no snags with everyone well. The company is Ann, Bob, Cy and Di. The
Singer is Ann's, the King and the Ghost are Bob's, and the Clown is Cy's. Every change takes 60 s.
Each role is on for its whole scene, and no scene depends on another. Ann is out.

| Scene | Length | Role | Optional |
|-|-|-|-|
| 1 | 3:00 | King | no |
| 2 | 2:00 | Singer | yes |
| 3 | 5:00 | Ghost | yes |
| 4 to 16 | 3:00 each | Clown | yes |

**1. A small show that only needs two cuts gets no call sheet.**
- Input: answer "No, nor anyone else" to every question.
- Right answer: cut scenes 2 and 3, and run 42:00 with no covers. Nobody can play the Singer, and
  without scene 2 Bob has no time to change. The page gives those cuts if there are only 15 scenes,
  or if scenes 4 to 16 are required. Being allowed to cut more shouldn't stop the show.
- What it did: after six questions, "Hold the curtain. No way through has turned up.", with the
  warning about too many possibilities. It advises making more scenes optional, and a dead end has no
  "Cut it tonight", so the stage manager can't make the two cuts there.
- If the fourth question gets a yes, Di is sent on with the book, though no reading is needed.
- README.md allows that the search can miss a casting, but its example is a heavily doubled play of
  12 actors and 36 roles, and this has four of each. It isn't a lone case: 8 of 14 random shows of 30
  two-handed sketches for six actors, with every answer a no, ended this way though cuts would do.

**2. The offer to settle goes missing, with no warning.**
- Input: mark Ann out, and look at any of the first three questions.
- Right answer: "You could already go on, with 0 covers and scenes 2 and 3 cut", with "Settle for
  that", as there is with 15 scenes. Failing that, README.md says that when the search reaches its
  limit, "the page says that there may be a better way".
- What it did: it showed neither the offer nor the warning, just as when nothing confirmed could go on.

### For the owner to decide

I saw each of these, and each may be deliberate.
1. **Should the page ask whether it's still the same night?** It doesn't look at the date. In the
   sample with Tom out, cut "The Billabong" and reopen the page: the call sheet is still up, however
   much later that is. Add Kirra and then mark Tom back, and her night has that cut too. The ticket
   says both "until everyone is back" and "never outlasts the night".
2. **Should a dead end's chart follow your cuts?** Take scenes 1 to 3 above with only scene 2
   optional, cover the Singer, cut scene 2, and answer no to the rest. The page says that the King and
   the Ghost are "on stage or changing at once". The chart below it still plays scene 2 between them,
   counts it in the running time, and shows the Singer as a gap to fill.
3. **Should a cut say which interval it is?** With two optional intervals that are both called
   "Interval", cut the first. The copied message says only "Cuts: - Interval", and the answer is "Cut
   Interval", so the company can't tell which one has gone.
4. **Should a stored play that can't be read be offered as a download?** Damage to the answers alone
   is enough to show the sample in place of the play. The first click then takes the warning away, and
   Undo doesn't bring it back. The play is left under `prompt-book.unread`, out of a user's reach.
