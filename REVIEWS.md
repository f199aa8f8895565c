# Reviews

## 2027-01-09, at 24b3913

I tried the built page in Chromium:
- About 1,000 small random plays, with random answers, cuts, keeps, take-backs and Undo. A checker
  that shares no code with the page judged each call sheet, dead end and offer to settle. All were
  right, and so every listed rule held.
- The sample with each actor and each pair out, sketch shows of 12 to 30 scenes, and crowded plays of
  up to 30 actors, 100 roles and 60 scenes. The slowest answer took 2.3 s.
- Double clicks, Y and N in a menu, Ctrl+Z in a form, two tabs, full storage, odd titles, damaged
  copies, replacing a play and undoing that, and printing. I found nothing wrong there.

### Bugs

Both use this play, which has no snags with everyone well. The company is Ann, Bob, Cy and Di. The
Singer is Ann's, the King and the Ghost are Bob's, and the Clown is Cy's. Every change takes 60 s.
Each role is on for its whole scene, and no scene depends on another. Ann is out.

| Scene | Length | Role | Optional |
|-|-|-|-|
| 1 | 3:00 | King | no |
| 2 | 2:00 | Singer | yes |
| 3 | 5:00 | Ghost | yes |
| 4 to 16 | 3:00 each | Clown | yes |

**1. A small show that only needs two cuts gets no call sheet.**
- Input: answer "No, nor anyone else" to every question.
- Right answer: cut scenes 2 and 3, and run 42:00 with no covers. Nobody can play the Singer, and
  without scene 2 Bob has no time to change. The page gives those cuts if there are only 15 scenes,
  or if scenes 4 to 16 are required. Being allowed to cut more shouldn't stop the show.
- What it did: after six questions, "Hold the curtain. No way through has turned up.", with the
  warning about too many possibilities. It advises making more scenes optional, and a dead end has no
  "Cut it tonight", so the stage manager can't make the two cuts there.
- If the fourth question gets a yes, Di is sent on with the book, though no reading is needed.
- README.md allows that the search can miss a casting, but its example is a heavily doubled play of
  12 actors and 36 roles, and this has four of each. It isn't a lone case: 8 of 14 random shows of 30
  two-handed sketches for six actors, with every answer a no, ended this way though cuts would do.

**2. The offer to settle goes missing, with no warning.**
- Input: mark Ann out, and look at any of the first three questions.
- Right answer: "You could already go on, with 0 covers and scenes 2 and 3 cut", with "Settle for
  that", as there is with 15 scenes. Failing that, README.md says that when the search reaches its
  limit, "the page says that there may be a better way".
- What it did: it showed neither the offer nor the warning, just as when nothing confirmed could go on.

### For the owner to decide

I saw each of these, and each may be deliberate.
1. **Should the page ask whether it's still the same night?** It doesn't look at the date. In the
   sample with Tom out, cut "The Billabong" and reopen the page: the call sheet is still up, however
   much later that is. Add Kirra and then mark Tom back, and her night has that cut too. The ticket
   says both "until everyone is back" and "never outlasts the night".
2. **Should a dead end's chart follow your cuts?** Take scenes 1 to 3 above with only scene 2
   optional, cover the Singer, cut scene 2, and answer no to the rest. The page says that the King and
   the Ghost are "on stage or changing at once". The chart below it still plays scene 2 between them,
   counts it in the running time, and shows the Singer as a gap to fill.
3. **Should a cut say which interval it is?** With two optional intervals that are both called
   "Interval", cut the first. The copied message says only "Cuts: - Interval", and the answer is "Cut
   Interval", so the company can't tell which one has gone.
4. **Should a stored play that can't be read be offered as a download?** Damage to the answers alone
   is enough to show the sample in place of the play. The first click then takes the warning away, and
   Undo doesn't bring it back. The play is left under `prompt-book.unread`, out of a user's reach.

## 2027-01-09, second review, at 50ae63e

I tried the built page in Chromium, where the first review hadn't:
- About 30,000 random steps in two tabs, mixing edits with answers, cuts and Undo. Nothing panicked,
  and at some 500 points the page showed the same play, answers and chart as a fresh load.
- The forms by mouse and keyboard, dragging scenes, and reopening a saved copy, also twice and with a
  byte order mark. Full names on a phone and on A4, and printing in dark mode.
- Shows of up to 60 optional scenes with long chains of dependencies, where the slowest answer took
  1.8 s. On 775 random plays, "3 more yeses would do it" never promised too few.

### Bugs

**1. A second press while the page is busy answers a question that nobody has seen.**
- Input: the company is Ann, Bob, Cy, Di, Ed and Flo. Parts 1 to 6 are theirs in that order, and so are
  Parts 7 to 12. Every change takes 60 s. There are 60 optional scenes of 3:00, each with two parts on
  throughout: 1 and 2, then 3 and 4, and so on round. Mark Ann out. At "Does Ed know the part of
  Part 1?", click "Yes, all of it". The question stays up for 0.7 to 1.1 s, with no sign that the page
  is working. Click again, 0.6 s after the first click.
- Right answer: only "Ed knows Part 1" is recorded, since both clicks were made while that question
  was showing. README.md says that a cover counts as knowing a scene only after a yes about it.
- What it did: it also recorded "Cy knows Part 7", a question that first came up after the second
  click, and went on to the third. Two more yeses give a call sheet that sends Cy on in a part that
  nobody asked about. The answer is still there after "Start a new night".
- Pressing Y twice does the same. A true double click is ignored, as it should be. With the processor
  slowed four times, as for a phone, 30 scenes are enough, with the clicks a second apart. README.md
  expects an answer to take "a second or two" in a heavily doubled play.

**2. A form overrides another tab's removal without asking.**
- Input: open the sample in two tabs. In the first, edit "The Swagman's Yarn" and type 4:30 as its
  length. In the second, remove that scene. Go back to the first, and press Save.
- Right answer: a warning first, as there is when the other tab has changed the scene. README.md says
  that a form asks before it overrides another tab's changes.
- What it did: the form showed no warning, and closed as usual. The scene was back in the play, but
  after "The Last Coach" instead of third, and "The Billabong" no longer depended on it.
- In the same way the Ghost comes back with no entrances, and Tom with no roles. A comment in the code
  shows that adding them afresh is meant, so it's the missing question that I count.

### For the owner to decide

I saw each of these, and each may be deliberate.
1. **Should the page open with no signal?** The brief is an outback town. An open page goes on working
   offline, but a reload gives the browser's error page, and the play is out of reach until there's a
   signal. Opened from disk, the site says "This page doesn't run from a file".
2. **Should Undo say what it undid?** With Tom out, answer one question, make "The Trial" 12:00 long,
   go back to Tonight and press Undo. The question stays and nothing is said, but the edit has gone.
   The next answer disables Redo, so the edit is lost without anyone having noticed.
3. **Should removing a role ask first?** "Remove" takes all its entrances with it at one click, and
   Undo doesn't survive a reload. Remove the Ghost and the Swagman, and "The Billabong" becomes an
   interval, so that scenes 9 and 10 become 8 and 9.
4. **Should the chart show whole names?** It has room for about eight letters, and a name has no tip.
   Alexandra Ng and Alexandra Papadopoulos are both "Alexandr…", on screen and on paper.
