import test_tabs { BrowserTab, css }
import ../test_support/steps { cuts, figures, headline, rows, say_yes, without }

with test_tabs

// Lachie takes the lead, keeps one scene of Squatter Crane, and hands the rest to Priya.
fn without_the_lead() -> BrowserTab {
  tab = without("Marg")
  say_yes(tab, 4)
  tab
}

// Wen takes the Sergeant, and the four scenes with the Swagman or the Shearer go.
fn settled_early() -> BrowserTab {
  tab = without("Tom")
  say_yes(tab, 1)
  expect tab.is_visible("You could already go on, with 1 cover and scenes 3, 5, 6 and 8 cut.")
  tab.click("Settle for that")
  tab
}

test "the casting lists the roles that changed hands first, with a row for each half of a split" {
  tab = without_the_lead()
  expect headline(tab) == "The show goes on."
  expect figures(tab) == ["1:20:00", "3", "3", "0"]
  expect rows(tab, ".cast").size == 15
  expect rows(tab, ".cast")[..5] == [
    "Nell Quill | Lachie for Marg | 1, 2, 5, 7, 9, 10",
    "Squatter Crane Split | Lachie | 4",
    "Squatter Crane Split | Priya for Lachie | 9",
    "Fiddler | Priya for Lachie | 5",
    "Captain Midnight | Dev | 1, 5, 7, 9, 10",
  ]
  expect tab.texts(css("blockquote")) == [
    "“At this performance, Nell Quill will be played by Lachie; Squatter Crane by Lachie and Priya; Fiddler by Priya.”",
  ]
}

test "the tight changes have their times, and say which are new tonight" {
  expect rows(without_the_lead(), ".tight-changes") == [
    "Tom | 15:00 | Sergeant Doyle into Swagman | 0:45 | 1:00",
    "Lachie | 27:00 | Squatter Crane into Nell Quill New | 1:00 | 1:00",
    "Priya | 1:04:00 | Ghost into Squatter Crane New | 1:15 | 2:00",
  ]
}

test "cuts shorten the show, and take their roles and their dependents with them" {
  tab = settled_early()
  expect figures(tab) == ["1:01:00", "1", "0", "4"]
  expect cuts(tab) == [
    "3. The Swagman's Yarn 4 min",
    "5. The Woolshed Dance 6 min",
    "6. Dot's Proposal 4 min. It depends on scene 5.",
    "8. The Billabong 5 min. It depends on scene 3.",
  ]
  expect rows(tab, ".cast").size == 10
    and rows(tab, ".cast")[0] == "Sergeant Doyle | Wen for Tom | 2, 7"
  expect tab.count(css(".scene.cut")) == 4
  expect tab.attribute(css(".bar", text: "Magistrate"), "data-tip")
    == "Magistrate in scene 9, 46:00 to 54:30"
}

test "after settling, the interview can be taken up again" {
  tab = settled_early()
  tab.click(each("Keep asking", "Try to keep The Billabong"))
  expect headline(tab) == "Does Wen know the part of Swagman?"
}

test "the changes are copied as a message" {
  tab = without_the_lead()
  tab.click("Copy for the company")
  expect tab.copied() == """
    The Last Coach to Gidgee Creek, without Marg
    Running time 1:20:00

    Covers:
    - Lachie plays Nell Quill
    - Priya plays Squatter Crane in scene 9
    - Priya plays Fiddler

    Cuts: none

    Tight changes:
    - 15:00 Tom, Sergeant Doyle into Swagman: needs 45 s, has 1 min
    - 27:00 Lachie, Squatter Crane into Nell Quill: needs 1 min, has 1 min
    - 1:04:00 Priya, Ghost into Squatter Crane: needs 1 min 15 s, has 2 min

    Handovers:
    - Squatter Crane, Lachie to Priya: free at 27:00, needs 1 min 15 s, has 39 min
    """
}

test "each cover gets a card with every entrance and change, on tonight's clock" {
  tab = settled_early()
  expect tab.texts(css(".cue-card h3")) == ["Wen's evening"]
  expect tab.texts(css(".cue-card li")) == [
    "0:00 – 5:00 Coach Driver 1. Bailed Up",
    "Change: needs 1 min, has 6 min 30 s",
    "11:30 – 15:00 Sergeant Doyle 2. The Railway Hotel",
    "38:00 – 41:30 Sergeant Doyle 7. The Lock-Up",
    "Change: needs 20 s, has 12 min",
    "53:30 – 54:30 Telegraph Boy 9. The Trial",
    "Change: needs 30 s, has 2 min",
    "56:30 – 1:01:00 Coach Driver 10. The Last Coach",
  ]
}

test "the missing actor's row follows tonight's cuts" {
  tab = settled_early()
  expect tab.texts(css(".is-missing.bar")) == ["Sergeant Doyle", "Sergeant Doyle"]
  expect tab.count(css(`.bar[data-tip="Sergeant Doyle in scene 7, 38:00 to 41:30"]`)) == 2
}

test "taking back an answer after settling reopens the whole interview" {
  tab = settled_early()
  tab.click("Take back: Wen knows Sergeant Doyle")
  say_yes(tab, 1)
  expect headline(tab) == "Does Wen know the part of Swagman?"
}
