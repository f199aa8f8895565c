// A role has one costume, however many actors share it.
import test_tabs { BrowserTab, css }
import ../test_support/ghost
import ../test_support/steps { figures, headline, refuse_the_book, rows, say_yes }

with test_tabs

// Ann knows only One, Bob knows only Two, and a split is approved if it's asked for.
fn shared(interval: Str?) -> BrowserTab {
  tab = ghost.without_cy(ghost.play(interval: interval))
  ghost.reply(tab, "Ann", "1. One")
  ghost.reply(tab, "Bob", "2. Two")
  if headline(tab) == "May Ghost be split between actors?" { say_yes(tab, 1) }
  tab
}

test "a role can't be shared if its costume has too little time to change hands" {
  (interval, has) = each<(Str?, Str)>((none, "0 s"), ("4:59", "4 min 59 s"))
  tab = shared(interval)
  refuse_the_book(tab)
  expect headline(tab) == "There's no way through yet."
  expect tab.texts(css(".why")) == [
    "All that's in the way is a costume handover. Ghost's costume needs 5 min to go from Ann in scene 1 to Bob in scene 2, and has {has}.",
  ]
}

test "the costume isn't blamed for a scene that nobody knows" {
  tab = ghost.without_cy(ghost.play())
  ghost.reply(tab, "Ann", "1. One")
  ghost.reply(tab, "Bob", "1. One")
  refuse_the_book(tab)
  expect tab.texts(css(".why")) == ["Nobody is left to play Ghost, who is needed in scene 2."]
}

test "with time enough, a handover is on the sheet, in the message and on both cards" {
  (interval, length, row, has) = each(
    ("5:00", "9:00", "Ghost Tight | Ann | Bob | 2:00 | 5:00 | 5:00", "5 min (tight)"),
    ("5:59", "9:59", "Ghost Tight | Ann | Bob | 2:00 | 5:00 | 5:59", "5 min 59 s (tight)"),
    ("6:00", "10:00", "Ghost | Ann | Bob | 2:00 | 5:00 | 6:00", "6 min"),
  )

  tab = shared(interval)
  expect headline(tab) == "The show goes on."
  expect figures(tab) == [length, "2", "0", "0"]
  expect rows(tab, ".handovers") == [row] and rows(tab, ".tight-changes") == []

  line = "Ghost, Ann to Bob: free at 2:00, needs 5 min, has {has}"
  expect tab.texts(css(".cue-card h3, .cue-card .change, .cue-card small")) == [
    "Ann's evening",
    "1. One",
    "Handover of {line}",
    "Bob's evening",
    "Handover of {line}",
    "2. Two",
  ]
  tab.click("Copy for the company")
  expect tab.copied()?.ends_with("Tight changes: none\n\nHandovers:\n- {line}") == true
}

test "a role with one actor has no handovers" {
  tab = ghost.without_cy(ghost.play())
  ghost.reply(tab, "Ann", "No")
  ghost.reply(tab, "Bob", "Yes, all of it")
  expect tab.is_visible("None. No costume changes hands.") and rows(tab, ".handovers") == []
}
