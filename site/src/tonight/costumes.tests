// A role has one costume, however many actors share it.
import test_tabs { BrowserTab, css }
import ../ghost
import ../steps { headline, say_yes }

with test_tabs

// Ann knows only One, Bob knows only Two, and a split is approved if it's asked for.
fn shared(interval: Str?) -> BrowserTab {
  tab = ghost.without_cy(ghost.play(interval: interval))
  ghost.reply(tab, "Ann", "1. One")
  ghost.reply(tab, "Bob", "2. Two")
  if headline(tab) == "May Ghost be split between actors?" { say_yes(tab, 1) }
  tab
}

test "a role can't be shared if its costume has too little time to change hands" {
  (interval, has) = each<(Str?, Str)>((none, "0 s"), ("4:59", "4 min 59 s"))
  tab = shared(interval)
  expect headline(tab) == "There's no way through yet."
  expect tab.texts(css(".why")) == [
    "All that's in the way is a costume handover. Ghost's costume needs 5 min to go from Ann in scene 1 to Bob in scene 2, and has {has}.",
  ]
}

test "the costume isn't blamed for a scene that nobody knows" {
  tab = ghost.without_cy(ghost.play())
  ghost.reply(tab, "Ann", "1. One")
  ghost.reply(tab, "Bob", "1. One")
  expect tab.texts(css(".why")) == ["Nobody is left to play Ghost, who is needed in scene 2."]
}
