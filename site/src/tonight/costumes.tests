// A role has one costume, however many actors share it.
import test_tabs { BrowserTab }
import ../ghost
import ../steps { headline, say_yes }

with test_tabs

// Ann knows only One, Bob knows only Two, and a split is approved if it's asked for.
fn shared(interval: Str?) -> BrowserTab {
  tab = ghost.without_cy(ghost.play(interval: interval))
  ghost.reply(tab, "Ann", "1. One")
  ghost.reply(tab, "Bob", "2. Two")
  if headline(tab) == "May Ghost be split between actors?" { say_yes(tab, 1) }
  tab
}

test "a role can't be shared if its costume has too little time to change hands" {
  tab = shared(each<Str?>(none, "4:59"))
  expect headline(tab) == "There's no way through yet."
}
