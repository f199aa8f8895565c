// Cuts have to leave something to play.
import test_tabs { css }
import ../ghost
import ../steps { headline }

with test_tabs

test "a show isn't cut down to nothing, or to its interval" {
  tab = ghost.without_cy(ghost.play(interval: each<Str?>(none, "15"), is_optional: true))
  for name in ["Ann", "Bob"] {
    expect not tab.is_visible("Settle for that")
    ghost.reply(tab, name, "No")
  }

  expect headline(tab) == "There's no way through yet."
  expect tab.texts(css(".why"))
    == ["Every scene with somebody in it would have to be cut, so nothing would be left to play."]
}

test "one scene is enough" {
  tab = ghost.without_cy(ghost.play(is_optional: true))
  ghost.reply(tab, "Ann", "1. One")
  expect tab.is_visible("Settle for that")
  ghost.reply(tab, "Bob", "No")
  expect tab.texts(css(".cuts li div")) == ["2. Two 2 min"]
  expect tab.texts(css(".summary dd")) == ["2:00", "1", "0", "1"]
}
