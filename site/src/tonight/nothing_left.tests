// Cuts have to leave something to play.
import test_tabs { css }
import ../rules/play { Scene }
import ../rules/sketch { add_scene }
import ../test_support/ghost
import ../test_support/steps { cuts, figures, headline, refuse_the_book }

with test_tabs

test "a show isn't cut down to nothing, or to its interval" {
  tab = ghost.without_cy(ghost.play(interval: each<Str?>(none, "15"), is_optional: true))
  for name in ["Ann", "Bob"] {
    expect not tab.is_visible("Settle for that")
    ghost.reply(tab, name, "No")
  }

  refuse_the_book(tab)
  expect headline(tab) == "There's no way through yet."
  expect tab.texts(css(".why"))
    == ["Every scene with somebody in it would have to be cut, so nothing would be left to play."]
}

test "one scene is enough" {
  tab = ghost.without_cy(ghost.play(is_optional: true))
  ghost.reply(tab, "Ann", "1. One")
  expect tab.is_visible("Settle for that")
  ghost.reply(tab, "Bob", "No")
  expect cuts(tab) == ["2. Two 2 min"]
  expect figures(tab) == ["2:00", "1", "0", "1"]
}

test "a play with nobody in any scene doesn't go on either" {
  var play = sketch.company("Blank", [("Ann", []), ("Cy", [])])
  if each(false, true) { add_scene(edit play, "Interval", "15", []) }
  expect ghost.without_cy(play).texts(css(".why"))
    == ["No scene has anybody in it, so nothing would be left to play."]
}

test "if it's for want of time for a handover, the dead end says both" {
  var play = ghost.play(is_optional: true)
  for at in 0..2 {
    play.save_scene(Scene { ..play.scenes[at], needs: [play.scenes[1 - at].id] })
  }

  tab = ghost.without_cy(play)
  ghost.reply(tab, "Ann", "1. One")
  ghost.reply(tab, "Bob", "2. Two")
  refuse_the_book(tab)
  expect tab.has_text(css(".why"), "nothing would be left to play")
  expect tab.has_text(css(".why"), "Ghost's costume needs 5 min")
}
