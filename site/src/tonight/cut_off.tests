// Dead ends that come after the stage manager's own cuts.
import test_tabs { BrowserTab, css, wait }
import ../rules/night { Cover }
import ../rules/play { Scene }
import ../rules/sketch { actor, role }
import ../search/revues
import ../steps { headline, open_stored, say_yes }

with test_tabs

fn press(tab: BrowserTab, control: Str) {
  tab.click(control)
  wait(1s)
}

test "the chart leaves out a cut, and shows the clash that it led to" {
  var play = revues.singer(3)
  play.save_scene(Scene { ..play.scenes[2], is_optional: false })
  var night = revues.without_ann(play)
  cover = Cover { actor: actor(play, "Cy"), role: role(play, "Singer") }
  night.answer(play, :knows(cover), true)
  tab = open_stored(play, night)
  press(tab, "Cut Singer 2 tonight")
  while tab.is_visible("No, nor anyone else") { press(tab, "No, nor anyone else") }

  expect tab.texts(css(".why")) == [
    "Around scene 3, King and Ghost are all on stage or changing at once, and only Bob could take them.",
  ]
  expect tab.texts(css(".chart h3 small")) == ["8:00"]
  expect tab.texts(css(".scene:not(.cut)")) == ["1. King 1", "3. Ghost 3"]
  expect tab.texts(css(".bar")) == ["King", "Ghost"]
  expect tab.attribute(css(".bar", text: "Ghost"), "data-tip") == "Ghost in scene 3, 3:00 to 8:00"
  expect tab.attribute(css(".change"), "data-tip") == "Into Ghost: needs 1 min, has 0 s"

  press(tab, "Take back: Cut 2. Singer 2")
  expect headline(tab) == "The show goes on." and tab.texts(css(".summary dd"))[0] == "10:00"
}

const put_one_back = "Put a scene back, by taking back one of your cuts."

test "with every scene cut, the only advice is to put one back, and there's no chart" {
  play = revues.turns(["Singer", "Singer"], required: 0)
  tab = open_stored(play, revues.without_ann(play))
  say_yes(tab, 1)
  for title in ["Singer 1", "Singer 2"] { press(tab, "Cut {title} tonight") }

  expect tab.texts(css(".dead-end p")) == [
    "Hold the curtain",
    "Every scene with somebody in it would have to be cut, so nothing would be left to play.",
    put_one_back,
  ]
  expect tab.texts(css(".obstacles li")) == ["Cut 1. Singer 1", "Cut 2. Singer 2"]
  expect tab.count(css(".chart")) == 0
}
