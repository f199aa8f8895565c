// Dead ends that come after the stage manager's own cuts.
import test_tabs { css }
import ../rules/clock { stopwatch }
import ../rules/night { Cover, Night }
import ../rules/play { Play, Scene, SceneId }
import ../rules/sketch { actor, role }
import ../search/interview { next_step }
import ../test_support/revues
import ../test_support/steps { click_each, figures, headline, obstacles, open_stored, say_yes }
import ../test_support/worlds { cutting_world, every_choice }
import ../words

with test_tabs

test "the chart leaves out a cut, and shows the clash that it led to" {
  var play = revues.singer(3)
  play.save_scene(Scene { ..play.scenes[2], is_optional: false })
  var night = revues.without_ann(play)
  cover = Cover { actor: actor(play, "Cy"), role: role(play, "Singer") }
  night.answer(play, :knows(cover), true)
  tab = open_stored(play, night)
  click_each(tab, ["Cut Singer 2 tonight"])
  while tab.is_visible("No, nor anyone else") { click_each(tab, ["No, nor anyone else"]) }

  expect tab.texts(css(".why")) == [
    "Around scene 3, King and Ghost are all on stage or changing at once, and only Bob could take them.",
  ]
  expect tab.texts(css(".chart h3 small")) == ["8:00"]
  expect tab.texts(css(".scene:not(.cut)")) == ["1. King 1", "3. Ghost 3"]
  expect tab.texts(css(".bar")) == ["King", "Ghost"]
  expect tab.attribute(css(".bar", text: "Ghost"), "data-tip") == "Ghost in scene 3, 3:00 to 8:00"
  expect tab.attribute(css(".change"), "data-tip") == "Into Ghost: needs 1 min, has 0 s"

  click_each(tab, ["Take back: Cut 2. Singer 2"])
  expect headline(tab) == "The show goes on." and figures(tab)[0] == "10:00"
}

const put_one_back = "Put a scene back, by taking back one of your cuts."

test "with every scene cut, the only advice is to put one back, and there's no chart" {
  play = revues.turns(["Singer", "Singer"], required: 0)
  tab = open_stored(play, revues.without_ann(play))
  say_yes(tab, 1)
  for title in ["Singer 1", "Singer 2"] { click_each(tab, ["Cut {title} tonight"]) }

  expect tab.texts(css(".dead-end p")) == [
    "Hold the curtain",
    "Every scene with somebody in it would have to be cut, so nothing would be left to play.",
    put_one_back,
  ]
  expect obstacles(tab) == ["Cut 1. Singer 1", "Cut 2. Singer 2"]
  expect tab.count(css(".chart")) == 0
}

// The fewest scenes that can go along with this one under the rules about cuts, if any can.
fn lost_with(play: Play, night: Night, id: SceneId) -> List<SceneId> {
  var allowed = List<List<SceneId>>()
  for flags in every_choice(play.scenes.size, 2) {
    var gone = List<SceneId>()
    for at, it in play.scenes {
      if flags[at] == 1 { gone.push(it.id) }
    }

    is_allowed = play.scenes.all(it => if gone.has(it.id) {
      it.is_optional and not night.kept.has(it.id)
    } else {
      it.needs.all(needed => not gone.has(needed))
    })

    if is_allowed and gone.has(id) { allowed.push(gone) }
  }

  allowed.min_by(it => it.size) else []
}

test "any dead end charts just what your cuts leave, or if that's nothing, lists only those" {
  set_time_limit(120s)
  var shortened = 0, barred = 0, emptied = 0
  for seed in 0..120 {
    var (play, night) = cutting_world(u32(seed))
    for role, _ in play.roles { night.rule_out_other_readers(play, role) }
    if seed % 8 == 0 { night.cut = Set.of(play.scenes.map(it => it.id)) }
    if next_step(play, night).step is not :stuck(_) { continue }
    lost = night.cut.keys().flat_map(id => lost_with(play, night, id))
    left = play.scenes.filter(it => not lost.has(it.id))
    is_empty = not lost.is_empty() and left.all(it => it.is_interval())

    tab = open_stored(play, night)
    expect tab.is_visible(put_one_back) == is_empty
    if is_empty {
      emptied += 1
      expect tab.count(css(".chart")) == 0
      expect obstacles(tab).all(it => it.starts_with("Cut "))
    } else {
      if not lost.is_empty() { shortened += 1 }
      if night.cut.any(id => not lost.has(id)) { barred += 1 }
      expect tab.texts(css(".chart h3 small")) == [stopwatch(left.sum(it => Int(it.length)))]
      expect tab.texts(css(".scene:not(.cut)")) == left.map(it => words.heading(play, it.id))
      expect tab.count(css(".bar")) == left.sum(it => it.entrances.size)
    }

    tab.close()
  }

  expect min(shortened, min(barred, emptied)) >= 3
}
