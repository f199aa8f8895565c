// What the page shows at each kind of dead end. The near misses, where only a handover or a tick is
// in the way, are with their rules in costumes.tests and readings.tests.
import test_tabs { BrowserTab, css }
import ../rules/clock { stopwatch }
import ../rules/night { Cover, Night }
import ../rules/play { Scene }
import ../rules/sample
import ../rules/sketch { actor, add_scene, role, scene }
import ../search/interview { next_step }
import ../test_support/ghost
import ../test_support/revues
import ../test_support/steps {
  click_each, cuts, figures, headline, obstacles, open_stored, refuse_the_book, say_yes, without,
}
import ../test_support/worlds { cutting_world, every_choice }

with test_tabs

const try_the_crew =
  "Could one of the crew go on with the book? Add them to the company under “The play”. "
    + "You can also make more scenes optional there, or allow less time for a change."

const put_one_back = "Put a scene back, by taking back one of your cuts."

// The reason, if there is one, and then the advice.
fn explanation(tab: BrowserTab) -> List<Text> { tab.texts(css(".dead-end p:not(.eyebrow)")) }

fn chart_length(tab: BrowserTab) -> List<Text> { tab.texts(css(".chart h3 small")) }

// A bottleneck: there are too few people for the roles at some moment.

test "a role that nobody knows or may read is a dead end, until one of the noes is taken back" {
  tab = without("Tom")
  tab.click("No, nor anyone else")
  refuse_the_book(tab)
  expect headline(tab) == "There's no way through yet."
  expect tab.is_visible("Nobody is left to play Sergeant Doyle, who is needed in scene 2.")
  expect tab.count(css(".obstacles li")) == 12

  tab.click(css(`.obstacles [aria-label="Take back: Lachie doesn't know Sergeant Doyle"]`))
  expect headline(tab) == "Does Lachie know the part of Sergeant Doyle?"
}

test "with nobody left for a role, the advice is to try the crew" {
  tab = ghost.without_cy(ghost.play())
  click_each(tab, ["No, nor anyone else", "No, nor anyone else"])
  expect explanation(tab)
    == ["Nobody is left to play Ghost, who is needed in scene 1.", try_the_crew]
  expect tab.texts(css(".answers h3, .answers p")) == ["What else you've said", "Nothing else."]
}

test "with a tick against books in the way, the advice is to take it off, and not to try the crew" {
  var play = ghost.play()
  play.save_scene(Scene { ..play.scenes[1], bans_books: true })
  tab = ghost.without_cy(play)
  ghost.reply(tab, "Ann", "No, but could read it")
  ghost.reply(tab, "Bob", "No, nor anyone else")
  expect explanation(tab) == [
    "Nobody is left to play Ghost, who is needed in scene 2. All that's in the way is that scene 2, “Two”, can't be done with the book.",
    "If a book would do after all, take off the tick under “The play”. You can also make more scenes optional there, or allow less time for a change.",
  ]
}

test "a role that's only in optional scenes is cut, and insisting on them is what's blamed" {
  tab = without("Tom")
  say_yes(tab, 1)
  click_each(tab, ["No, nor anyone else"])
  while tab.count(css(".replies")) > 0 { say_yes(tab, 1) }
  expect tab.count(css(".cuts li")) == 2

  tab.click("Try to keep The Billabong")
  refuse_the_book(tab)
  expect tab.is_visible("Nobody is left to play Swagman, who is needed in scene 3.")
  expect obstacles(tab).last() == "Keep 8. The Billabong"
  expect not tab.has_text(css(".obstacles"), "Sergeant Doyle")
  expect tab.has_text(css(".answers"), "Wen knows Sergeant Doyle")
  expect not tab.has_text(css(".answers"), "Swagman")
}

test "at a dead end each answer is shown once, and all of them can still be forgotten" {
  tab = ghost.without_cy(ghost.play())
  ghost.reply(tab, "Ann", "No")
  ghost.reply(tab, "Bob", "No")
  for name in ["Ann", "Bob"] { ghost.reply_on_reading(tab, name, "No") }

  expect headline(tab) == "There's no way through yet."
  expect obstacles(tab) == [
    "Ann doesn't know Ghost",
    "Bob doesn't know Ghost",
    "Ann may not read Ghost from the book",
    "Bob may not read Ghost from the book",
  ]
  expect tab.count(css(".answers li")) == 0
  tab.click("Forget it all")
  expect headline(tab) == "Does Ann know the part of Ghost?"
}

test "with too few people left, the page says so without asking anything" {
  tab = without("Tom")
  for name in ["Dev", "Wen", "Priya"] {
    tab.click("Someone else too")
    tab.click(css("[role=menuitem]", text: name))
  }

  expect tab.is_visible("None of your answers is in the way.")
  expect tab.texts(css(".why")) == [
    "Around scene 2, Nell Quill, Mrs Tuckett, Dot and Sergeant Doyle are all on stage or changing at once, and only Lachie, Kirra and Marg could take them.",
  ]
}

test "a cut that takes away the time for a change is worth a second thought" {
  var play = sketch.company("Filler", [("Ann", []), ("Bo", [("King", 0), ("Ghost", 30)])])
  add_scene(edit play, "Court", "2", ["King"])
  add_scene(edit play, "Pause", "1", [], is_optional: true)
  add_scene(edit play, "Crypt", "2", ["Ghost"])
  tab = open_stored(play, Night {
    out: Set.of([actor(play, "Ann")]),
    cut: Set.of([scene(play, "Pause")]),
  })

  expect tab.texts(css(".why")) == [
    "Around scene 2, King and Ghost are all on stage or changing at once, and only Bo could take them.",
  ]

  tab.click(css(`.obstacles [aria-label="Take back: Cut Pause"]`))
  expect headline(tab) == "The show goes on."
}

// Barred cuts: one of the stage manager's own can't be made.

test "with a cut that can't be made, the advice is to take an answer back, and the chart plays it" {
  tab = without("Tom")
  say_yes(tab, 3)
  click_each(tab, ["Cut The Swagman's Yarn tonight", "Try to keep The Billabong"])
  expect explanation(tab) == [
    "You've cut scene 3, but it's needed by scene 8, which must stay.",
    "Take one of these answers back, or change the scenes under “The play”.",
  ]
  expect chart_length(tab) == ["1:20:00"] and tab.count(css(".scene.cut")) == 0
  expect obstacles(tab) == ["Keep 8. The Billabong", "Cut 3. The Swagman's Yarn"]

  click_each(tab, ["Take back: Cut 3. The Swagman's Yarn"])
  expect figures(tab)[0] == "1:20:00" and tab.is_disabled("Cut The Swagman's Yarn tonight")
  expect not tab.is_disabled("Cut The Billabong tonight")
}

test "a cut that would lose a kept scene is named, along with just the answers that clash" {
  play = sample.play()
  tab = open_stored(play, Night {
    out: Set.of([actor(play, "Tom")]),
    kept: Set.of([scene(play, "The Billabong"), scene(play, "The Woolshed Dance")]),
    cut: Set.of([scene(play, "The Swagman's Yarn"), scene(play, "Dot's Proposal")]),
  })

  expect tab.texts(css(".why"))
    == ["You've cut scene 3, but it's needed by scene 8, which must stay."]
  expect obstacles(tab) == ["Keep 8. The Billabong", "Cut 3. The Swagman's Yarn"]
  tab.click(each("Take back: Keep 8. The Billabong", "Take back: Cut 3. The Swagman's Yarn"))
  expect headline(tab) == "Does Wen know the part of Sergeant Doyle?"
}

test "a dead end names the cut of a scene that has since been made required" {
  play = ghost.play(is_optional: true)
  tab = open_stored(play, Night {
    out: Set.of([actor(play, "Cy")]),
    cut: Set.of([scene(play, "Two")]),
  })

  ghost.reply(tab, "Ann", "Yes, all of it")
  for control in ["The play", "Edit Two", "Optional: it may be cut", "Save", "Tonight"] {
    tab.click(control)
  }

  expect tab.texts(css(".why")) == ["You've cut scene 2, but it's no longer optional."]
  expect obstacles(tab) == ["Cut 2. Two"]
}

// All cut: the stage manager's own cuts leave nothing to play.

test "cutting the last scene with anybody in it is a dead end, and not an empty show" {
  tab = ghost.without_cy(ghost.play(interval: "15", is_optional: true))
  ghost.reply(tab, "Ann", "Yes, all of it")
  click_each(tab, ["Cut One tonight", "Cut Two tonight"])
  expect tab.texts(css(".why"))
    == ["Every scene with somebody in it would have to be cut, so nothing would be left to play."]
  expect obstacles(tab) == ["Cut 1. One", "Cut 2. Two"]
}

test "with every scene cut, the only advice is to put one back, and there's no chart" {
  play = revues.turns(["Singer", "Singer"], required: 0)
  tab = open_stored(play, revues.without_ann(play))
  say_yes(tab, 1)
  for title in ["Singer 1", "Singer 2"] { click_each(tab, ["Cut {title} tonight"]) }

  expect tab.texts(css(".dead-end p")) == [
    "Hold the curtain",
    "Every scene with somebody in it would have to be cut, so nothing would be left to play.",
    put_one_back,
  ]
  expect obstacles(tab) == ["Cut 1. Singer 1", "Cut 2. Singer 2"]
  expect tab.count(css(".chart")) == 0
}

test "with every scene cut, a barred cut is named too, but the only advice is to put one back" {
  var play = ghost.play(interval: "15:00", is_optional: true)
  play.save_scene(Scene { ..play.scenes[1], is_optional: true })
  tab = ghost.without_cy(play)
  ghost.reply(tab, "Ann", "Yes, all of it")
  click_each(tab, ["Cut Interval tonight", "Cut One tonight", "Cut Two tonight"])
  click_each(tab, ["The play", "Edit Interval", "Optional: it may be cut", "Save", "Tonight"])
  expect explanation(tab) == [
    "You've cut “Interval”, but it's no longer optional. Every scene with somebody in it would have to be cut, so nothing would be left to play.",
    put_one_back,
  ]
  expect obstacles(tab) == ["Cut Interval", "Cut 1. One", "Cut 2. Two"]
  expect tab.count(css(".chart")) == 0
}

// Nothing to play: the page would have to cut it all, or the play is blank.

test "a show isn't cut down to nothing, or to its interval" {
  tab = ghost.without_cy(ghost.play(interval: each<Str?>(none, "15"), is_optional: true))
  for name in ["Ann", "Bob"] {
    expect not tab.is_visible("Settle for that")
    ghost.reply(tab, name, "No")
  }

  refuse_the_book(tab)
  expect headline(tab) == "There's no way through yet."
  expect tab.texts(css(".why"))
    == ["Every scene with somebody in it would have to be cut, so nothing would be left to play."]
}

test "one scene is enough for the show to go on" {
  tab = ghost.without_cy(ghost.play(is_optional: true))
  ghost.reply(tab, "Ann", "1. One")
  expect tab.is_visible("Settle for that")
  ghost.reply(tab, "Bob", "No")
  expect cuts(tab) == ["2. Two 2 min"]
  expect figures(tab) == ["2:00", "1", "0", "1"]
}

test "if nothing would be left for want of time for a handover, the dead end says both" {
  var play = ghost.play(is_optional: true)
  for at in 0..2 {
    play.save_scene(Scene { ..play.scenes[at], needs: [play.scenes[1 - at].id] })
  }

  tab = ghost.without_cy(play)
  ghost.reply(tab, "Ann", "1. One")
  ghost.reply(tab, "Bob", "2. Two")
  refuse_the_book(tab)
  expect tab.has_text(css(".why"), "nothing would be left to play")
  expect tab.has_text(css(".why"), "Ghost's costume needs 5 min")
}

test "a play with nobody in any scene is a dead end" {
  var play = sketch.company("Blank", [("Ann", []), ("Cy", [])])
  if each(false, true) { add_scene(edit play, "Interval", "15", []) }
  expect ghost.without_cy(play).texts(css(".why"))
    == ["No scene has anybody in it, so nothing would be left to play."]
}

// No simple reason, or a search that gave up.

// The Ghost's scene has to stay, and Bob needs the Singer's to change in.
fn singer_with_every_no(scenes: Size) -> BrowserTab {
  var play = revues.singer(scenes)
  play.save_scene(Scene { ..play.scenes[2], is_optional: false })
  tab = open_stored(play, revues.without_ann(play))
  for _ in 0..6 { click_each(tab, ["No, nor anyone else"]) }
  tab
}

test "a search that finishes with no simple reason gives the general one, and no warning" {
  tab = singer_with_every_no(4)
  expect headline(tab) == "There's no way through yet." and tab.count(css(".alert")) == 0
  expect explanation(tab) == [
    "However the roles are shared out, somebody would be in two places at once or short of time to change.",
    try_the_crew,
  ]
  expect chart_length(tab) == ["13:00"]
}

test "a search that gives up says only that no way has turned up, with the warning and no reason" {
  set_time_limit(240s)
  tab = singer_with_every_no(20)
  expect headline(tab) == "No way through has turned up."
  expect tab.texts(css(".alert"))
    == ["There are too many possibilities to try them all, so there may be a better way than this."]
  expect explanation(tab) == [try_the_crew] and chart_length(tab) == ["1:01:00"]
}

// The chart under a dead end.

test "a dead end's chart leaves out a cut, and shows the clash that it led to" {
  var play = revues.singer(3)
  play.save_scene(Scene { ..play.scenes[2], is_optional: false })
  var night = revues.without_ann(play)
  cover = Cover { actor: actor(play, "Cy"), role: role(play, "Singer") }
  night.answer(play, :knows(cover), true)
  tab = open_stored(play, night)
  click_each(tab, ["Cut Singer 2 tonight"])
  while tab.is_visible("No, nor anyone else") { click_each(tab, ["No, nor anyone else"]) }

  expect tab.texts(css(".why")) == [
    "Around scene 3, King and Ghost are all on stage or changing at once, and only Bob could take them.",
  ]
  expect chart_length(tab) == ["8:00"]
  expect tab.texts(css(".scene:not(.cut)")) == ["1. King 1", "3. Ghost 3"]
  expect tab.texts(css(".bar")) == ["King", "Ghost"]
  expect tab.attribute(css(".bar", text: "Ghost"), "data-tip") == "Ghost in scene 3, 3:00 to 8:00"
  expect tab.attribute(css(".change"), "data-tip") == "Into Ghost: needs 1 min, has 0 s"

  click_each(tab, ["Take back: Cut 2. Singer 2"])
  expect headline(tab) == "The show goes on." and figures(tab)[0] == "10:00"
}

// The fewest scenes that can go along with this one under the rules about cuts, if any can.
fn lost_with(play: Play, night: Night, id: SceneId) -> List<SceneId> {
  var allowed = List<List<SceneId>>()
  for flags in every_choice(play.scenes.size, 2) {
    var gone = List<SceneId>()
    for at, it in play.scenes {
      if flags[at] == 1 { gone.push(it.id) }
    }

    is_allowed = play.scenes.all(it => if gone.has(it.id) {
      it.is_optional and not night.kept.has(it.id)
    } else {
      it.needs.all(needed => not gone.has(needed))
    })

    if is_allowed and gone.has(id) { allowed.push(gone) }
  }

  allowed.min_by(it => it.size) else []
}

test "any dead end charts just what your cuts leave, or if that's nothing, lists only those" {
  set_time_limit(120s)
  var shortened = 0, barred = 0, emptied = 0
  for seed in 0..120 {
    var (play, night) = cutting_world(u32(seed))
    for role, _ in play.roles { night.rule_out_other_readers(play, role) }
    if seed % 8 == 0 { night.cut = Set.of(play.scenes.map(it => it.id)) }
    if next_step(play, night).step is not :stuck(_) { continue }
    lost = night.cut.keys().flat_map(id => lost_with(play, night, id))
    left = play.scenes.filter(it => not lost.has(it.id))
    is_empty = not lost.is_empty() and left.all(it => it.is_interval())

    tab = open_stored(play, night)
    expect tab.is_visible(put_one_back) == is_empty
    if is_empty {
      emptied += 1
      expect tab.count(css(".chart")) == 0
      expect obstacles(tab).all(it => it.starts_with("Cut "))
    } else {
      if not lost.is_empty() { shortened += 1 }
      if night.cut.any(id => not lost.has(id)) { barred += 1 }
      expect chart_length(tab) == [stopwatch(left.sum(it => Int(it.length)))]
      expect tab.texts(css(".scene:not(.cut)")) == left.map(it => words.heading(play, it.id))
      expect tab.count(css(".bar")) == left.sum(it => it.entrances.size)
    }

    tab.close()
  }

  expect min(shortened, min(barred, emptied)) >= 3
}
