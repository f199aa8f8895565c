import test_tabs { BrowserTab, css }
import ../rules/night { Night }
import ../rules/play { Scene }
import ../rules/sample
import ../rules/sketch { actor, add_scene, scene }
import ../test_support/ghost
import ../test_support/revues
import ../test_support/steps {
  click_each, headline, obstacles, open_stored, refuse_the_book, say_yes, without,
}

with test_tabs

test "a role that nobody knows or may read is a dead end, until one of the noes is taken back" {
  tab = without("Tom")
  tab.click("No, nor anyone else")
  refuse_the_book(tab)
  expect headline(tab) == "There's no way through yet."
  expect tab.is_visible("Nobody is left to play Sergeant Doyle, who is needed in scene 2.")
  expect tab.count(css(".obstacles li")) == 12

  tab.click(css(`.obstacles [aria-label="Take back: Lachie doesn't know Sergeant Doyle"]`))
  expect headline(tab) == "Does Lachie know the part of Sergeant Doyle?"
}

test "a role that's only in optional scenes is cut, and insisting on them is what's blamed" {
  tab = without("Tom")
  say_yes(tab, 1)
  click_each(tab, ["No, nor anyone else"])
  while tab.count(css(".replies")) > 0 { say_yes(tab, 1) }
  expect tab.count(css(".cuts li")) == 2

  tab.click("Try to keep The Billabong")
  refuse_the_book(tab)
  expect tab.is_visible("Nobody is left to play Swagman, who is needed in scene 3.")
  expect obstacles(tab).last() == "Keep 8. The Billabong"
  expect not tab.has_text(css(".obstacles"), "Sergeant Doyle")
  expect tab.has_text(css(".answers"), "Wen knows Sergeant Doyle")
  expect not tab.has_text(css(".answers"), "Swagman")
}

test "each answer is shown once, and all of them can still be forgotten" {
  tab = ghost.without_cy(ghost.play())
  ghost.reply(tab, "Ann", "No")
  ghost.reply(tab, "Bob", "No")
  for name in ["Ann", "Bob"] { ghost.reply_on_reading(tab, name, "No") }

  expect headline(tab) == "There's no way through yet."
  expect obstacles(tab) == [
    "Ann doesn't know Ghost",
    "Bob doesn't know Ghost",
    "Ann may not read Ghost from the book",
    "Bob may not read Ghost from the book",
  ]
  expect tab.count(css(".answers li")) == 0
  tab.click("Forget it all")
  expect headline(tab) == "Does Ann know the part of Ghost?"
}

test "with too few people left, it says so without asking anything" {
  tab = without("Tom")
  for name in ["Dev", "Wen", "Priya"] {
    tab.click("Someone else too")
    tab.click(css("[role=menuitem]", text: name))
  }

  expect tab.is_visible("None of your answers is in the way.")
  expect tab.texts(css(".why")) == [
    "Around scene 2, Nell Quill, Mrs Tuckett, Dot and Sergeant Doyle are all on stage or changing at once, and only Lachie, Kirra and Marg could take them.",
  ]
}

test "a cut that would lose a kept scene is named, along with just the answers that clash" {
  play = sample.play()
  tab = open_stored(play, Night {
    out: Set.of([actor(play, "Tom")]),
    kept: Set.of([scene(play, "The Billabong"), scene(play, "The Woolshed Dance")]),
    cut: Set.of([scene(play, "The Swagman's Yarn"), scene(play, "Dot's Proposal")]),
  })

  expect tab.texts(css(".why"))
    == ["You've cut scene 3, but it's needed by scene 8, which must stay."]
  expect obstacles(tab) == ["Keep 8. The Billabong", "Cut 3. The Swagman's Yarn"]
  tab.click(each("Take back: Keep 8. The Billabong", "Take back: Cut 3. The Swagman's Yarn"))
  expect headline(tab) == "Does Wen know the part of Sergeant Doyle?"
}

test "so is the cut of a scene that has since been made required" {
  play = ghost.play(is_optional: true)
  tab = open_stored(play, Night {
    out: Set.of([actor(play, "Cy")]),
    cut: Set.of([scene(play, "Two")]),
  })

  ghost.reply(tab, "Ann", "Yes, all of it")
  for control in ["The play", "Edit Two", "Optional: it may be cut", "Save", "Tonight"] {
    tab.click(control)
  }

  expect tab.texts(css(".why")) == ["You've cut scene 2, but it's no longer optional."]
  expect obstacles(tab) == ["Cut 2. Two"]
}

test "a cut that takes away the time for a change is worth a second thought" {
  var play = sketch.company("Filler", [("Ann", []), ("Bo", [("King", 0), ("Ghost", 30)])])
  add_scene(edit play, "Court", "2", ["King"])
  add_scene(edit play, "Pause", "1", [], is_optional: true)
  add_scene(edit play, "Crypt", "2", ["Ghost"])
  tab = open_stored(play, Night {
    out: Set.of([actor(play, "Ann")]),
    cut: Set.of([scene(play, "Pause")]),
  })

  expect tab.texts(css(".why")) == [
    "Around scene 2, King and Ghost are all on stage or changing at once, and only Bo could take them.",
  ]

  tab.click(css(`.obstacles [aria-label="Take back: Cut Pause"]`))
  expect headline(tab) == "The show goes on."
}

const try_the_crew =
  "Could one of the crew go on with the book? Add them to the company under “The play”. "
    + "You can also make more scenes optional there, or allow less time for a change."

const put_one_back = "Put a scene back, by taking back one of your cuts."

// The reason, if there is one, and then the advice.
fn explanation(tab: BrowserTab) -> List<Text> { tab.texts(css(".dead-end p:not(.eyebrow)")) }

fn chart_length(tab: BrowserTab) -> List<Text> { tab.texts(css(".chart h3 small")) }

test "with nobody left for a role, the advice is to try the crew" {
  tab = ghost.without_cy(ghost.play())
  click_each(tab, ["No, nor anyone else", "No, nor anyone else"])
  expect explanation(tab)
    == ["Nobody is left to play Ghost, who is needed in scene 1.", try_the_crew]
  expect tab.texts(css(".answers h3, .answers p")) == ["What else you've said", "Nothing else."]
}

test "with a tick against books in the way, the advice is to take it off, and not to try the crew" {
  var play = ghost.play()
  play.save_scene(Scene { ..play.scenes[1], bans_books: true })
  tab = ghost.without_cy(play)
  ghost.reply(tab, "Ann", "No, but could read it")
  ghost.reply(tab, "Bob", "No, nor anyone else")
  expect explanation(tab) == [
    "Nobody is left to play Ghost, who is needed in scene 2. All that's in the way is that scene 2, “Two”, can't be done with the book.",
    "If a book would do after all, take off the tick under “The play”. You can also make more scenes optional there, or allow less time for a change.",
  ]
}

test "with a cut that can't be made, the advice is to take an answer back, and the chart plays it" {
  tab = without("Tom")
  say_yes(tab, 3)
  click_each(tab, ["Cut The Swagman's Yarn tonight", "Try to keep The Billabong"])
  expect explanation(tab) == [
    "You've cut scene 3, but it's needed by scene 8, which must stay.",
    "Take one of these answers back, or change the scenes under “The play”.",
  ]
  expect chart_length(tab) == ["1:20:00"] and tab.count(css(".scene.cut")) == 0
}

test "with every scene cut, a cut that can't be made is named too, but the advice is the same" {
  var play = ghost.play(interval: "15:00", is_optional: true)
  play.save_scene(Scene { ..play.scenes[1], is_optional: true })
  tab = ghost.without_cy(play)
  ghost.reply(tab, "Ann", "Yes, all of it")
  click_each(tab, ["Cut Interval tonight", "Cut One tonight", "Cut Two tonight"])
  click_each(tab, ["The play", "Edit Interval", "Optional: it may be cut", "Save", "Tonight"])
  expect explanation(tab) == [
    "You've cut “Interval”, but it's no longer optional. Every scene with somebody in it would have to be cut, so nothing would be left to play.",
    put_one_back,
  ]
  expect obstacles(tab) == ["Cut Interval", "Cut 1. One", "Cut 2. Two"]
  expect tab.count(css(".chart")) == 0
}

// The Ghost's scene has to stay, and Bob needs the Singer's to change in.
fn singer_with_every_no(scenes: Size) -> BrowserTab {
  var play = revues.singer(scenes)
  play.save_scene(Scene { ..play.scenes[2], is_optional: false })
  tab = open_stored(play, revues.without_ann(play))
  for _ in 0..6 { click_each(tab, ["No, nor anyone else"]) }
  tab
}

test "a search that finishes with no simple reason gives the general one, and no warning" {
  tab = singer_with_every_no(4)
  expect headline(tab) == "There's no way through yet." and tab.count(css(".alert")) == 0
  expect explanation(tab) == [
    "However the roles are shared out, somebody would be in two places at once or short of time to change.",
    try_the_crew,
  ]
  expect chart_length(tab) == ["13:00"]
}

test "a search that gives up says only that no way has turned up, with the warning and no reason" {
  set_time_limit(120s)
  tab = singer_with_every_no(20)
  expect headline(tab) == "No way through has turned up."
  expect tab.texts(css(".alert"))
    == ["There are too many possibilities to try them all, so there may be a better way than this."]
  expect explanation(tab) == [try_the_crew] and chart_length(tab) == ["1:01:00"]
}
