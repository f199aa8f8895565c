import test_tabs { css, wait }
import ../ghost
import ../rules/night { Night }
import ../rules/sample
import ../rules/sketch { actor, add_scene, scene }
import ../steps { headline, open_stored, refuse_the_book, say_yes, without }

with test_tabs

test "a role that nobody knows or may read is a dead end, until one of the noes is taken back" {
  tab = without("Tom")
  tab.click("No, nor anyone else")
  refuse_the_book(tab)
  expect headline(tab) == "There's no way through yet."
  expect tab.is_visible("Nobody is left to play Sergeant Doyle, who is needed in scene 2.")
  expect tab.count(css(".obstacles li")) == 12

  tab.click(css(`.obstacles [aria-label="Take back: Lachie doesn't know Sergeant Doyle"]`))
  expect headline(tab) == "Does Lachie know the part of Sergeant Doyle?"
}

test "a role that's only in optional scenes is cut, and insisting on them is what's blamed" {
  tab = without("Tom")
  say_yes(tab, 1)
  tab.click("No, nor anyone else")
  wait(1s)
  while tab.count(css(".replies")) > 0 { say_yes(tab, 1) }
  expect tab.count(css(".cuts li")) == 2

  tab.click("Try to keep The Billabong")
  refuse_the_book(tab)
  expect tab.is_visible("Nobody is left to play Swagman, who is needed in scene 3.")
  expect tab.texts(css(".obstacles li")).last() == "Keep 8. The Billabong"
  expect not tab.has_text(css(".obstacles"), "Sergeant Doyle")
  expect tab.has_text(css(".answers"), "Wen knows Sergeant Doyle")
  expect not tab.has_text(css(".answers"), "Swagman")
}

test "each answer is shown once, and all of them can still be forgotten" {
  tab = ghost.without_cy(ghost.play())
  ghost.reply(tab, "Ann", "No")
  ghost.reply(tab, "Bob", "No")
  for name in ["Ann", "Bob"] { ghost.reply_on_reading(tab, name, "No") }

  expect headline(tab) == "There's no way through yet."
  expect tab.texts(css(".obstacles li")) == [
    "Ann doesn't know Ghost",
    "Bob doesn't know Ghost",
    "Ann may not read Ghost from the book",
    "Bob may not read Ghost from the book",
  ]
  expect tab.count(css(".answers li")) == 0
  tab.click("Forget it all")
  expect headline(tab) == "Does Ann know the part of Ghost?"
}

test "with too few people left, it says so without asking anything" {
  tab = without("Tom")
  for name in ["Dev", "Wen", "Priya"] {
    tab.click("Someone else too")
    tab.click(css("[role=menuitem]", text: name))
  }

  expect tab.is_visible("None of your answers is in the way.")
  expect tab.texts(css(".why")) == [
    "Around scene 2, Nell Quill, Mrs Tuckett, Dot and Sergeant Doyle are all on stage or changing at once, and only Lachie, Kirra and Marg could take them.",
  ]
}

test "a cut that would lose a kept scene is named, along with just the answers that clash" {
  play = sample.play()
  tab = open_stored(play, Night {
    out: Set.of([actor(play, "Tom")]),
    kept: Set.of([scene(play, "The Billabong"), scene(play, "The Woolshed Dance")]),
    cut: Set.of([scene(play, "The Swagman's Yarn"), scene(play, "Dot's Proposal")]),
  })

  expect tab.texts(css(".why"))
    == ["You've cut scene 3, but it's needed by scene 8, which must stay."]
  expect tab.texts(css(".obstacles li")) == ["Keep 8. The Billabong", "Cut 3. The Swagman's Yarn"]
  tab.click(each("Take back: Keep 8. The Billabong", "Take back: Cut 3. The Swagman's Yarn"))
  expect headline(tab) == "Does Wen know the part of Sergeant Doyle?"
}

test "so is the cut of a scene that has since been made required" {
  play = ghost.play(is_optional: true)
  tab = open_stored(play, Night {
    out: Set.of([actor(play, "Cy")]),
    cut: Set.of([scene(play, "Two")]),
  })

  ghost.reply(tab, "Ann", "Yes, all of it")
  for control in ["The play", "Edit Two", "Optional: it may be cut", "Save", "Tonight"] {
    tab.click(control)
  }

  expect tab.texts(css(".why")) == ["You've cut scene 2, but it's no longer optional."]
  expect tab.texts(css(".obstacles li")) == ["Cut 2. Two"]
}

test "a cut that takes away the time for a change is worth a second thought" {
  var play = sketch.company("Filler", [("Ann", []), ("Bo", [("King", 0), ("Ghost", 30)])])
  add_scene(edit play, "Court", "2", ["King"])
  add_scene(edit play, "Pause", "1", [], is_optional: true)
  add_scene(edit play, "Crypt", "2", ["Ghost"])
  tab = open_stored(play, Night {
    out: Set.of([actor(play, "Ann")]),
    cut: Set.of([scene(play, "Pause")]),
  })

  expect tab.texts(css(".why")) == [
    "Around scene 2, King and Ghost are all on stage or changing at once, and only Bo could take them.",
  ]

  tab.click(css(`.obstacles [aria-label="Take back: Cut Pause"]`))
  expect headline(tab) == "The show goes on."
}
