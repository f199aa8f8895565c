import test_tabs { css, open_tab }
import ./rules/book { Book }
import ./rules/night { Night }
import ./rules/play { Play }
import ./test_support/steps { click_each, figures, headline, open_stored, say_yes, without }
import ./test_support/worlds { reading_world, serial_world }

with test_tabs

test "the first screen lists the company with their roles" {
  tab = open_tab("/")
  expect tab.texts(css(".roll-call li strong"))
    == ["Marg", "Dev", "Priya", "Tom", "Kirra", "Lachie", "Wen"]
  expect tab.texts(css(".roll-call li small"))[6] == "Coach Driver, Shearer and Telegraph Boy"
}

test "the example in README.md runs as shown" {
  tab = without("Tom")
  for question in [
    "Does Wen know the part of Sergeant Doyle?",
    "Does Wen know the part of Swagman?",
    "Does Priya know the part of Shearer?",
  ] {
    expect headline(tab) == question
    click_each(tab, ["Yes, all of it"])
  }

  expect headline(tab) == "The show goes on." and figures(tab) == ["1:20:00", "3", "4", "0"]
  expect tab.texts(css("blockquote")) == [
    "“At this performance, Sergeant Doyle will be played by Wen; Swagman by Wen; Shearer by Priya.”",
  ]
}

test "people go on and off the sick list, which outlasts a reload" {
  tab = open_tab("/")
  tab.click("Tom is out")
  tab.click("Someone else too")
  tab.click(css("[role=menuitem]", text: "Dev"))
  tab.reload()
  expect tab.texts(css(".patient")) == ["Dev", "Tom"]
  tab.click("Tom is back")
  tab.click("Dev is back")
  expect tab.is_visible("Who can't go on tonight?")
}

test "Undo and Redo retrace changes, but not across another tab's" {
  tab = open_tab("/")
  expect tab.is_disabled("Undo")
  tab.click("Tom is out")
  tab.click("Undo")
  expect tab.count(css(".patient")) == 0
  tab.click("Redo")
  expect tab.texts(css(".patient")) == ["Tom"] and not tab.is_disabled("Undo")

  open_tab("/").click("Tom is back")
  expect tab.count(css(".patient")) == 0 and tab.is_disabled("Undo")
}

test "two tabs can take turns at one interview" {
  first = without("Tom")
  second = open_tab("/")
  say_yes(first, 1)
  say_yes(second, 1)
  say_yes(first, 1)
  expect figures(second) == figures(first) and second.is_visible("The show goes on.")
}

test "nothing is cut off on a phone" {
  tab = without("Marg")
  tab.resize(360, 740)
  expect not tab.overflows_horizontally(css("html"))
  say_yes(tab, 4)
  for part in ["html", ".cast", ".tight-changes", ".handovers"] {
    expect not tab.overflows_horizontally(css(part))
  }

  tab.click("The play")
  for part in ["html", ".roles"] { expect not tab.overflows_horizontally(css(part)) }
}

test "a call sheet with a reader isn't cut off on a phone" {
  tab = without("Tom")
  tab.resize(360, 740)
  tab.click("No, nor anyone else")
  for _ in 0..3 { tab.press("y") }
  expect tab.count(css(".cast .reading")) == 1
  for part in ["html", ".cast"] { expect not tab.overflows_horizontally(css(part)) }
}

test "the note that a scene would take another with it isn't cut off on a phone" {
  tab = without("Tom")
  tab.resize(360, 740)
  say_yes(tab, 3)
  tab.click("Cut The Swagman's Yarn tonight")
  for part in [css("html"), css("small", text: "6 min. It would take scene 6 with it.")] {
    expect not tab.overflows_horizontally(part)
  }
}

test "nothing panics, whatever is pressed" {
  set_time_limit(120s)
  tab = without(each("Marg", "Tom", "Wen"))
  tab.run_random_steps(80)
  expect tab.is_visible("Going On One Actor Short")
}

test "any play that can be read is drawn, with any answers" (play: Play, night: Night) {
  set_time_limit(120s)

  // Generated answers would seldom name anybody in the play.
  out = night.out.union(Set.of(play.actors.keys().first_items(1)))
  tab = open_stored(play, Night { ..night, out })
  expect tab.count(css("#now")) == 1
  tab.click("The play")
  expect tab.count(css(".scene-row")) == play.scenes.size
}

// A generated Play seldom has a scene.
test "a play with scenes is drawn, though its roles have been only half answered for" {
  set_time_limit(120s)
  seed = u32(each(0..40))
  (play, night) = if seed < 30 { serial_world(seed) } else { reading_world(seed) }
  tab = open_stored(play, night)
  expect tab.count(css("#now")) == 1
  expect tab.count(css(".answers li, .obstacles li")) == Book(play, night).night.decisions().size
}
