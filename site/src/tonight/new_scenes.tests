// What's asked once a role has gained a scene.
import json
import test_tabs { BrowserTab, css, open_tab }
import ../rules/sketch { add_scene }
import ../test_support/ghost
import ../test_support/steps {
  answers, click_each, figures, headline, obstacles, refuse_the_book, rows, say_yes,
}

with test_tabs

fn with_bob_covering() -> BrowserTab {
  tab = ghost.without_cy(ghost.play())
  ghost.reply(tab, "Ann", "No")
  ghost.reply(tab, "Bob", "Yes, all of it")
  tab
}

fn write_in(tab: BrowserTab, title: Str, is_optional: Bool = false) {
  tab.click("The play")
  tab.click("Add a scene")
  tab.type("Title", title)
  tab.type("Length", "2:00")
  tab.click("Add an entrance")
  tab.type("Role 1", "Ghost")
  if is_optional { tab.click("Optional: it may be cut") }
  tab.click("Save")
  tab.click("Tonight")
}

test "a cover is asked about a new scene, also after a reload" {
  tab = with_bob_covering()
  write_in(tab, "Three")
  if each(false, true) { tab.reload() }
  expect headline(tab) == "Does Bob know the part of Ghost in scene 3, “Three”?"
  expect tab.count(css(".pencil .confirmed")) == 0
  expect tab.count(css(".bar.is-cover")) == 2 and tab.count(css(".bar.is-asked")) == 1
  expect answers(tab) == ["Ann doesn't know Ghost", "Bob knows Ghost in scenes 1 and 2"]
}

test "a cover plays a new scene after a yes to it" {
  tab = with_bob_covering()
  write_in(tab, "Three")
  if each(false, true) { tab.press("y") } else { say_yes(tab, 1) }
  expect rows(tab, ".cast") == ["Ghost | Bob for Cy | 1, 2, 3"]
    and answers(tab)[1] == "Bob knows Ghost"
}

test "a no to a new scene is a dead end if the scene is required" {
  tab = with_bob_covering()
  write_in(tab, "Three")
  tab.click("No")
  refuse_the_book(tab)
  expect tab.texts(css(".why")) == ["Nobody is left to play Ghost, who is needed in scene 3."]
  expect obstacles(tab) == [
    "Ann doesn't know Ghost",
    "Bob knows Ghost only in scenes 1 and 2",
    "Ann may not read Ghost from the book",
    "Bob may not read Ghost from the book",
  ]
}

test "an offer to read a new scene is a no to that scene alone" {
  tab = with_bob_covering()
  write_in(tab, "Three")
  tab.click("No, but could read it")
  expect rows(tab, ".cast") == ["Ghost | Bob for Cy | 1, 2, 3 Reads 3 from the book"]
  expect answers(tab)[1..]
    == ["Bob knows Ghost only in scenes 1 and 2", "Bob may read Ghost from the book"]
}

test "a reader is asked whether they know a new scene, before being given the book for it" {
  tab = ghost.without_cy(ghost.play())
  ghost.reply(tab, "Ann", "1. One")
  ghost.reply(tab, "Bob", "No")
  ghost.reply_on_reading(tab, "Ann", "Yes")
  write_in(tab, "Three")
  expect headline(tab) == "Does Ann know the part of Ghost in scene 3, “Three”?"
  (answer, read) = each(("Yes, all of it", "2"), ("No", "2, 3"))
  tab.click(answer)
  expect rows(tab, ".cast") == ["Ghost | Ann for Cy | 1, 2, 3 Reads {read} from the book"]
}

test "after a no to an optional new scene it's cut, and the old scenes are still known" {
  tab = with_bob_covering()
  write_in(tab, "Three", is_optional: true)
  match each("No", "No, nor anyone else", "n") {
    "n" => tab.press("n")
    button => tab.click(button)
  }

  expect rows(tab, ".cast") == ["Ghost | Bob for Cy | 1, 2"]
  expect figures(tab) == ["4:00", "1", "0", "1"]

  write_in(tab, "Four")
  expect headline(tab) == "Does Bob know the part of Ghost in scene 4, “Four”?"
  expect answers(tab)[1] == "Bob knows Ghost in scenes 1 and 2, but not in scene 3"
}

test "several new scenes are one question, and can be ticked one by one" {
  tab = with_bob_covering()
  for title in ["Three", "Four"] { write_in(tab, title, is_optional: true) }
  expect headline(tab) == "Does Bob know the part of Ghost in scenes 3 and 4, “Three” and “Four”?"
  tab.click("Only some scenes")
  expect tab.texts(css("fieldset label")) == ["3. Three", "4. Four"]
  tab.click(css("label", text: "4. Four"))
  tab.click("Just those")
  expect rows(tab, ".cast") == ["Ghost | Bob for Cy | 1, 2, 4"]
}

test "a yes to a new scene doesn't undo a no to an old one" {
  tab = ghost.without_cy(ghost.play(is_optional: true))
  ghost.reply(tab, "Ann", "1. One")
  ghost.reply(tab, "Bob", "No")
  write_in(tab, "Three")
  expect headline(tab) == "Does Ann know the part of Ghost in scene 3, “Three”?"
  say_yes(tab, 1)
  expect rows(tab, ".cast") == ["Ghost | Ann for Cy | 1, 3"]
}

test "that nobody else knows a new scene says nothing of the rest of the part" {
  tab = ghost.without_cy(ghost.play())
  ghost.reply(tab, "Ann", "Yes, all of it")
  write_in(tab, "Three", is_optional: true)
  click_each(tab, ["No, nor anyone else"])
  expect answers(tab)
    == ["Ann knows Ghost only in scenes 1 and 2", "Bob doesn't know Ghost in scene 3"]
  expect headline(tab) == "The show goes on."

  tab.click("Someone else too")
  tab.click(css("[role=menuitem]", text: "Ann"))
  expect headline(tab) == "Does Bob know the part of Ghost in scenes 1 and 2, “One” and “Two”?"
}

test "a role that's written into an old scene is asked about there, and only the first time" {
  var play = ghost.play()
  add_scene(edit play, "Storm", "1", [])
  tab = ghost.without_cy(play)
  ghost.reply(tab, "Ann", "Yes, all of it")
  for time in 0..2 {
    for control in ["The play", "Edit Storm", "Add an entrance"] { tab.click(control) }
    tab.type("Role 1", "Ghost")
    for control in ["Save", "Tonight"] { tab.click(control) }
    if time == 0 {
      expect headline(tab) == "Does Ann know the part of Ghost in scene 3, “Storm”?"
      say_yes(tab, 1)
    }

    expect rows(tab, ".cast") == ["Ghost | Ann for Cy | 1, 2, 3"]
    for control in ["The play", "Edit Storm", "Remove entrance 1", "Save"] { tab.click(control) }
  }
}

test "renaming, retiming and reordering ask nothing again" {
  tab = with_bob_covering()
  tab.click("The play")
  for (form, field, text) in [
    ("Edit Bob", "Name", "Rob"),
    ("Edit Ghost", "Name", "Spectre"),
    ("Edit Two", "Length", "3:00"),
  ] {
    tab.click(form)
    tab.type(field, text)
    tab.click("Save")
  }

  tab.focus(css(".scene-list li:first-child > button"))
  for key in ["space", "down", "space"] { tab.press(key) }
  tab.click("Tonight")
  expect tab.texts(css(".cue-card li"))
    == ["0:00 – 3:00 Spectre 1. Two", "3:00 – 5:00 Spectre 2. One"]
  expect rows(tab, ".cast") == ["Spectre | Rob for Cy | 1, 2"] and rows(tab, ".handovers") == []
}

test "an answer that an earlier release stored counts for the scenes that the role had then" {
  play = ghost.play(is_optional: true)
  (stored, scenes) = each((`"whole_part"`, "1, 2"), (`{"only":[5]}`, "1"))
  knows = `[[{"actor":1,"role":4},"nothing"],[{"actor":2,"role":4},?]]`.replace("?", stored)
  tab = open_tab("/")
  night = "\{\"out\":[3],\"knows\":{knows}}"
  tab.store(:local, "prompt-book", "\{\"play\":{json.encode(play)},\"night\":{night}}")
  tab.reload()
  expect rows(tab, ".cast") == ["Ghost | Bob for Cy | {scenes}"]

  write_in(tab, "Three")
  tab.reload()
  expect headline(tab) == "Does Bob know the part of Ghost in scene 3, “Three”?"
  tab.click("Yes, all of it")
  expect rows(tab, ".cast") == ["Ghost | Bob for Cy | {scenes}, 3"]
}
