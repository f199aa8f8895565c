import test_tabs { css, role }
import ../test_support/steps { open_editor }

with test_tabs

test "a new scene joins the end, and shows on the chart at its time" {
  tab = open_editor()
  tab.click("Add a scene")
  tab.type("Title", "Epilogue")
  tab.type("Length", "2:30")
  tab.click("Add an entrance")
  tab.type("Role 1", "Fiddler")
  tab.type("On 1", "0:20")
  tab.type("Depends on", "trial")
  tab.click(role(:option, "9. The Trial"))
  tab.click("Optional: it may be cut")
  tab.click("Save")
  expect tab.texts(css(".scene-row")).last()
    == "11. EpilogueOptional Fiddler Depends on scene 9 2:30"

  tab.click("Tonight")
  expect tab.count(css(`.bar[data-tip="Fiddler in scene 11, 1:20:20 to 1:22:30"]`)) == 1
}

test "a mistake keeps the form open with what was typed, and Cancel drops it" {
  tab = open_editor()
  tab.click("Edit Bailed Up")
  tab.type("Length", "5")
  tab.click("Save")
  expect tab.is_visible("Captain Midnight is timed past the end of the scene, at 5:00.")
  expect tab.value("Length") == "5"
  tab.click("Cancel")
  tab.click("Edit Bailed Up")
  expect tab.value("Length") == "7:00" and tab.is_disabled("Undo")
}

test "removing an entrance leaves the others' times with their roles" {
  tab = open_editor()
  tab.click("Edit Bailed Up")
  tab.click("Remove entrance 1")
  expect [tab.value("On 1"), tab.value("On 2"), tab.value("Off 2")] == ["", "2:00", "5:30"]
  tab.click("Save")
  expect tab.texts(css(".scene-row small"))[0] == "Nell Quill and Captain Midnight"
}

test "removing a scene renumbers the rest, and what they depend on" {
  tab = open_editor()
  tab.click("Edit Crane Calls In the Debt")
  tab.click("Remove")
  expect tab.texts(css(".depends")) == [4, 1, 3, 6, 8].map(number => "Depends on scene {number}")
}

test "a scene is moved by the keys" {
  tab = open_editor()
  tab.focus(css(".scene-list li:first-child > button"))
  for key in ["space", "down", "space"] { tab.press(key) }
  expect tab.texts(css(".scene-row b"))[..2] == ["1. The Railway Hotel", "2. Bailed Up"]
}

test "a scene isn't offered as something for itself to depend on" {
  tab = open_editor()
  tab.click("Edit The Lock-Up")
  tab.type("Depends on", "the l")
  expect tab.is_visible(role(:option, "10. The Last Coach"))
  expect not tab.is_visible(role(:option, "7. The Lock-Up"))
}

test "what a scene depends on outlasts its own renaming, and that of the scene it needs" {
  tab = open_editor()
  before = tab.texts(css(".depends"))
  for title in ["The Trial", "The Lock-Up"] {
    tab.click("Edit {title}")
    tab.type("Title", "{title}, Revised")
    tab.click("Save")
  }

  tab.reload()
  tab.click("The play")
  expect tab.is_visible("Edit The Trial, Revised")
  expect tab.texts(css(".depends")) == before and before[3] == "Depends on scenes 4 and 7"
}

test "a scene that's typed under Depends on, but not chosen, isn't dropped in silence" {
  tab = open_editor()
  tab.click("Edit The Trial")
  tab.type("Depends on", "The Woolshed Dance")
  tab.focus("Save")
  tab.click("Save")
  expect tab.texts(css("dialog [role=alert]"))
    == ["Under “Depends on”, choose a scene from the list, or clear “The Woolshed Dance”."]

  tab.type("Depends on", "Woolshed")
  tab.click(role(:option, "5. The Woolshed Dance"))
  tab.click("Save")
  expect tab.texts(css(".depends"))[3] == "Depends on scenes 4, 5 and 7"
}

test "a search under Depends on that has been cleared doesn't hold up Save" {
  tab = open_editor()
  tab.click("Edit The Trial")
  tab.type("Depends on", "Wool")
  match each("chosen", "deleted") {
    "chosen" => tab.press("enter")
    else => tab.type("Depends on", "")
  }

  tab.focus("Save")
  tab.click("Save")
  expect tab.count(css("dialog")) == 0
}

test "one Escape too many doesn't throw away a scene that's being typed" {
  tab = open_editor()
  tab.click("Add a scene")
  tab.type("Title", "Epilogue")
  tab.type("Depends on", "trial")
  for _ in 0..each(2, 3, 6) { tab.press("escape") }
  expect tab.count(css(".form-dialog")) == 1 and tab.value("Title") == "Epilogue"
}
