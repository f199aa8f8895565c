import test_tabs { css }
import ../test_support/steps { headline, open_editor, rows, say_yes, without }

with test_tabs

test "the title can be changed, but not to nothing" {
  tab = open_editor()
  for title in [" Hamlet ", " "] {
    tab.type("Title of the play", title)
    tab.press("enter")
    expect tab.texts(css("hgroup p")) == ["Hamlet"]
  }

  expect tab.value("Title of the play") == "Hamlet"
}

test "somebody from the crew can be added, and is then the first to be asked" {
  tab = without("Marg")
  tab.click("The play")
  tab.click("Add an actor")
  tab.type("Name", "Bluey")
  tab.click("Save")
  tab.click("Tonight")
  expect headline(tab) == "Does Bluey know the part of Nell Quill?"
}

test "a name can't be blank or somebody else's, and Cancel changes nothing" {
  tab = open_editor()
  tab.click("Edit Tom")
  tab.type("Name", " ")
  tab.click("Save")
  expect tab.is_visible("Give a name.")
  tab.type("Name", "marg ")
  tab.click("Save")
  expect tab.is_visible("There's already a Marg. Give a name that tells them apart.")
  tab.click("Cancel")
  expect tab.is_visible("Edit Tom") and tab.is_disabled("Undo")
}

test "removing an actor leaves their roles uncast and forgets their answers, until it's undone" {
  tab = without("Tom")
  say_yes(tab, 2)
  tab.click("The play")
  tab.click("Edit Wen")
  tab.click("Remove")
  expect rows(tab, ".roles").last() == "Telegraph Boy | Nobody | 20 s"
  tab.click("Tonight")
  expect tab.count(css(".answers li")) == 0
  tab.click("Undo")
  expect tab.count(css(".answers li")) == 2
}

test "a role is recast and retimed" {
  tab = open_editor()
  tab.click("Edit Ghost")
  expect tab.value("Seconds to change into it") == "120"
  tab.type("Usually played by", "Wen")
  for wrong in ["", "1:30", "-5"] {
    tab.type("Seconds to change into it", wrong)
    tab.click("Save")
    expect tab.is_visible("Give the change in whole seconds, such as 45.")
  }

  tab.type("Seconds to change into it", "95")
  tab.click("Save")
  expect rows(tab, ".roles")[4] == "Ghost | Wen | 1 min 35 s"
}

test "a change that takes one second too long undoes a finished casting" {
  tab = without("Marg")
  say_yes(tab, 4)
  tab.click("The play")
  tab.click("Edit Nell Quill")
  tab.type("Seconds to change into it", "61")
  tab.click("Save")
  tab.click("Tonight")
  expect tab.count(css("[data-actor=Lachie] .bar", text: "Squatter Crane")) == 0
    or tab.count(css("[data-actor=Lachie] .bar", text: "Nell Quill")) < 6
}
