// What holds of all three forms, and what they do about changes from another tab.
import test_tabs { BrowserTab, css, open_tab }
import ../test_support/steps { click_each, open_editor, pause }

with test_tabs

// The button that opens a form, and a field in it.
fn each_field() -> (Str, Str) {
  each(
    ("Edit Tom", "Name"),
    ("Edit Ghost", "Name"),
    ("Edit Ghost", "Seconds to change into it"),
    ("Edit The Trial", "Title"),
    ("Edit The Trial", "Length"),
    ("Edit The Trial", "On 1"),
    ("Edit The Trial", "Off 1"),
    ("Edit The Trial", "Depends on"),
  )
}

test "whatever is typed in a field, Save either stores a change or says what's wrong" {
  set_time_limit(120s)
  (form, field) = each_field()
  tab = open_editor()
  tab.click(form)
  tab.type(field, each("3", "Woolshed"))
  tab.focus("Save")
  tab.click("Save")
  is_refused = tab.count(css("dialog [role=alert]")) == 1
  expect tab.is_disabled("Undo") == is_refused
    and tab.count(css("dialog")) == if is_refused { 1 } else { 0 }
}

// The button that opens each form, and the field that names what it's about.
fn each_form() -> (Str, Str) {
  each(("Edit Tom", "Name"), ("Edit Ghost", "Name"), ("Edit The Trial", "Title"))
}

test "a form says so before it overrides any change from another tab, and then may" {
  set_time_limit(120s)
  (form, field) = each_field()
  (first, second) = (open_editor(), open_editor())
  for tab in [first, second] { tab.click(form) }
  second.type(field, if field == "Length" { "11" } else { "3" })
  if field == "Depends on" { second.press("enter") }
  second.focus("Save")
  second.click("Save")
  theirs = second.stored(:local, "prompt-book")

  button = each("Save", "Remove")
  for _ in 0..2 { first.click(button) }
  expect first.stored(:local, "prompt-book") == theirs
  expect first.has_text(css("dialog [role=alert]"), "Another tab has changed this")
  click_each(first, ["Go on with mine"])
  first.click(button)
  expect first.stored(:local, "prompt-book") != theirs and first.count(css("dialog")) == 0
}

test "what's typed in a form outlasts whatever else another tab does" {
  set_time_limit(120s)
  (form, field) = each_form()
  (first, second) = (open_editor(), open_editor())
  first.click(form)
  first.type(field, "Spectre")
  for control in each<List<Str>>(
    [form, "Remove"],
    ["Edit Marg", "Remove"],
    ["Start over", "With a blank play", "Replace it"],
  ) {
    second.click(control)
  }

  expect first.count(css("dialog")) == 1 and first.value(field) == "Spectre"
}

// Opens a form, and changes one of its controls or none. Returns whether it changed any.
fn begin_editing(tab: BrowserTab) -> Bool {
  match each("nothing", "field", "other") {
    "nothing" => {
      tab.click(each("Edit Tom", "Edit Ghost", "Edit The Trial", "Add a role", "Add a scene"))
      return false
    }
    "field" => {
      (form, field) = each_field()
      tab.click(form)
      tab.type(field, "3")
    }
    else => if each(false, true) {
      tab.click("Edit Ghost")
      tab.type("Usually played by", "Wen")
    } else {
      tab.click("Edit The Trial")
      tab.click(each("Optional: it may be cut", "Remove entrance 1"))
    }
  }

  tab.focus("Save")
  true
}

test "Escape asks first just when a form has changes, and does as it's told" {
  set_time_limit(120s)
  tab = open_editor()
  is_changed = begin_editing(tab)
  tab.press("escape")
  expect tab.is_visible("Discard your changes?") == is_changed
  if is_changed {
    tab.click("Keep editing")
    expect tab.count(css("dialog")) == 1
    tab.press("escape")
    tab.click("Discard")
  }

  expect tab.count(css("dialog")) == 0 and tab.is_disabled("Undo")
}

test "the browser asks before a reload just when a form has changes" {
  set_time_limit(120s)
  tab = open_editor()
  is_changed = begin_editing(tab)
  tab.reload()
  expect tab.browser_messages().has("Leave site?") == is_changed
}

test "the browser asks before a reload while the play's title is half typed" {
  tab = open_editor()
  tab.type("Title of the play", "Hamlet")
  is_entered = each(false, true)
  if is_entered { tab.press("enter") }
  tab.reload()
  expect tab.browser_messages().has("Leave site?") != is_entered
}

test "a scene that another tab has removed comes back only if you go on, and then as a new one" {
  (first, second) = (open_editor(), open_editor())
  for tab in [first, second] { tab.click("Edit The Swagman's Yarn") }
  first.type("Length", "4:30")
  second.click("Remove")
  expect first.texts(css("dialog [role=alert] p")) == [
    "Another tab has removed this since you opened it, so saving would add it as a new one. Cancel to keep it removed.",
  ]

  first.click("Save")
  expect first.count(css("dialog")) == 1 and not second.is_visible("Edit The Swagman's Yarn")
  click_each(first, ["Go on with mine"])
  first.click("Save")
  expect second.texts(css(".scene-row b")).last() == "10. The Swagman's Yarn"
  expect second.texts(css(".scene-row .number")).last() == "4:30"
}

type Elsewhere = rename | remove | start_over | undo

fn do_elsewhere(tab: BrowserTab, form: Str, field: Str, step: Elsewhere) {
  match step {
    :rename | :remove => {
      tab.click(form)
      if step is :rename { tab.type(field, "Renamed") }
      tab.click(if step is :rename { "Save" } else { "Remove" })
    }
    :start_over => for control in ["Start over", "With a blank play", "Replace it"] {
      tab.click(control)
    }
    :undo => tab.click("Undo")
  }

  pause()
}

test "whatever another tab does to its subject, Save waits just if that's no longer as it was" {
  set_time_limit(120s)
  (form, field) = each_form()
  (first, second) = (open_editor(), open_editor())
  first.click(form)
  first.type(field, "Mine")
  for step in each<List<Elsewhere>>([:rename], [:remove], [:start_over], [:remove, :undo]) {
    do_elsewhere(second, form, field, step)
  }

  (is_untouched, is_renamed) = (second.is_visible(form), second.is_visible("Edit Renamed"))
  theirs = second.stored(:local, "prompt-book")
  first.click("Save")
  expect (first.stored(:local, "prompt-book") != theirs) == is_untouched
  if is_untouched { return }

  what = if is_renamed { "changed" } else { "removed" }
  expect first.has_text(css("dialog [role=alert]"), "Another tab has {what} this")
  first.click("Cancel")
  expect first.stored(:local, "prompt-book") == theirs and first.count(css("dialog")) == 0
}

test "going on after one change doesn't cover a removal that follows it" {
  (form, field) = each_form()
  (first, second) = (open_editor(), open_editor())
  first.click(form)
  do_elsewhere(second, form, field, :rename)
  first.click("Go on with mine")
  do_elsewhere(second, "Edit Renamed", field, :remove)

  first.click("Save")
  expect not second.is_visible(form)
  click_each(first, ["Go on with mine"])
  first.click("Save")
  expect second.is_visible(form)
}

test "a form outlives the removal, in another tab, of what it's editing" {
  (first, second) = (open_tab("/"), open_tab("/"))
  for tab in [first, second] { tab.click("The play") }
  first.click("Edit The Billabong")
  for name in ["The Billabong", "The Swagman's Yarn"] {
    second.click("Edit {name}")
    second.click("Remove")
  }

  first.click("Go on with mine")
  first.click("Save")
  expect second.texts(css(".scene-row")).last() == "9. The BillabongOptional Ghost and Swagman 5:00"
}

test "a form that was left open doesn't wipe out a dependency that another tab has added" {
  (first, second) = (open_editor(), open_editor())
  for tab in [first, second] { tab.click("Edit The Last Coach") }
  second.type("Depends on", "woolshed")
  second.press("enter")
  second.focus("Save")
  second.click("Save")

  first.type("Title", "Finale")
  first.click("Save")
  expect second.texts(css(".depends")).last() == "Depends on scenes 5 and 9"
  expect first.value("Title") == "Finale"
}

test "a form that was left open doesn't remove somebody from a play that another tab has put in its place" {
  (first, second) = (open_editor(), open_editor())
  first.click("Edit Marg")
  for control in ["Start over", "With a blank play", "Replace it", "Add an actor"] {
    second.click(control)
  }

  second.type("Name", "Zed")
  second.click("Save")
  first.click("Remove")
  expect second.is_visible("Edit Zed")
}
