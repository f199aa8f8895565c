// What holds of all three forms.
import test_tabs { css }
import ../steps { open_editor }

with test_tabs

// The button that opens a form, and a field in it.
fn each_field() -> (Str, Str) {
  each(
    ("Edit Tom", "Name"),
    ("Edit Ghost", "Name"),
    ("Edit Ghost", "Seconds to change into it"),
    ("Edit The Trial", "Title"),
    ("Edit The Trial", "Length"),
    ("Edit The Trial", "On 1"),
    ("Edit The Trial", "Off 1"),
    ("Edit The Trial", "Depends on"),
  )
}

test "whatever is typed in a field, Save either stores a change or says what's wrong" {
  set_time_limit(120s)
  (form, field) = each_field()
  tab = open_editor()
  tab.click(form)
  tab.type(field, each("3", "Woolshed"))
  tab.focus("Save")
  tab.click("Save")
  is_refused = tab.count(css("dialog [role=alert]")) == 1
  expect tab.is_disabled("Undo") == is_refused
    and tab.count(css("dialog")) == if is_refused { 1 } else { 0 }
}
