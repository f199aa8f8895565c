import test_tabs { css }
import ./test_support/steps { answers, click_each, headline, without }

with test_tabs

test "Y and N answer the question, and the usual keys undo and redo" {
  tab = without("Tom")
  tab.press("n")
  tab.press("y")
  expect answers(tab) == ["Wen doesn't know Sergeant Doyle", "Lachie knows Sergeant Doyle"]
  tab.press("ctrl+z")
  expect headline(tab) == "Does Lachie know the part of Sergeant Doyle?"
  tab.press("ctrl+shift+z")
  expect tab.count(css(".answers li")) == 2
}

test "a key doesn't answer a question that's out of sight" {
  tab = without("Tom")
  tab.click("The play")
  tab.press("y")
  tab.click("Tonight")
  expect headline(tab) == "Does Wen know the part of Sergeant Doyle?"
}

test "a key that's held down answers only once" {
  tab = without("Tom")
  tab.key_down("n")
  tab.key_repeat("n")
  tab.key_up("n")
  expect tab.count(css(".answers li")) == 1
}

test "a stray Y while ticking scenes doesn't vouch for the whole part" {
  tab = without("Tom")
  tab.click("Only some scenes")
  tab.press("y")
  expect tab.is_visible("Which scenes does Wen know?") and tab.count(css(".answers li")) == 0
}

test "a stray Y after a click beside the ticks doesn't vouch for the whole part" {
  tab = without("Tom")
  tab.click("Only some scenes")
  tab.click(css("label", text: "7. The Lock-Up"))
  tab.click(css("legend"))
  tab.press("y")
  expect answers(tab) == []
  expect tab.count(css("fieldset :checked")) == 1
}

test "wherever the focus is, a key answers just when its button is showing" {
  set_time_limit(120s)
  tab = without("Tom")
  click_each(
    tab,
    each<List<Str>>(
      [],
      ["Only some scenes"],
      ["Only some scenes", "Back"],
      ["Only some scenes", "The play", "Tonight"],
      ["The play"],
      ["Tom is back"],
    ),
  )

  tab.focus(css(each("[role=tab][aria-selected=true]", ".history button:first-child")))
  (key, button) = each(("y", "Yes, all of it"), ("n", "No"))
  is_offered = tab.is_visible(button)
  tab.press(key)
  tab.reload()
  expect tab.count(css(".answers li")) == if is_offered { 1 } else { 0 }
}
