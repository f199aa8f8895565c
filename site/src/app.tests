import test_tabs { css, open_tab }

with test_tabs

test "the first screen lists the company with their roles" {
  tab = open_tab("/")
  expect tab.texts(css(".roll-call li strong"))
    == ["Marg", "Dev", "Priya", "Tom", "Kirra", "Lachie", "Wen"]
  expect tab.texts(css(".roll-call li small"))[6] == "Coach Driver, Shearer and Telegraph Boy"
}

test "people go on and off the sick list, which outlasts a reload" {
  tab = open_tab("/")
  tab.click("Tom is out")
  tab.click("Someone else too")
  tab.click(css("[role=menuitem]", text: "Dev"))
  tab.reload()
  expect tab.texts(css(".patient")) == ["Dev", "Tom"]
  tab.click("Tom is back")
  tab.click("Dev is back")
  expect tab.is_visible("Who can't go on tonight?")
}

test "Undo and Redo retrace changes, but not across another tab's" {
  tab = open_tab("/")
  expect tab.is_disabled("Undo")
  tab.click("Tom is out")
  tab.click("Undo")
  expect tab.count(css(".patient")) == 0
  tab.click("Redo")
  expect tab.texts(css(".patient")) == ["Tom"] and not tab.is_disabled("Undo")

  open_tab("/").click("Tom is back")
  expect tab.count(css(".patient")) == 0 and tab.is_disabled("Undo")
}
