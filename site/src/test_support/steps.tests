// Steps that several page tests take.
import json
import test_tabs { BrowserTab, css, open_tab, wait }
import ../rules/night { Night }
import ../rules/play { Play }

pub fn without(name: Str) -> BrowserTab {
  tab = open_tab("/")
  tab.click("{name} is out")
  tab
}

// The large heading, which is the question while there is one.
pub fn headline(tab: BrowserTab) -> Text { tab.texts(css("#now")).join("") }

pub fn say_yes(tab: BrowserTab, times: Int) {
  for _ in 0..times {
    tab.click(css(".replies .primary"))
    wait(1s)
  }
}

// The text of each row of a table, with its cells separated by bars. An empty one may not be drawn.
pub fn rows(tab: BrowserTab, table: Str) -> List<Text> {
  if tab.count(css(table)) == 0 { return [] }
  tab.texts(css("{table} tbody td"))
    .chunks(tab.count(css("{table} thead th")))
    .list()
    .map(cells => cells.join(" | "))
}

pub fn open_editor() -> BrowserTab {
  tab = open_tab("/")
  tab.click("The play")
  tab
}

// Opens the page on a play and answers that were left in the browser.
pub fn open_stored(play: Play, night: Night) -> BrowserTab {
  tab = open_tab("/")
  tab.store(
    :local,
    "prompt-book",
    "\{\"play\":{json.encode(play)},\"answers\":{json.encode(night)}}",
  )
  tab.reload()
  tab
}

// Refuses the question about reading that's showing, for everybody.
pub fn refuse_the_book(tab: BrowserTab) {
  expect headline(tab).ends_with("from the book tonight?")
  wait(1s)
  tab.click("No, nor anyone else")
  wait(1s)
}
