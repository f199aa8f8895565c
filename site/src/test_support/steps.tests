// What several page tests do, and what they read back.
import json
import test_tabs { BrowserTab, css, open_tab, wait }
import ../rules/night { Night }
import ../rules/play { Play }

pub fn without(name: Str) -> BrowserTab {
  tab = open_tab("/")
  tab.click("{name} is out")
  tab
}

pub fn open_editor() -> BrowserTab {
  tab = open_tab("/")
  tab.click("The play")
  tab
}

// Opens the page on a play and answers that were left in the browser.
pub fn open_stored(play: Play, night: Night) -> BrowserTab {
  tab = open_tab("/")
  tab.store(
    :local,
    "prompt-book",
    "\{\"play\":{json.encode(play)},\"answers\":{json.encode(night)}}",
  )
  tab.reload()
  tab
}

// If a click puts another control in its place, the page ignores a click on that for half a second,
// as the rest of a double click. A test's clock stands still unless it waits.
pub fn pause() { wait(1s) }

pub fn click_each(tab: BrowserTab, controls: [Str]) {
  for control in controls {
    tab.click(control)
    pause()
  }
}

pub fn say_yes(tab: BrowserTab, times: Int) {
  for _ in 0..times {
    tab.click(css(".replies .primary"))
    pause()
  }
}

// Refuses the question about reading that's showing, for everybody.
pub fn refuse_the_book(tab: BrowserTab) {
  expect headline(tab).ends_with("from the book tonight?")
  pause()
  click_each(tab, ["No, nor anyone else"])
}

// The large heading, which is the question while there is one.
pub fn headline(tab: BrowserTab) -> Text { tab.texts(css("#now")).join("") }

// The answers that a dead end says are worth a second thought.
pub fn obstacles(tab: BrowserTab) -> List<Text> { tab.texts(css(".obstacles li")) }

// The answers at the foot of the page, which leave out any `obstacles`.
pub fn answers(tab: BrowserTab) -> List<Text> { tab.texts(css(".answers li")) }

pub fn all_answers(tab: BrowserTab) -> List<Text> { obstacles(tab) + answers(tab) }

// The call sheet's running time, and its counts of covers, tight changes and cuts.
pub fn figures(tab: BrowserTab) -> List<Text> { tab.texts(css(".summary dd")) }

// The call sheet's line for each scene that's cut.
pub fn cuts(tab: BrowserTab) -> List<Text> { tab.texts(css(".cuts li div")) }

pub fn cuts_with_buttons(tab: BrowserTab) -> List<Text> { tab.texts(css(".cuts li")) }

// The text of each row of a table, with its cells separated by bars. An empty one may not be drawn.
pub fn rows(tab: BrowserTab, table: Str) -> List<Text> {
  if tab.count(css(table)) == 0 { return [] }
  tab.texts(css("{table} tbody td"))
    .chunks(tab.count(css("{table} thead th")))
    .list()
    .map(cells => cells.join(" | "))
}
