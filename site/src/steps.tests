// Steps that several page tests take.
import test_tabs { BrowserTab, css, open_tab }

pub fn without(name: Str) -> BrowserTab {
  tab = open_tab("/")
  tab.click("{name} is out")
  tab
}

// The large heading, which is the question while there is one.
pub fn headline(tab: BrowserTab) -> Text { tab.texts(css("#now")).join("") }

pub fn say_yes(tab: BrowserTab, times: Int) {
  for _ in 0..times { tab.click(css(".replies .primary")) }
}
