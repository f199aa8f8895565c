// What's asked once a role has gained a scene.
import test_tabs { BrowserTab, css }
import ../ghost
import ../steps { headline }

with test_tabs

fn with_bob_covering() -> BrowserTab {
  tab = ghost.without_cy(ghost.play())
  ghost.reply(tab, "Ann", "No")
  ghost.reply(tab, "Bob", "Yes, all of it")
  tab
}

fn write_in(tab: BrowserTab, title: Str, is_optional: Bool = false) {
  tab.click("The play")
  tab.click("Add a scene")
  tab.type("Title", title)
  tab.type("Length", "2:00")
  tab.click("Add an entrance")
  tab.type("Role 1", "Ghost")
  if is_optional { tab.click("Optional: it may be cut") }
  tab.click("Save")
  tab.click("Tonight")
}

test "a cover is asked about a new scene, also after a reload" {
  tab = with_bob_covering()
  write_in(tab, "Three")
  if each(false, true) { tab.reload() }
  expect headline(tab) == "Does Bob know the part of Ghost in scene 3, “Three”?"
  expect tab.count(css(".pencil .confirmed")) == 0
}
