import test_tabs { BrowserTab, css, open_tab, role, wait }
import ../rules/night { Night }
import ../rules/sketch
import ../test_support/steps { open_stored, without }

with test_tabs

// A tip comes up a moment after its bar gets the focus, and this is ample for that.
const tip_delay = 1s

fn tip(tab: BrowserTab, selector: Str) -> Text { tab.attribute(css(selector), "data-tip") else "" }

test "an ordinary night is drawn with each entrance at its time" {
  tab = open_tab("/")
  expect tab.texts(css(".chart h3")) == ["An ordinary night 1:20:00"]
  expect tab.texts(css("[data-actor=Tom] .bar"))
    == ["Sergeant Doyle", "Swagman", "Sergeant Doyle", "Sergeant Doyle", "Swagman"]
  expect tab.attribute(css(".bar", text: "Ghost"), "data-tip")
    == "Ghost in scene 8, 1:00:30 to 1:04:00"
  expect tip(tab, "[data-actor=Tom] .tight") == "Into Swagman: needs 45 s, has 1 min"
  expect tab.count(css("[data-actor=Marg] .change")) == 0
}

test "a bar lines up with its scene" {
  tab = open_tab("/")
  bar = tab.bounding_box(css(".bar", text: "Bank Clerk"))
  scene = tab.bounding_box(css(".scene", text: "4. Crane Calls In the Debt"))
  expect (bar.x - scene.x).abs() < 1.0 and (bar.width - scene.width * 3.0 / 7.0).abs() < 1.0
}

test "a change is drawn as long as it takes, ending at its entrance" {
  tab = open_tab("/")
  ghost = tab.bounding_box(css(".bar", text: "Ghost"))
  change = tab.bounding_box(css(`.change[data-tip^="Into Ghost"]`))
  expect (change.x + change.width - ghost.x).abs() < 1.0
  expect (change.width - ghost.width * 120.0 / 210.0).abs() < 1.0
}

test "a usual casting that clashes with an entrance written down twice is still drawn" {
  var play = sketch.company("Twice", [("Ann", [("King", 10), ("Ghost", 10)])])
  sketch.add_scene(edit play, "Crypt", "1", ["King", "Ghost 0:10-0:20", "Ghost 0:10-0:20"])
  tab = open_stored(play, Night {})
  expect tab.texts(css(".bar")) == ["King", "Ghost", "Ghost"]
}

test "an entrance's times can be read without a mouse" {
  tab = open_tab("/")
  tab.focus(css(".scroller"))
  for key in ["down", "down", "right"] { tab.press(key) }
  wait(tip_delay)
  expect tab.texts(role(:tooltip)) == ["Nell Quill in scene 2, 8:30 to 16:00"]
}

test "the keys bring up every tip in the chart, even where it has to scroll" {
  set_time_limit(120s)
  tab = without("Tom")
  tab.resize(each(1280, 390), 800)

  // This also moves the test to Chromium, since the simulated browser never scrolls.
  expect not tab.overflows_horizontally(css("html"))
  tab.focus(css(".scroller"))
  count = tab.count(css(".chart [data-tip]"))
  var read = Set<Text>()
  for _ in 0..count {
    tab.press("right")
    wait(tip_delay)
    expect tab.count(css(".chart [data-tip]:focus")) == 1
    expect tab.texts(role(:tooltip)) == [tip(tab, ":focus")]
    read.add("{tip(tab, ":focus")} for {tab.texts(css(".lane:focus-within .name")).join("")}")
  }

  expect read.size == count
}

test "the hint about the keys moves nothing, so a click below the chart doesn't miss" {
  tab = without("Tom")
  tab.resize(each(1280, 390), 800)
  tab.press("y")
  height = tab.bounding_box(css(".chart")).height
  expect tab.texts(css(".hint")) == []

  tab.focus(css(".scroller"))
  tab.press("right")
  wait(tip_delay)
  expect tab.texts(css(".hint")).size == 1 and tab.bounding_box(css(".chart")).height == height
  tab.click("Take back: Wen knows Sergeant Doyle")
  expect tab.count(css(".answers li")) == 0
}
