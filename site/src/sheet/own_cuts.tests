// Cutting a scene yourself, from the button to the call sheet.
import test_tabs { BrowserTab, css, wait }
import ../ghost
import ../rules/play { Play, Scene }
import ../steps { headline, rows, say_yes, without }

with test_tabs

fn said(tab: BrowserTab) -> List<Text> { tab.texts(css(".obstacles li, .answers li")) }

fn figures(tab: BrowserTab) -> List<Text> { tab.texts(css(".summary dd")) }

// Each of these has a line's words, and then its button's.
fn cuts(tab: BrowserTab) -> List<Text> { tab.texts(css(".cuts li")) }

fn offered(tab: BrowserTab) -> List<Text> { tab.texts(css(".optional li")) }

fn press(tab: BrowserTab, controls: [Str]) {
  for control in controls {
    tab.click(control)
    wait(1s)
  }
}

fn with_two_optional() -> Play {
  var play = ghost.play()
  play.save_scene(Scene { ..play.scenes[1], is_optional: true })
  play
}

fn with_ann_covering() -> BrowserTab {
  tab = ghost.without_cy(with_two_optional())
  ghost.reply(tab, "Ann", "Yes, all of it")
  tab
}

test "an optional scene is cut with no question, until it's put back" {
  tab = with_ann_covering()
  expect figures(tab) == ["4:00", "1", "0", "0"] and offered(tab) == ["2. Two 2 min Cut it tonight"]

  press(tab, ["Cut Two tonight"])
  if each(false, true) { tab.reload() }
  expect figures(tab) == ["2:00", "1", "0", "1"]
    and rows(tab, ".cast") == ["Ghost | Ann for Cy | 1"]
  expect cuts(tab) == ["2. Two Your cut 2 min Put it back"] and tab.count(css(".optional")) == 0
  expect said(tab) == ["Ann knows Ghost", "Cut 2. Two"] and tab.count(css(".scene.cut")) == 1

  press(tab, [each("Put Two back", "Take back: Cut 2. Two")])
  expect figures(tab) == ["4:00", "1", "0", "0"] and said(tab) == ["Ann knows Ghost"]
}

test "the cut is in no saved copy, and has gone by the next night" {
  tab = with_ann_covering()
  press(tab, ["The play", "Save a copy", "Tonight", "Cut Two tonight", "The play", "Save a copy"])
  expect tab.downloads().size == 2 and tab.downloads()[0].text() == tab.downloads()[1].text()

  press(tab, ["Tonight", each("Start a new night", "Cy is back"), "Cy is out"])
  expect figures(tab) == ["4:00", "1", "0", "0"] and said(tab) == ["Ann knows Ghost"]
  expect rows(tab, ".cast") == ["Ghost | Ann for Cy | 1, 2"]
}

test "forgetting it all forgets the cut too" {
  tab = with_ann_covering()
  press(tab, ["Cut Two tonight", "Forget it all"])
  ghost.reply(tab, "Ann", "Yes, all of it")
  expect figures(tab) == ["4:00", "1", "0", "0"] and said(tab) == ["Ann knows Ghost"]
}

test "a reader has less to read, on the card and in the message, until it's undone" {
  tab = ghost.without_cy(with_two_optional())
  for name in ["Ann", "Bob"] { ghost.reply(tab, name, "No") }
  ghost.reply_on_reading(tab, "Ann", "No")
  ghost.reply_on_reading(tab, "Bob", "Yes")
  expect rows(tab, ".cast") == ["Ghost | Bob for Cy | 1, 2 Reads 1, 2 from the book"]

  press(tab, ["Cut Two tonight", "Copy for the company"])
  expect rows(tab, ".cast") == ["Ghost | Bob for Cy | 1 Reads 1 from the book"]
  expect tab.texts(css(".cue-card li")) == ["0:00 – 2:00 Ghost 1. One With the book"]
  expect tab.copied() == """
    Haunting, without Cy
    Running time 2:00

    Covers:
    - Bob reads Ghost from the book in scene 1

    Cuts:
    - 2. Two

    Tight changes: none

    Handovers: none
    """

  tab.click("Undo")
  expect rows(tab, ".cast") == ["Ghost | Bob for Cy | 1, 2 Reads 1, 2 from the book"]
}

test "a cut replaces a keep, and once it's put back the page may cut the scene itself" {
  tab = ghost.without_cy(with_two_optional())
  ghost.reply(tab, "Ann", "1. One")
  ghost.reply(tab, "Bob", "No")
  press(tab, ["Try to keep Two"])
  ghost.reply_on_reading(tab, "Ann", "Yes")
  expect figures(tab)[0] == "4:00" and said(tab).has("Keep 2. Two")

  press(tab, ["Cut Two tonight"])
  expect figures(tab)[0] == "2:00" and rows(tab, ".cast") == ["Ghost | Ann for Cy | 1"]
  expect said(tab).has("Cut 2. Two") and not said(tab).has("Keep 2. Two")

  press(tab, ["Put Two back"])
  expect figures(tab)[0] == "2:00" and cuts(tab) == ["2. Two 2 min Try to keep it"]
}

fn without_tom() -> BrowserTab {
  tab = without("Tom")
  say_yes(tab, 3)
  tab
}

test "in the sample, the Billabong takes the Ghost with it, and brings the Trial forward" {
  tab = without_tom()
  press(tab, ["Cut The Billabong tonight"])
  expect figures(tab) == ["1:15:00", "3", "4", "1"]
  expect rows(tab, ".cast").has("Swagman | Wen for Tom | 3")
  expect not rows(tab, ".cast").any(row => row.starts_with("Ghost"))
  expect tab.texts(css(".cue-card li")).has("1:07:30 – 1:08:30 Telegraph Boy 9. The Trial")
}

test "one of two cuts is taken back by itself" {
  tab = without_tom()
  press(tab, ["Cut The Billabong tonight", "Cut Dot's Proposal tonight"])
  expect figures(tab)[0] == "1:11:00" and rows(tab, ".cast").has("Shearer | Priya for Wen | 3, 5")

  press(tab, ["Take back: Cut 8. The Billabong"])
  expect figures(tab)[0] == "1:16:00"
    and cuts(tab) == ["6. Dot's Proposal Your cut 4 min Put it back"]
}
