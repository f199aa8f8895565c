// Cutting a scene yourself, from the button to the call sheet.
import test_tabs { BrowserTab, css, open_tab }
import ../rules/play { Play, Scene }
import ../rules/sketch { add_scene }
import ../test_support/ghost
import ../test_support/steps {
  all_answers, click_each, cuts_with_buttons, figures, headline, rows, say_yes, without,
}

with test_tabs

// Each has a line's words, and then its button's.
fn offered(tab: BrowserTab) -> List<Text> { tab.texts(css(".optional li")) }

fn with_two_optional() -> Play {
  var play = ghost.play()
  play.save_scene(Scene { ..play.scenes[1], is_optional: true })
  play
}

fn with_ann_covering() -> BrowserTab {
  tab = ghost.without_cy(with_two_optional())
  ghost.reply(tab, "Ann", "Yes, all of it")
  tab
}

test "an optional scene is cut with no question, until it's put back" {
  tab = with_ann_covering()
  expect figures(tab) == ["4:00", "1", "0", "0"] and offered(tab) == ["2. Two 2 min Cut it tonight"]

  click_each(tab, ["Cut Two tonight"])
  if each(false, true) { tab.reload() }
  expect figures(tab) == ["2:00", "1", "0", "1"]
    and rows(tab, ".cast") == ["Ghost | Ann for Cy | 1"]
  expect cuts_with_buttons(tab) == ["2. Two Your cut 2 min Put it back"]
    and tab.count(css(".optional")) == 0
  expect all_answers(tab) == ["Ann knows Ghost", "Cut 2. Two"] and tab.count(css(".scene.cut")) == 1

  click_each(tab, [each("Put Two back", "Take back: Cut 2. Two")])
  expect figures(tab) == ["4:00", "1", "0", "0"] and all_answers(tab) == ["Ann knows Ghost"]
}

test "your own cut is in no saved copy, and has gone by the next night" {
  tab = with_ann_covering()
  click_each(tab, [
    "The play", "Save a copy", "Tonight", "Cut Two tonight", "The play", "Save a copy",
  ])
  expect tab.downloads().size == 2 and tab.downloads()[0].text() == tab.downloads()[1].text()

  click_each(tab, ["Tonight", each("Start a new night", "Cy is back"), "Cy is out"])
  expect figures(tab) == ["4:00", "1", "0", "0"] and all_answers(tab) == ["Ann knows Ghost"]
  expect rows(tab, ".cast") == ["Ghost | Ann for Cy | 1, 2"]
}

test "forgetting it all forgets your own cut too" {
  tab = with_ann_covering()
  click_each(tab, ["Cut Two tonight", "Forget it all"])
  ghost.reply(tab, "Ann", "Yes, all of it")
  expect figures(tab) == ["4:00", "1", "0", "0"] and all_answers(tab) == ["Ann knows Ghost"]
}

test "a cut leaves a reader less to read, on the card and in the message, until it's undone" {
  tab = ghost.without_cy(with_two_optional())
  for name in ["Ann", "Bob"] { ghost.reply(tab, name, "No") }
  ghost.reply_on_reading(tab, "Ann", "No")
  ghost.reply_on_reading(tab, "Bob", "Yes")
  expect rows(tab, ".cast") == ["Ghost | Bob for Cy | 1, 2 Reads 1, 2 from the book"]

  click_each(tab, ["Cut Two tonight", "Copy for the company"])
  expect rows(tab, ".cast") == ["Ghost | Bob for Cy | 1 Reads 1 from the book"]
  expect tab.texts(css(".cue-card li")) == ["0:00 – 2:00 Ghost 1. One With the book"]
  expect tab.copied() == """
    Haunting, without Cy
    Running time 2:00

    Covers:
    - Bob reads Ghost from the book in scene 1

    Cuts:
    - 2. Two

    Tight changes: none

    Handovers: none
    """

  tab.click("Undo")
  expect rows(tab, ".cast") == ["Ghost | Bob for Cy | 1, 2 Reads 1, 2 from the book"]
}

test "a cut replaces a keep, and once it's put back the page may cut the scene itself" {
  tab = ghost.without_cy(with_two_optional())
  ghost.reply(tab, "Ann", "1. One")
  ghost.reply(tab, "Bob", "No")
  click_each(tab, ["Try to keep Two"])
  ghost.reply_on_reading(tab, "Ann", "Yes")
  expect figures(tab)[0] == "4:00" and all_answers(tab).has("Keep 2. Two")

  click_each(tab, ["Cut Two tonight"])
  expect figures(tab)[0] == "2:00" and rows(tab, ".cast") == ["Ghost | Ann for Cy | 1"]
  expect all_answers(tab).has("Cut 2. Two") and not all_answers(tab).has("Keep 2. Two")

  click_each(tab, ["Put Two back"])
  expect figures(tab)[0] == "2:00" and cuts_with_buttons(tab) == ["2. Two 2 min Try to keep it"]
}

fn without_tom() -> BrowserTab {
  tab = without("Tom")
  say_yes(tab, 3)
  tab
}

test "in the sample, the Billabong takes the Ghost with it, and brings the Trial forward" {
  tab = without_tom()
  click_each(tab, ["Cut The Billabong tonight"])
  expect figures(tab) == ["1:15:00", "3", "4", "1"]
  expect rows(tab, ".cast").has("Swagman | Wen for Tom | 3")
  expect not rows(tab, ".cast").any(row => row.starts_with("Ghost"))
  expect tab.texts(css(".cue-card li")).has("1:07:30 – 1:08:30 Telegraph Boy 9. The Trial")
}

test "one of two cuts is taken back by itself" {
  tab = without_tom()
  click_each(tab, ["Cut The Billabong tonight", "Cut Dot's Proposal tonight"])
  expect figures(tab)[0] == "1:11:00" and rows(tab, ".cast").has("Shearer | Priya for Wen | 3, 5")

  click_each(tab, ["Take back: Cut 8. The Billabong"])
  expect figures(tab)[0] == "1:16:00"
    and cuts_with_buttons(tab) == ["6. Dot's Proposal Your cut 4 min Put it back"]
}

test "the scenes that depend on a cut go too, as the list says beforehand" {
  tab = without_tom()
  expect tab.texts(css(".optional.screen-only li div")) == [
    "3. The Swagman's Yarn 4 min. It would take scene 8 with it.",
    "5. The Woolshed Dance 6 min. It would take scene 6 with it.",
    "6. Dot's Proposal 4 min",
    "8. The Billabong 5 min",
  ]

  click_each(tab, ["Cut The Swagman's Yarn tonight"])
  expect figures(tab)[0] == "1:11:00"
    and cuts_with_buttons(tab) == [
      "3. The Swagman's Yarn Your cut 4 min Put it back",
      "8. The Billabong 5 min. It depends on scene 3. Try to keep it",
    ]
}

test "a scene that a required one needs, however indirectly, can't be cut" {
  var play = with_two_optional()
  add_scene(edit play, "Three", "1", ["Ghost"], is_optional: true, needs: ["Two"])
  add_scene(edit play, "Four", "1", ["Ghost"], needs: ["Three"])
  tab = ghost.without_cy(play)
  ghost.reply(tab, "Ann", "Yes, all of it")
  expect tab.texts(css(".optional li div")) == [
    "2. Two 2 min. It's needed by scene 4, which must stay.",
    "3. Three 1 min. It's needed by scene 4, which must stay.",
  ]
  expect tab.is_disabled("Cut Two tonight") and tab.is_disabled("Cut Three tonight")
}

test "after settling, a cut doesn't bring back the question that was waved aside" {
  var play = ghost.play(interval: "15")
  play.save_scene(Scene { ..play.scenes[1], is_optional: true })
  tab = ghost.without_cy(play)
  ghost.reply(tab, "Ann", "No, but could read it")
  click_each(tab, ["Settle for that", "Cut Interval tonight"])
  expect figures(tab) == ["4:00", "1", "0", "1"]
  click_each(tab, ["Put Interval back"])
  expect figures(tab) == ["19:00", "1", "0", "0"]
  click_each(tab, ["Keep asking"])
  expect headline(tab) == "Does Bob know the part of Ghost?"
}

test "two tabs can each cut a scene" {
  (first, second) = (without_tom(), open_tab("/"))
  first.click("Cut The Billabong tonight")
  second.click("Cut Dot's Proposal tonight")
  for tab in [first, second] {
    expect figures(tab)[0] == "1:11:00" and cuts_with_buttons(tab).size == 2
  }
}

test "a double click cuts one scene" {
  tab = without_tom()
  tab.double_click("Cut Dot's Proposal tonight")
  expect cuts_with_buttons(tab) == ["6. Dot's Proposal Your cut 4 min Put it back"]
}
