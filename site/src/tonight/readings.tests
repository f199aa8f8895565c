// Going on with the book, from the question to the call sheet.
import json
import test_tabs { BrowserTab, css }
import ../rules/play { Play, Scene }
import ../test_support/ghost
import ../test_support/steps { all_answers, figures, headline, rows, say_yes, without }

with test_tabs

fn with_nobody_knowing() -> BrowserTab {
  tab = ghost.without_cy(ghost.play())
  for name in ["Ann", "Bob"] { ghost.reply(tab, name, "No") }
  tab
}

fn with_bob_reading() -> BrowserTab {
  tab = with_nobody_knowing()
  ghost.reply_on_reading(tab, "Ann", "No")
  ghost.reply_on_reading(tab, "Bob", "Yes")
  tab
}

test "if nobody knows the part, somebody who may read it goes on" {
  tab = with_bob_reading()
  if each(false, true) { tab.reload() }
  expect figures(tab) == ["4:00", "1", "0", "0"]
  expect all_answers(tab) == [
    "Ann doesn't know Ghost",
    "Bob doesn't know Ghost",
    "Ann may not read Ghost from the book",
    "Bob may read Ghost from the book",
  ]
}

test "the table, the announcement, the card and the message all say who reads from the book" {
  tab = with_bob_reading()
  if each(false, true) { tab.reload() }
  expect rows(tab, ".cast") == ["Ghost | Bob for Cy | 1, 2 Reads 1, 2 from the book"]
  expect tab.texts(css("blockquote")) == [
    "“At this performance, Ghost will be played by Bob. Bob will be reading Ghost from the book.”",
  ]
  expect tab.texts(css(".cue-card li"))
    == ["0:00 – 2:00 Ghost 1. One With the book", "2:00 – 4:00 Ghost 2. Two With the book"]

  tab.click("Copy for the company")
  expect tab.copied()?.contains("Covers:\n- Bob reads Ghost from the book in scenes 1 and 2\n\n")
    == true
}

test "each way to answer about reading records what it says, and nothing else" {
  (control, added) = each<(Str, List<Text>)>(
    ("Yes", ["Ann may read"]),
    ("y", ["Ann may read"]),
    ("No", ["Ann may not read"]),
    ("n", ["Ann may not read"]),
    ("No, nor anyone else", ["Ann may not read", "Bob may not read"]),
  )

  tab = with_nobody_knowing()
  if control.size == 1 { tab.press(control) } else { tab.click(control) }
  tab.reload()
  expect all_answers(tab)
    == ["Ann doesn't know Ghost", "Bob doesn't know Ghost"]
      + added.map(it => "{it} Ghost from the book")
}

test "a double click doesn't refuse two readers" {
  tab = with_nobody_knowing()
  tab.double_click("No")
  expect headline(tab) == "Could Bob read Ghost from the book tonight?"
}

test "another night has forgotten who may read, and nobody has come to know the part" {
  tab = with_bob_reading()
  for control in [each("Start a new night", "Cy is back"), "Cy is out"] { tab.click(control) }
  expect all_answers(tab) == ["Ann doesn't know Ghost", "Bob doesn't know Ghost"]
  expect headline(tab) == "Could Ann read Ghost from the book tonight?"
}

test "taking back an approval asks about reading again, and not about knowing" {
  tab = with_bob_reading()
  tab.click("Take back: Bob may read Ghost from the book")
  expect headline(tab) == "Could Bob read Ghost from the book tonight?"
    and all_answers(tab).size == 3
}

fn with_ann_offering() -> BrowserTab {
  tab = ghost.without_cy(ghost.play())
  ghost.reply(tab, "Ann", "No, but could read it")
  tab
}

test "an early offer to read is a no and an approval, which can be settled for" {
  tab = with_ann_offering()
  expect all_answers(tab) == ["Ann doesn't know Ghost", "Ann may read Ghost from the book"]
  expect headline(tab) == "Does Bob know the part of Ghost?"
  expect tab.texts(css(".pencil footer p")) == [
    "You could already go on, with 1 cover and no cuts.",
    "Ann would read Ghost from the book in scenes 1 and 2.",
  ]

  tab.click(each("Settle for that", "No"))
  expect rows(tab, ".cast") == ["Ghost | Ann for Cy | 1, 2 Reads 1, 2 from the book"]
}

test "an offer to read isn't taken up if somebody knows the part" {
  tab = with_ann_offering()
  ghost.reply(tab, "Bob", "Yes, all of it")
  expect rows(tab, ".cast") == ["Ghost | Bob for Cy | 1, 2"] and tab.count(css(".reading")) == 0
}

test "settling doesn't take up an offer to read, if a cut would do" {
  tab = without("Tom")
  say_yes(tab, 1)
  expect headline(tab) == "Does Wen know the part of Swagman?"
  tab.click("No, but could read it")
  expect tab.texts(css(".pencil footer p"))
    == ["You could already go on, with 1 cover and scenes 3, 5, 6 and 8 cut."]
}

test "whoever has less to read is asked first, and about just those scenes" {
  (ann, bob, first) = each(("1. One", "No", "Ann"), ("No", "1. One", "Bob"))
  tab = ghost.without_cy(ghost.play())
  ghost.reply(tab, "Ann", ann)
  ghost.reply(tab, "Bob", bob)
  expect tab.texts(css(".reasons li")) == [
    "Cy is out. That leaves scene 2, “Two”, to read, with 2 min on stage.",
    "{first} is offstage at all the right moments.",
    "These scenes may change. A yes is for tonight, in whichever scenes they end up reading.",
  ]

  ghost.reply_on_reading(tab, first, "Yes")
  expect figures(tab) == ["4:00", "1", "0", "0"] and tab.count(css(".handovers")) == 0
  expect rows(tab, ".cast") == ["Ghost | {first} for Cy | 1, 2 Reads 2 from the book"]
  expect tab.texts(css(".cue-card li"))
    == ["0:00 – 2:00 Ghost 1. One", "2:00 – 4:00 Ghost 2. Two With the book"]
}

test "the draft and the chart mark the scenes that are read, and no others" {
  tab = ghost.without_cy(ghost.play())
  ghost.reply(tab, "Ann", "1. One")
  expect tab.count(css(".reading, .readers")) == 0
  ghost.reply(tab, "Bob", "No")
  expect tab.texts(css(".pencil li")) == ["Ann plays Ghost, and reads from the book in scene 2"]
  expect tab.count(css(".pencil .reading svg")) == 1 and tab.count(css(".pencil .confirmed")) == 0
  expect tab.count(css(".bar.is-asked.reading")) == 1 and tab.count(css(".bar.is-cover")) == 1

  ghost.reply_on_reading(tab, "Ann", "Yes")
  expect tab.count(css(".bar.is-cover")) == 2 and tab.count(css(".bar svg")) == 1
  expect tab.attribute(css(".bar.reading"), "data-tip")
    == "Ghost in scene 2, 2:00 to 4:00, with the book"
  expect tab.texts(css(".legend .readers")) == ["With the book"]
}

test "a cut comes before a reading, unless the scene is to be kept" {
  var play = ghost.play()
  play.save_scene(Scene { ..play.scenes[1], is_optional: true })
  tab = ghost.without_cy(play)
  ghost.reply(tab, "Ann", "1. One")
  ghost.reply(tab, "Bob", "No")
  expect figures(tab) == ["2:00", "1", "0", "1"]

  tab.click("Try to keep Two")
  ghost.reply_on_reading(tab, "Ann", "Yes")
  expect figures(tab) == ["4:00", "1", "0", "0"]
}

// Two allows no books, Ann knows only Two, only Bob may read, and a split is approved.
fn sharing_with_a_reader(interval: Str) -> BrowserTab {
  var play = ghost.play(interval: interval)
  play.save_scene(Scene { ..play.scenes[2], bans_books: true })
  tab = ghost.without_cy(play)
  ghost.reply(tab, "Ann", "2. Two")
  ghost.reply(tab, "Bob", "No")
  ghost.reply_on_reading(tab, "Ann", "No")
  tab
}

test "a reader can share a role, with a split and a handover like anybody else's" {
  tab = sharing_with_a_reader("5:00")
  expect headline(tab) == "May Ghost be split between actors?"
  expect tab.texts(css(".pencil li"))
    == ["Bob reads Ghost from the book in scene 1", "Ann plays Ghost in scene 2"]
  say_yes(tab, 1)
  ghost.reply_on_reading(tab, "Bob", "Yes")
  expect figures(tab) == ["9:00", "2", "0", "0"]
  expect rows(tab, ".cast")
    == ["Ghost Split | Bob for Cy | 1 Reads 1 from the book", "Ghost Split | Ann for Cy | 2"]
  expect rows(tab, ".handovers") == ["Ghost Tight | Bob | Ann | 2:00 | 5:00 | 5:00"]
}

test "a reader can't share a role if the costume is a second short" {
  tab = sharing_with_a_reader("4:59")
  expect headline(tab) == "There's no way through yet."
  expect tab.texts(css(".why")) == [
    "All that's in the way is a costume handover. Ghost's costume needs 5 min to go from Bob in scene 1 to Ann in scene 2, and has 4 min 59 s. "
      + "Or else, all that's in the way is that scene 2, “Two”, can't be done with the book.",
  ]
}

fn tick_in_two(tab: BrowserTab, tick: Str) {
  for control in ["The play", "Edit Two", tick, "Save", "Tonight"] { tab.click(control) }
}

test "a tick against books outranks an approval, and is named if it's all that's in the way" {
  tab = with_bob_reading()
  tick_in_two(tab, "No books in this scene")
  expect headline(tab) == "There's no way through yet."
  expect tab.texts(css(".why")) == [
    "Nobody is left to play Ghost, who is needed in scene 2. All that's in the way is that scene 2, “Two”, can't be done with the book.",
  ]

  tick_in_two(tab, "Optional: it may be cut")
  expect figures(tab) == ["2:00", "1", "0", "1"]
  expect rows(tab, ".cast") == ["Ghost | Bob for Cy | 1 Reads 1 from the book"]

  for control in ["The play", "Save a copy"] { tab.click(control) }
  expect json.decode<Play>(tab.downloads()[0].text()).scenes.map(it => it.bans_books)
    == [false, true]
}

test "a tick against books isn't blamed if nobody may read anyway" {
  tab = with_nobody_knowing()
  ghost.reply_on_reading(tab, "Ann", "No, nor anyone else")
  tick_in_two(tab, "No books in this scene")
  expect tab.texts(css(".why")) == ["Nobody is left to play Ghost, who is needed in scene 1."]
}

test "in the sample, Wen reads the Sergeant and nothing is cut" {
  tab = without("Tom")
  while tab.count(css(".replies")) > 0 {
    question = headline(tab)
    is_yes = question == "Could Wen read Sergeant Doyle from the book tonight?"
      or (question.starts_with("Does") and not question.contains("Sergeant Doyle"))
    tab.press(if is_yes { "y" } else { "n" })
  }

  expect figures(tab)[0] == "1:20:00" and figures(tab)[3] == "0"
  expect rows(tab, ".cast").filter(row => row.contains("book"))
    == ["Sergeant Doyle | Wen for Tom | 2, 5, 7 Reads 2, 5, 7 from the book"]
}
