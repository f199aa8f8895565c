import test_tabs { css }
import ../test_support/ghost
import ../test_support/steps { answers, headline, say_yes, without }

with test_tabs

test "taking an answer back asks it again, and leaves the others" {
  tab = without("Marg")
  say_yes(tab, 4)
  expect answers(tab) == [
    "Lachie knows Nell Quill",
    "Priya knows Squatter Crane",
    "Priya knows Fiddler",
    "Squatter Crane may be split",
  ]

  tab.click("Take back: Squatter Crane may be split")
  expect headline(tab) == "May Squatter Crane be split between actors?"
  expect tab.count(css(".answers li")) == 3
  tab.click("Forget it all")
  expect headline(tab) == "Does Lachie know the part of Nell Quill?"
    and tab.count(css(".answers")) == 0
}

test "another night remembers who knows what, but asks again about a split" {
  tab = without("Marg")
  say_yes(tab, 4)
  tab.click(each("Start a new night", "Marg is back"))
  expect headline(tab) == "Who can't go on tonight?"
  tab.click("Marg is out")
  expect headline(tab) == "May Squatter Crane be split between actors?"
  say_yes(tab, 1)
  expect headline(tab) == "The show goes on."
}

test "knowing some scenes is recorded as just that" {
  tab = without("Tom")
  tab.click("Only some scenes")
  for scene in ["7. The Lock-Up", "2. The Railway Hotel"] { tab.click(css("label", text: scene)) }
  tab.click("Just those")
  expect answers(tab) == ["Wen knows Sergeant Doyle only in scenes 2 and 7"]
}

test "each way to answer about a cover records what it says, and nothing else" {
  (control, said) = each(
    ("Yes, all of it", "Wen knows Sergeant Doyle"),
    ("y", "Wen knows Sergeant Doyle"),
    ("No", "Wen doesn't know Sergeant Doyle"),
    ("n", "Wen doesn't know Sergeant Doyle"),
  )

  tab = without("Tom")
  if control.size == 1 { tab.press(control) } else { tab.click(control) }
  tab.reload()
  expect answers(tab) == [said]
}

test "each way to answer about a split records what it says, and nothing else" {
  (control, said) = each(
    ("Yes, split it", "Squatter Crane may be split"),
    ("y", "Squatter Crane may be split"),
    ("No, one actor only", "Squatter Crane keeps one actor"),
    ("n", "Squatter Crane keeps one actor"),
  )

  tab = without("Marg")
  say_yes(tab, 1)
  if control.size == 1 { tab.press(control) } else { tab.click(control) }
  tab.reload()
  expect answers(tab) == ["Lachie knows Nell Quill", said]
}

test "a scene that's ticked and then unticked isn't recorded as known" {
  tab = without("Tom")
  tab.click("Only some scenes")
  for scene in ["7. The Lock-Up", "2. The Railway Hotel", "7. The Lock-Up"] {
    tab.click(css("label", text: scene))
  }

  tab.click("Just those")
  expect answers(tab) == ["Wen knows Sergeant Doyle only in scene 2"]
}

test "settling records no answer to the questions that were left" {
  tab = without("Tom")
  say_yes(tab, 1)
  tab.click("Settle for that")
  expect headline(tab) == "The show goes on."
  expect answers(tab) == ["Wen knows Sergeant Doyle"]
}

test "an answer says so once its role has left all the scenes that it was about" {
  tab = ghost.without_cy(ghost.play())
  ghost.reply(tab, "Ann", "Yes, all of it")
  tab.click("The play")
  for title in ["One", "Two"] {
    for control in ["Edit {title}", "Remove entrance 1", "Save"] { tab.click(control) }
  }

  tab.click("Tonight")
  expect answers(tab) == ["Ann has been asked only about scenes that Ghost is no longer in"]
}
