import test_tabs { css }
import ../steps { headline, say_yes, without }

with test_tabs

test "taking an answer back asks it again, and leaves the others" {
  tab = without("Marg")
  say_yes(tab, 4)
  expect tab.texts(css(".answers li")) == [
    "Lachie knows Nell Quill",
    "Priya knows Squatter Crane",
    "Priya knows Fiddler",
    "Squatter Crane may be split",
  ]

  tab.click("Take back: Squatter Crane may be split")
  expect headline(tab) == "May Squatter Crane be split between actors?"
  expect tab.count(css(".answers li")) == 3
  tab.click("Forget it all")
  expect headline(tab) == "Does Lachie know the part of Nell Quill?"
    and tab.count(css(".answers")) == 0
}

test "another night remembers who knows what, but asks again about a split" {
  tab = without("Marg")
  say_yes(tab, 4)
  tab.click(each("Start a new night", "Marg is back"))
  expect headline(tab) == "Who can't go on tonight?"
  tab.click("Marg is out")
  expect headline(tab) == "May Squatter Crane be split between actors?"
  say_yes(tab, 1)
  expect headline(tab) == "The show goes on."
}

test "knowing some scenes is recorded as just that" {
  tab = without("Tom")
  tab.click("Only some scenes")
  for scene in ["7. The Lock-Up", "2. The Railway Hotel"] { tab.click(css("label", text: scene)) }
  tab.click("Just those")
  expect tab.texts(css(".answers li")) == ["Wen knows Sergeant Doyle only in scenes 2 and 7"]
}
