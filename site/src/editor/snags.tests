import test_tabs { css }
import ../rules/sample
import ../test_support/steps { open_editor }

expect find(sample.play()).is_empty()

test "a usual casting that breaks the rules is pointed out on both screens" with test_tabs {
  tab = open_editor()
  for (role, actor) in [("Bank Clerk", "Priya"), ("Ghost", "Nobody"), ("Dot", "Tom")] {
    tab.click("Edit {role}")
    tab.type("Usually played by", actor)
    tab.click("Save")
  }

  expected: List<Text> = [
    "Tom has 30 s to change from Dot into Sergeant Doyle for scene 2, and needs 1 min.",
    "Priya is on as both Bank Clerk and Mrs Tuckett in scene 4.",
    "Tom is on as both Dot and Sergeant Doyle in scene 5.",
    "Tom has 0 s to change from Dot into Sergeant Doyle for scene 7, and needs 1 min.",
    "Nobody is cast as Ghost.",
  ]

  expect tab.texts(css(".snags li")) == expected
  tab.click("Tonight")
  expect tab.texts(css(".snags li")) == expected
}
