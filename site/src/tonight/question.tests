import test_tabs { css }
import ../rules/night { Night }
import ../rules/play { Role }
import ../rules/sketch
import ../test_support/ghost
import ../test_support/steps { headline, open_stored, say_yes, without }

with test_tabs

test "a question says why it's asked, and what it's part of" {
  tab = without("Tom")
  expect headline(tab) == "Does Wen know the part of Sergeant Doyle?"
    and tab.is_focused(css("#now"))
  expect tab.texts(css(".reasons li")) == [
    "Tom is out. That leaves scenes 2, 5 and 7 to cover, with 9 min 30 s on stage.",
    "Wen is free for it by handing Shearer to Priya.",
    "The closest change is Sergeant Doyle into Swagman, which needs 45 s and has 1 min.",
  ]
  expect tab.texts(css(".pencil li"))
    == ["Wen plays Sergeant Doyle", "Wen plays Swagman", "Priya plays Shearer"]
  expect tab.is_visible("3 more yeses would do it")
}

test "a question about a role that has no usual actor says so" {
  var play = ghost.play()
  role = sketch.role(play, "Ghost")
  play.save_role(role, Role { ..play.roles[role], usual_actor: none })
  tab = ghost.without_cy(play)
  expect headline(tab) == "Does Ann know the part of Ghost?"
  expect tab.texts(css(".reasons li"))[0]
    == "Nobody is cast in it. That leaves scenes 1 and 2 to cover, with 4 min on stage."
}

test "the chart tells what's confirmed from what's asked and what's pencilled in" {
  tab = without("Tom")
  say_yes(tab, 1)
  expect tab.texts(css(".lane[data-actor] .name"))[..4] == ["Tom", "Priya", "Wen", "Marg"]
  expect tab.count(css("[data-actor=Tom] .is-missing")) == 5
  expect tab.texts(css("[data-actor=Wen] .is-cover")) == List.filled(3, "Sergeant Doyle")
  expect tab.texts(css("[data-actor=Wen] .is-asked")) == ["Swagman", "Swagman"]
  expect tab.texts(css("[data-actor=Priya] .is-pencilled")) == List.filled(3, "Shearer")
  expect tab.texts(css(".pencil .confirmed")) == ["Wen plays Sergeant Doyle"]
}

test "a role that's handed on is asked about in its turn" {
  tab = without("Tom")
  say_yes(tab, 2)
  expect headline(tab) == "Does Priya know the part of Shearer?"
  expect tab.texts(css(".reasons li"))[..2] == [
    "Wen is needed for Sergeant Doyle and Swagman. That leaves scenes 3, 5 and 6 to cover, with 10 min 30 s on stage.",
    "Priya is offstage at all the right moments.",
  ]
}

test "a no moves on to somebody else, and Undo brings the question back" {
  tab = without("Tom")
  tab.click("No")
  expect headline(tab) == "Does Lachie know the part of Sergeant Doyle?"
    and tab.count(css(".answers li")) == 1
  tab.click("Undo")
  expect headline(tab) == "Does Wen know the part of Sergeant Doyle?"
}

test "a double click answers one question, and not the next as well" {
  tab = without("Tom")
  tab.double_click("Yes, all of it")
  expect tab.count(css(".answers li")) == 1
}

test "a role isn't split without asking" {
  tab = without("Marg")
  say_yes(tab, 1)
  expect headline(tab) == "May Squatter Crane be split between actors?"
  expect tab.is_visible("The audience would see Lachie in scene 4, and Priya in scene 9.")
  expect tab.texts(css(".reasons li")).last()
    == "These names may change. A yes approves the split, whoever ends up sharing the role."
  tab.click("No, one actor only")
  expect not tab.has_text(css(".pencil"), "Squatter Crane in")
}

test "somebody who knows only some scenes is given no others" {
  tab = without("Tom")
  tab.click("Only some scenes")
  expect tab.is_disabled("Just those")
  tab.click(css("label", text: "7. The Lock-Up"))
  tab.click("Just those")
  expect tab.count(css(".answers li")) == 1 and tab.count(css("fieldset")) == 0
  expect tab.count(css("[data-actor=Wen] .bar", text: "Sergeant Doyle")) <= 1
}

test "ticks that were left behind don't count for the next question" {
  tab = without("Tom")
  tab.click("Only some scenes")
  tab.click(css("label", text: "7. The Lock-Up"))
  tab.click("Back")
  tab.click("No")
  tab.click("Only some scenes")
  expect tab.is_visible("Which scenes does Lachie know?") and tab.is_disabled("Just those")
}

test "a double click doesn't answer two questions about splitting" {
  tab = without("Marg")
  for key in "n n y n n n y n n y n".split(' ') { tab.press(key) }
  expect headline(tab) == "May Squatter Crane be split between actors?"
  tab.double_click("No, one actor only")
  expect headline(tab) == "May Captain Midnight be split between actors?"
}

test "two intervals of one name can both be pencilled in for cutting" {
  var play = sketch.company("Gaps", [("Ann", [("Spy", 0), ("Cook", 0)]), ("Bo", [("King", 0)])])
  sketch.add_scene(edit play, "Theft", "1", ["Spy", "King"], is_optional: true)
  for _ in 0..2 {
    sketch.add_scene(edit play, "Reset", "1", [], is_optional: true, needs: ["Theft"])
  }

  sketch.add_scene(edit play, "Kitchen", "1", ["Cook"])
  tab = open_stored(play, Night { out: Set.of([sketch.actor(play, "Ann")]) })
  expect tab.texts(css(".pencil .cut")) == ["Cut 1. Theft", "Cut Reset", "Cut Reset"]
}

test "the offer to settle owns up to cutting a scene that has nobody in it" {
  var play = sketch.company("Film", [("Ann", [("Spy", 0)]), ("Bo", [("King", 0)]), ("Cy", [])])
  sketch.add_scene(edit play, "Theft", "1", ["Spy", "King"], is_optional: true)
  sketch.add_scene(edit play, "Newsreel", "1", [], is_optional: true, needs: ["Theft"])
  sketch.add_scene(edit play, "Court", "1", ["King"])
  tab = open_stored(play, Night { out: Set.of([sketch.actor(play, "Ann")]) })
  expect tab.texts(css(".pencil footer p"))
    == ["You could already go on, with 0 covers and scene 1 and “Newsreel” cut."]

  tab.click("Settle for that")
  expect tab.texts(css(".chart .scene.cut")) == ["1", ""]
}
