// A play with one role, which is Cy's and takes five minutes to change into, and a night without
// Cy.
import test_tabs { BrowserTab, css }
import ../rules/night { Night }
import ../rules/play { Play }
import ../rules/sketch { actor, add_scene }
import ./steps { click_each, headline, open_stored, pause }

pub fn play(interval: Str? = none, is_optional: Bool = false) -> Play {
  var play = sketch.company("Haunting", [("Ann", []), ("Bob", []), ("Cy", [("Ghost", 300)])])
  add_scene(edit play, "One", "2", ["Ghost"], is_optional: is_optional)
  if interval is some(length) { add_scene(edit play, "Interval", length, []) }
  add_scene(edit play, "Two", "2", ["Ghost"], is_optional: is_optional)
  play
}

pub fn without_cy(play: Play) -> BrowserTab {
  open_stored(play, Night { out: Set.of([actor(play, "Cy")]) })
}

// Answers the question about this actor and the whole part, by a button or by ticking one scene.
pub fn reply(tab: BrowserTab, name: Str, answer: Str) {
  expect headline(tab) == "Does {name} know the part of Ghost?"
  if answer[0].is_digit() { tick(tab, answer) } else { tab.click(answer) }
  pause()
}

pub fn tick(tab: BrowserTab, scene: Str) {
  tab.click("Only some scenes")
  tab.click(css("label", text: scene))
  tab.click("Just those")
}

// Answers the question about this actor's reading the part.
pub fn reply_on_reading(tab: BrowserTab, name: Str, answer: Str) {
  expect headline(tab) == "Could {name} read Ghost from the book tonight?"
  click_each(tab, [answer])
}
