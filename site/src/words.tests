import random
import ./rules/sample
import ./rules/sketch { scene }
import ./test_support/worlds { serial_world }

expect listed([]) == "" and listed(["A"]) == "A" and listed(["A", "B", "C"]) == "A, B and C"

test "the interval doesn't use up a scene number" {
  play = sample.play()
  (trial, hotel) = (scene(play, "The Trial"), scene(play, "The Railway Hotel"))
  expect scenes(play, [trial, hotel, trial]) == "scenes 2 and 9"
    and scenes(play, [hotel]) == "scene 2"
  expect heading(play, trial) == "9. The Trial"
    and heading(play, scene(play, "Interval")) == "Interval"
}

test "no scene can be added to a list of scenes without changing its words" (seed: u32) {
  (play, _) = serial_world(seed)
  var rng = random.new(seed)
  ids = play.scenes.map(it => it.id)
  some_of = ids.filter(_ => rng.below(2) == 0)
  for id in ids {
    expect some_of.has(id) == (scenes(play, some_of + [id]) == scenes(play, some_of))
  }
}
