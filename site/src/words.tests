import ./rules/sample
import ./rules/sketch { scene }

expect listed([]) == "" and listed(["A"]) == "A" and listed(["A", "B", "C"]) == "A, B and C"

test "the interval doesn't use up a scene number" {
  play = sample.play()
  (trial, hotel) = (scene(play, "The Trial"), scene(play, "The Railway Hotel"))
  expect scenes(play, [trial, hotel, trial]) == "scenes 2 and 9"
    and scenes(play, [hotel]) == "scene 2"
  expect heading(play, trial) == "9. The Trial"
    and heading(play, scene(play, "Interval")) == "Interval"
}
