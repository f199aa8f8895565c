import json
import ../rules/sample
import ../rules/sketch { role }

test "every scene of the sample reads back as it was" {
  play = sample.play()
  for scene in play.scenes { expect Draft.of(scene).read(play) == scene }
}

test "blank times follow the scene's length, and a blank line is skipped" {
  play = sample.play()
  dot = role(play, "Dot")
  lines: List<Line> = [Line { key: 1 }, Line { key: 2, role: Int(dot) }]
  expect Draft { title: "Solo", length: "2:30", lines }.read(play).entrances
    == [Entrance { role: dot, on: 0, off: 150 }]
}

test "each mistake in a scene's form gets its own sentence" {
  play = sample.play()
  (title, length, on, off, message) = each(
    (" ", "5", "", "", "Give the scene a title."),
    ("Solo", "0", "", "", "Give its length in minutes and seconds, such as 7:30."),
    ("Solo", "5", "1.5", "", "Write the times for Dot in minutes and seconds, such as 2:30."),
    ("Solo", "5", "", "5:01", "Dot is timed past the end of the scene, at 5:00."),
    ("Solo", "5", "6", "", "Dot is timed past the end of the scene, at 5:00."),
    ("Solo", "5", "2", "2:00", "Dot has to come on before going off."),
  )

  draft = Draft { title, length, lines: [Line { key: 1, role: Int(role(play, "Dot")), on, off }] }
  expect (draft.read(play).title catch problem { problem.message }) == message
}

test "a time with no role isn't dropped silently" {
  expect Draft { title: "Solo", length: "5", lines: [Line { key: 1, on: "1" }] }.read(
    sample.play()
  ) fails Problem { .. }
}

test "a line with no role isn't given the one that a copy has numbered 0" {
  play = json.decode<Play>(
    `{"title":"","actors":[],"roles":[[0,{"name":"Ghost","change":0}]],"scenes":[],"next_id":1}`
  )

  draft = Draft { title: "Solo", length: "5", lines: [Line { key: 1, on: "1" }] }
  expect draft.read(play) fails Problem { message: "Choose a role for each entrance." }
}
