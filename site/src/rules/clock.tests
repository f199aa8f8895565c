expect [0, 45, 725, 3725].map(stopwatch) == ["0:00", "0:45", "12:05", "1:02:05"]
expect [0, 45, 120, 90].map(in_words) == ["0 s", "45 s", "2 min", "1 min 30 s"]
expect read(" 7 ") == 420 and read("90:30") == 5430

test "whatever the stopwatch shows can be typed back" (seconds: Seconds) {
  expect read(stopwatch(seconds)) == seconds
}

test "a time that's unclear or too long is refused" {
  typed =
    each("", "1:5", "1:60", "-1", "1.5", ":30", "1:", "24:00:01", "1:2:3:4", "99999999999999999")
  expect read(typed) is none
}
