// Times as a stage manager writes them. The whole program counts in seconds.

// No scene or costume change lasts longer than a day.
pub type Seconds = Int where 0 <= it <= 86_400

// Writes a time as a stopwatch shows it, such as "0:45", "12:05" or "1:02:05".
pub fn stopwatch(seconds: Int) -> Text {
  (hours, minutes) = (seconds / 3600, seconds / 60 % 60)
  rest = (seconds % 60).zero_pad(2)
  if hours > 0 { "{hours}:{minutes.zero_pad(2)}:{rest}" } else { "{minutes}:{rest}" }
}

// Writes a length of time for a sentence, such as "45 s", "2 min" or "1 min 30 s".
pub fn in_words(seconds: Int) -> Text {
  match (seconds / 60, seconds % 60) {
    (0, rest) => "{rest} s"
    (minutes, 0) => "{minutes} min"
    (minutes, rest) => "{minutes} min {rest} s"
  }
}

// Reads what `stopwatch` writes. A number by itself is minutes.
pub fn read(typed: Str) -> Seconds? {
  total = match typed.trim().split(':').list() {
    [minutes] => (try count(minutes)) * 60
    [minutes, seconds] => (try count(minutes)) * 60 + (try sixtieths(seconds))
    [hours, minutes, seconds] => {
      (try count(hours)) * 3600 + (try sixtieths(minutes)) * 60 + (try sixtieths(seconds))
    }
    else => return none
  }

  Seconds.of(total)
}

fn count(digits: Str) -> Seconds? { Seconds.of(try digits.parse_digits(10)) }

// Both digits are needed, since "1:5" could have been meant as 1:05 or as 1:50.
fn sixtieths(digits: Str) -> Seconds? {
  number = try count(digits)
  if digits.size == 2 and number < 60 { number } else { none }
}
