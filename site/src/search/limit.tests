// What holds wherever the search's limit falls. A low one stands in for a large play.
import ../rules/night { Night }
import ../rules/play { Play }
import ./interview { next_step }
import ./worlds { cutting_world, reading_world, serial_world }

fn some_world(seed: Int) -> (Play, Night) {
  (play, night) = match seed % 3 {
    0 => serial_world(u32(seed))
    1 => reading_world(u32(seed))
    else => cutting_world(u32(seed))
  }

  (play, Night { ..night, is_settled: seed % 7 == 0 })
}

const low_limits = [10, 30, 100, 300, 1000]

test "with no warning, the question, the offer and the casting are what they'd be with no limit" {
  set_time_limit(120s)
  var warned = 0, offers = 0
  for seed in 0..400 {
    (play, night) = some_world(seed)
    unlimited = next_step(play, night, steps: 1_000_000_000)
    expect not unlimited.was_cut_short
    for steps in low_limits {
      progress = next_step(play, night, steps: steps)
      if progress.was_cut_short {
        warned += 1
      } else if progress.step is :stuck(_) {
        expect unlimited.step is :stuck(_)
      } else {
        expect progress.step == unlimited.step
        if progress.step is :asking(asking) and asking.fallback is not none { offers += 1 }
      }
    }
  }

  expect min(warned, offers) >= 20
}
