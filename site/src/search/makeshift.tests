import ../rules/plan { Plan }
import ../test_support/plain_search
import ../test_support/revues
import ../test_support/worlds { cutting_world, serial_world, shared_world, with_every_yes }
import ./attempts

// This is what it gets on the page.
const allowance = attempts.usual_steps / attempts.makeshift_share

fn price_of_cuts(play: Play, found: Casting) -> Int {
  play.scenes.filter(it => found.cuts.has(it.id)).sum(prices.cut)
}

test "with no covers to call on, the makeshift finds cuts as cheap as trying everything does" (
  seed: u32,
) {
  (play, given) = if seed % 2 == 0 { serial_world(seed) } else { cutting_world(seed) }
  night = Night { out: given.out, kept: given.kept, cut: given.cut }
  lowest = plain_search.lowest_price(play, night, it => (0, price_of_cuts(play, it), 0))
  expect casting(play, night, :confirmed_only, allowance).map(it => price_of_cuts(play, it))
    == lowest?.1
}

test "whatever the makeshift finds keeps the rules, with covers and shared costumes too" {
  set_time_limit(120s)
  var with_both = 0
  for seed in 0..1500 {
    (play, night) = if seed % 2 == 0 { shared_world(u32(seed)) } else { cutting_world(u32(seed)) }
    for outlook in Outlook.all {
      found = casting(play, night, outlook, allowance) else continue
      assumed = if outlook is :hopeful { with_every_yes(play, night) } else { night }
      expect Plan.check(play, assumed, found) is not none
      if not found.cuts.is_empty() and not found.covers(play).is_empty() { with_both += 1 }
    }
  }

  expect with_both >= 100
}

test "the makeshift finds a way through a revue" (seed: u32) {
  set_time_limit(120s)
  play = revues.revue(seed)
  expect casting(play, revues.without_ann(play), :confirmed_only, allowance) is not none
}
