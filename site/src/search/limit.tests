// What holds wherever the search's limit falls. A low one stands in for a large play.
import random
import ../rules/casting { Part }
import ../rules/night { Night }
import ../rules/plan { Plan }
import ../rules/play { Play, Role }
import ../rules/readings
import ../rules/sketch
import ../test_support/revues
import ../test_support/worlds { cutting_world, every_choice, reading_world, serial_world }
import ./interview { Step, next_step }

fn some_world(seed: Int) -> (Play, Night) {
  (play, night) = match seed % 3 {
    0 => serial_world(u32(seed))
    1 => reading_world(u32(seed))
    else => cutting_world(u32(seed))
  }

  (play, Night { ..night, is_settled: seed % 7 == 0 })
}

const no_limit = 1_000_000_000
const low_limits = [10, 30, 100, 300, 1000]

test "with no warning, the question, the offer and the casting are what they'd be with no limit" {
  set_time_limit(120s)
  var warned = 0, offers = 0
  for seed in 0..400 {
    (play, night) = some_world(seed)
    unlimited = next_step(play, night, steps: no_limit)
    expect not unlimited.was_cut_short
    for steps in low_limits {
      progress = next_step(play, night, steps: steps)
      if progress.was_cut_short {
        warned += 1
      } else if progress.step is :stuck(_) {
        expect unlimited.step is :stuck(_)
      } else {
        expect progress.step == unlimited.step
        if progress.step is :asking(asking) and asking.fallback is not none { offers += 1 }
      }
    }
  }

  expect min(warned, offers) >= 20
}

// The casting that could go on at this step, with no more questions.
fn on_offer(step: Step) -> Plan? {
  match step {
    :asking(asking) => asking.fallback
    :ready(plan) => plan
    :stuck(_) => none
  }
}

// Tries each cut scene with everybody in each of its roles, and leaves the other scenes alone.
fn expect_no_needless_cut(plan: Plan) {
  (play, night) = (plan.play, plan.night)
  for scene in play.scenes.filter(it => plan.casting.cuts.has(it.id)) {
    roles = Set.of(scene.entrances.map(it => it.role)).keys()
    var casting = copy plan.casting
    casting.cuts.swap_remove(scene.id)
    for choice in every_choice(roles.size, play.actors.size) {
      for at, role in roles {
        casting.cast[Part { scene: scene.id, role }] = play.actors.key_at(choice[at])
      }

      expect Plan.check(play, night, casting) is none
        or readings.all(play, night, casting).size > readings.all(play, night, plan.casting).size
    }
  }
}

test "a casting that comes with the warning cuts no scene that could simply be put back" {
  set_time_limit(120s)
  var with_cuts = 0
  for seed in 0..2000 {
    (play, night) = some_world(seed)
    for steps in low_limits {
      progress = next_step(play, night, steps: steps)
      if not progress.was_cut_short { break }
      plan = on_offer(progress.step) else continue

      // The best offer may prefer a cut to several covers.
      best = next_step(play, Night { ..night, is_settled: true }, steps: no_limit)
      if plan.casting != on_offer(best.step)?.casting { expect_no_needless_cut(plan) }
      if plan.casting.cuts.size > night.cut.size { with_cuts += 1 }
    }
  }

  expect with_cuts >= 20
}

// This has the real limit, so it answers all the questions about a role at once.
test "a revue that cuts alone would save always has a way on offer, and never needs the book" {
  set_time_limit(120s)
  seed = u32(each(0..16))
  play = revues.revue(seed)
  var rng = random.new(seed), night = revues.without_ann(play)
  var roles = play.roles.keys()
  rng.shuffle(edit roles)
  for refused in [roles[..0], roles[..6], roles[6..]] {
    for role in refused { night.rule_out_the_rest(play, role) }
    step = next_step(play, night).step
    expect on_offer(step) is not none
    expect_no_needless_cut(on_offer(step) else return)
    :asking(asking) = step else break
    expect readings.all(play, asking.draft.night, asking.draft.casting).is_empty()
    night.answer(play, asking.question, rng.below(2) == 0)
  }
}

test "an offer of cuts doesn't stop the search from looking for covers instead" {
  play = revues.revue(0)
  :asking(asking) = next_step(play, revues.without_ann(play)).step else panic("nothing was asked")
  expect asking.fallback is not none and asking.draft.casting.cuts.is_empty()
}

test "past the limit, a cover for a required scene and some cuts are found before the book" {
  var play = revues.singer()
  usual_actor = sketch.actor(play, "Ann")
  host = play.add_role(Role { name: "Host", usual_actor, change: 60 })
  sketch.add_scene(edit play, "Farewell", "1", ["Host"])
  var night = revues.without_ann(play)
  for role in play.roles.keys().filter(it => it != host) { night.rule_out_the_rest(play, role) }

  :asking(asking) = next_step(play, night).step else panic("nothing was asked")
  expect asking.question.cover()?.role == host and asking.later.is_empty()
  night.answer(play, asking.question, true)
  expect next_step(play, night).step is :ready(plan)
    and plan.casting.cuts == Set.of(play.scenes[1..3].map(it => it.id))
}
