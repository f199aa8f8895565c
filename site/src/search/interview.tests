import random
import ../rules/casting { Part }
import ../rules/sample
import ../rules/sketch { actor, add_scene, role, scene }
import ../test_support/plain_search
import ../test_support/worlds {
  cutting_world, reading_world, serial_world, small_world, some_knowledge,
}

// What the stage manager would say to every question.
fn whole_truth(play: Play, seed: u32) -> Night {
  var rng = random.new(seed), truth = Night {}
  for id, _ in play.roles {
    truth.splits[id] = rng.below(2) == 0
    for who, _ in play.actors {
      truth.knows[Cover { actor: who, role: id }] = some_knowledge(play, edit rng)
      truth.reads[Cover { actor: who, role: id }] = rng.below(3) == 0
    }
  }

  truth
}

fn interview(play: Play, edit night: Night, truth: Night) -> Progress {
  loop {
    progress = next_step(play, night)
    :asking(asking) = progress.step else return progress
    match asking.question {
      :knows(cover) => night.knows[cover] = truth.knows[cover]
      :knows_scenes(..) => panic("an answer left a scene out")
      :may_read(cover) => night.reads[cover] = truth.reads[cover]
      :may_split(id) => night.splits[id] = truth.splits[id]
    }
  }
}

test "the interview finds a casting exactly when the whole truth allows one" (
  world: u32,
  seed: u32,
  is_serial: Bool,
) {
  (play, given) = if is_serial { serial_world(world) } else { small_world(world) }
  truth = Night { ..whole_truth(play, seed), out: given.out, kept: given.kept }
  var night = Night { out: given.out, kept: given.kept }
  match interview(play, edit night, truth).step {
    :ready(plan) => expect Plan.check(play, truth, plan.casting) is not none
    else => expect attempts.best_offer(play, truth, usual_steps).casting is none
  }
}

test "the interview ends with the fewest readings there can be, and asks about one only if it must" (
  world: u32,
  seed: u32,
) {
  (play, given) = reading_world(world)
  truth = Night { ..whole_truth(play, seed), out: given.out, kept: given.kept }
  var night = Night { out: given.out, kept: given.kept }
  found: Casting? = match interview(play, edit night, truth).step {
    :ready(plan) => plan.casting
    else => none
  }

  fewest = plain_search.lowest_price(play, truth, it => (count_readings(play, truth, it), 0, 0))
  expect found.map(it => count_readings(play, truth, it)) == fewest?.0
  expect night.reads.is_empty() or fewest?.0 != 0
}

test "after a cut, the interview finds a show without that scene if the whole truth allows one" (
  world: u32,
  seed: u32,
) {
  (play, given) = cutting_world(world)
  truth = Night { ..whole_truth(play, seed), out: given.out, kept: given.kept, cut: given.cut }
  var night = Night { out: given.out, kept: given.kept }
  _ = interview(play, edit night, truth)
  night.cut = given.cut
  match interview(play, edit night, truth).step {
    :ready(plan) => expect Plan.check(play, truth, plan.casting) is not none
    else => expect plain_search.lowest_price(play, truth, _ => (0, 0, 0)) is none
  }
}

fn count_readings(play: Play, night: Night, casting: Casting) -> Int {
  read = casting.cast.filter((part, who) => plain_search.would_read(play, night, who, part))
  Set.of(read.map((part, who) => (who, part.role))).size
}

test "whoever is out of the sample, the search never runs out of effort" {
  play = sample.play()
  var night = Night { out: Set.of([play.actors.key_at(each(0..7))]) }
  expect not interview(play, edit night, whole_truth(play, u32(each(0..5)))).was_cut_short
}

test "with nobody out, the sample goes on as usual and nothing is asked" {
  play = sample.play()
  expect next_step(play, Night {}).step is :ready(plan) and plan.casting == Casting.usual(play)
}

// Nobody can play the Nurse without giving up their own role, and the Doctor is the smaller one.
fn ward() -> Play {
  var play = sketch.company("Ward", [
    ("Ann", [("Nurse", 30)]),
    ("Bo", [("Doctor", 30)]),
    ("Cy", [("Porter", 30)]),
  ])

  add_scene(edit play, "Rounds", "5", ["Nurse", "Doctor 0:00-4:00"], is_optional: true)
  add_scene(edit play, "Corridor", "5", ["Porter"])
  play
}

fn knows(play: Play, name: Str, role_name: Str) -> Question {
  :knows(Cover { actor: actor(play, name), role: role(play, role_name) })
}

test "the missing actor's role is asked about before the ones that it displaces" {
  play = ward()
  var night = Night { out: Set.of([actor(play, "Ann")]) }
  :asking(first) = next_step(play, night).step else panic("nothing was asked")
  expect first.question == knows(play, "Bo", "Nurse")
    and first.later == [knows(play, "Cy", "Doctor")]
  expect first.draft.casting.cuts.is_empty()

  night.answer(play, first.question, true)
  night.answer(play, first.later[0], true)
  :ready(plan) = next_step(play, night).step else panic("it isn't over")
  doctor = Part { scene: scene(play, "Rounds"), role: role(play, "Doctor") }
  expect plan.casting.cast[doctor] == actor(play, "Cy")
}

test "settling takes what's confirmed, and is ignored if that isn't enough" {
  play = ward()
  var night = Night { out: Set.of([actor(play, "Ann")]), is_settled: true }
  expect next_step(play, night).step is :ready(plan)
    and plan.casting.cuts.keys() == [scene(play, "Rounds")]
  night.kept.add(scene(play, "Rounds"))
  expect next_step(play, night).step is :asking(asking) and asking.fallback is none
}

test "a search that was cut short doesn't pass for a dead end" {
  play = ward()
  progress = next_step(play, Night { out: Set.of([actor(play, "Ann")]) }, steps: 0)
  expect progress == Progress { step: :stuck(:gave_up), was_cut_short: true }
}

// Bo needs the Song to change in, so no cuts will do, but there are too many to find that out.
test "a search that has used up its effort on cuts still offers the book" {
  var play = sketch.company("Variety", [
    ("Ann", [("Singer", 0)]),
    ("Bo", [("King", 0), ("Ghost", 30)]),
    ("Cy", [("Clown", 0)]),
  ])

  add_scene(edit play, "Court", "2", ["King", "Clown"])
  add_scene(edit play, "Song", "1", ["Singer"], is_optional: true)
  add_scene(edit play, "Crypt", "2", ["Ghost", "Clown"])
  for at in 0..16 {
    add_scene(edit play, "Turn {at}", "2", ["Clown"], is_optional: true)
  }

  var night = Night { out: Set.of([actor(play, "Ann")]) }
  for id, _ in play.roles { night.rule_out_the_rest(play, id) }
  expect next_step(play, night, steps: 4000).step is :asking(asking)
    and asking.question is :may_read(_)
}
