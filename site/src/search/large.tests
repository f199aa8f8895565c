// A play as large as any that goes on tour.
import random
import ../rules/night { Night }
import ../rules/play { Entrance, Play, Role, Scene, SceneId }
import ../rules/sketch
import ./interview { next_step }

// Sixteen actors share 40 roles over 30 scenes, of which 10 are optional. Nobody has two roles in a
// scene, and every entrance leaves time to change, so the usual casting works.
fn epic(seed: u32) -> Play {
  var rng = random.new(seed), play = Play("Epic")
  actors = List.filled_by(16, at => play.add_actor("Actor {at}"))
  for at in 0..40 {
    play.add_role(Role {
      name: "Role {at}",
      usual_actor: actors[at % 16],
      change: 20 + rng.below(70),
    })
  }

  for at in 0..30 {
    var on_stage = copy actors
    rng.shuffle(edit on_stage)
    entrances = on_stage[..2 + rng.below(9)].map(actor => {
      roles = play.roles_of(actor)
      Entrance {
        role: roles[rng.below(roles.size)],
        on: 45 + rng.below(60),
        off: 195 + rng.below(60),
      }
    })

    // allow(slow-guard): This is a test.
    play.add_scene(Scene {
      id: SceneId(0),
      title: "Scene {at}",
      length: 300,
      is_optional: at % 3 == 1,
      entrances,
    })
  }

  play
}

test "a large play is recast without running out of effort, when half the answers are no" {
  seed = each(0..4)
  play = epic(u32(seed))
  var rng = random.new(u32(seed)), night = Night { out: Set.of([play.actors.key_at(seed)]) }
  loop {
    progress = next_step(play, night)
    expect not progress.was_cut_short and progress.step is not :stuck(_)
    :asking(asking) = progress.step else break
    night.answer(play, asking.question, rng.below(10) < 5)
  }
}

test "a large play is recast within the limit when only the missing actor's roles have to be read" {
  seed = each(0..4)
  play = epic(u32(seed))
  missing = play.actors.key_at(seed)
  var rng = random.new(u32(seed)), night = Night { out: Set.of([missing]) }
  for role in play.roles_of(missing) { night.rule_out_the_rest(play, role) }
  loop {
    progress = next_step(play, night)
    expect not progress.was_cut_short and progress.step is not :stuck(_)
    :asking(asking) = progress.step else break
    night.answer(play, asking.question, rng.below(10) < 7)
  }

  expect night.reads.size > 0
  expect night.reads.all((cover, _) => play.roles[cover.role].usual_actor == missing)
}

test "a large play is recast within the limit as its optional scenes are cut, one after another" {
  set_time_limit(120s)
  seed = each(0..4)
  play = epic(u32(seed))
  var night = Night { out: Set.of([play.actors.key_at(seed)]) }
  loop {
    progress = next_step(play, night)
    expect not progress.was_cut_short
    match progress.step {
      :asking(asking) => night.answer(play, asking.question, true)
      :ready(plan) => {
        next = play.scenes.first_where(it => it.is_optional and not plan.casting.cuts.has(it.id))
        _ = night.cut.add(next?.id else break)
      }
      :stuck(_) => panic("a cut stopped the show")
    }
  }

  expect night.cut.size >= 8
}

test "with too little effort to finish, the search suggests something and says it was cut short" {
  play = epic(4)
  progress = next_step(play, Night { out: Set.of([play.actors.key_at(4)]) }, steps: 2000)
  expect progress.was_cut_short and progress.step is :asking(_)
}

// Six actors have three roles each. A different one of them sits out each scene, and could go on in
// it for the first.
fn ensemble() -> Play {
  var play = Play("Ensemble")
  for actor in 0..6 {
    usual_actor = play.add_actor("Actor {actor}")
    for role in 0..3 {
      play.add_role(Role { name: "Role {actor}/{role}", usual_actor, change: 0 })
    }
  }

  for at in 0..15 {
    on_stage = [0, 1, 2, 3, 4, 5].filter(actor => actor != 1 + at % 5)
    roles = on_stage.map(actor => "Role {actor}/{(at + at / 3 * actor) % 3}")
    sketch.add_scene(edit play, "Scene {at}", "5", roles.map(it => it[..]))
  }

  play
}

test "a heavily doubled play isn't given up on, when somebody is free in every scene" {
  play = ensemble()
  expect next_step(play, Night { out: Set.of([play.actors.key_at(0)]) }).step is :asking(_)
}
