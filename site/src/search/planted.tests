// Crowded plays that are built round a casting which works without the first actor. They're far too
// large to try every casting of, and the search often runs out of effort on them.
import random
import ../rules/casting { Casting, Part }
import ../rules/night { Cover, Night }
import ../rules/plan { Plan }
import ../rules/play { ActorId, Entrance, Play, Role, RoleId, Scene, SceneId }
import ./interview { next_step }

// Each actor has three roles, and any change fits between two scenes.
fn company(actors: Int, edit rng: random.Rng) -> Play {
  var play = Play("Crowded")
  for at in 0..actors {
    usual_actor = play.add_actor("Actor {at}")
    for role in 0..3 {
      play.add_role(Role { name: "Role {at}/{role}", usual_actor, change: 20 + rng.below(70) })
    }
  }

  play
}

// Fills a scene with roles that have different actors both usually and in `recast`, and records who
// plays them tonight.
fn add_scene(
  edit play: Play,
  edit planted: Casting,
  recast: Map<RoleId, ActorId>,
  edit rng: random.Rng,
) {
  var roles = play.roles.keys(), chosen = List<RoleId>()
  rng.shuffle(edit roles)
  for role in roles {
    is_taken = chosen.any(other => {
      recast[other] == recast[role] or play.roles[other].usual_actor == play.roles[role].usual_actor
    })

    if not is_taken { chosen.push(role) }
  }

  chosen.truncate(2 + rng.below(play.actors.size))
  entrances =
    chosen.map(role => Entrance { role, on: 45 + rng.below(60), off: 195 + rng.below(60) })

  // allow(slow-guard): This is a test.
  scene = play.add_scene(Scene {
    id: SceneId(0),
    title: "Scene",
    length: 300,
    is_optional: rng.below(4) == 0,
    entrances,
  })

  for role in chosen { planted.cast[Part { scene, role }] = recast[role] }
}

fn anyone_but_the_first(play: Play, edit rng: random.Rng) -> Map<RoleId, ActorId> {
  Map.of(play.roles.keys(), role => (role, play.actors.key_at(1 + rng.below(play.actors.size - 1))))
}

// The answers that the planted casting needs a yes to.
fn yeses(play: Play, planted: Casting) -> Night {
  var night = Night { out: Set.of([play.actors.key_at(0)]) }
  for part, actor in planted.cast {
    night.answer(play, :knows(Cover { actor, role: part.role }), true)
    if planted.shares(play, part.role).size > 1 { night.answer(play, :may_split(part.role), true) }
  }

  expect Plan.check(play, night, planted) is not none
  night
}

test "if every scene can be cast by itself, the interview has something to ask" (seed: u32) {
  set_time_limit(120s)
  var rng = random.new(seed), planted = Casting {}
  var play = company(5 + rng.below(6), edit rng)
  for _ in 0..15 + rng.below(16) {
    add_scene(edit play, edit planted, anyone_but_the_first(play, edit rng), edit rng)
  }

  expect next_step(play, Night { out: yeses(play, planted).out }).step is not :stuck(_)
}

test "the interview ends in a call sheet, though half the answers that aren't needed are no" {
  set_time_limit(120s)
  var rng = random.new(u32(each(0..10))), planted = Casting {}
  var play = company(7, edit rng)
  recast = anyone_but_the_first(play, edit rng)
  for _ in 0..20 { add_scene(edit play, edit planted, recast, edit rng) }

  needed = yeses(play, planted)
  var night = Night { out: needed.out }
  while next_step(play, night).step is :asking(asking) {
    night.answer(play, asking.question, needed.has_answered(asking.question) or rng.below(2) == 0)
  }

  expect next_step(play, night).step is :ready(plan) and plan.night.reads.is_empty()
}

test "the interview ends in a call sheet if it needs readers, and nobody else knows anything" {
  set_time_limit(120s)
  var rng = random.new(u32(each(0..10))), planted = Casting {}
  var play = company(7, edit rng)
  recast = anyone_but_the_first(play, edit rng)
  for _ in 0..20 { add_scene(edit play, edit planted, recast, edit rng) }

  needed = yeses(play, planted)
  var night = Night { out: needed.out }
  for cover, said in needed.knows {
    if rng.below(4) > 0 { night.knows[cover] = said }
  }

  for role, _ in play.roles { night.rule_out_the_rest(play, role) }
  while next_step(play, night).step is :asking(asking) {
    is_needed = asking.question is :may_read(cover) and needed.knows.has(cover)
    night.answer(play, asking.question, is_needed or rng.below(2) == 0)
  }

  expect next_step(play, night).step is :ready(_)
}
