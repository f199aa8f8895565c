// Random plays and nights that are small enough to try every casting of.
import random
import ../rules/night { Cover, Knowledge, Night }
import ../rules/play { Entrance, Play, Role, Scene, SceneId }

pub fn small_world(seed: u32) -> (Play, Night) {
  var rng = random.new(seed)
  play = small_play(edit rng)
  (play, some_night(play, edit rng))
}

// Times are in whole minutes, so that changes often fit exactly.
fn small_play(edit rng: random.Rng) -> Play {
  var play = Play("Small")
  actors = ["Ann", "Bo", "Cy", "Di"].map(name => play.add_actor(name))
  roles = List.filled_by(4, at => {
    usual_actor = actors[if rng.below(4) == 0 { rng.below(4) } else { at }]
    play.add_role(Role { name: "Role {at}", usual_actor, change: rng.below(3) * 60 })
  })

  for at in 0..3 {
    entrances = List.filled_by(1 + rng.below(3), _ => {
      on = rng.below(3)
      Entrance { role: roles[rng.below(4)], on: on * 60, off: (on + 1 + rng.below(3 - on)) * 60 }
    })

    is_optional = rng.below(3) > 0
    length = (3 + rng.below(3)) * 60
    play.add_scene(Scene { id: SceneId(0), title: "Scene {at}", length, is_optional, entrances })
  }

  // These come last, since a scene may depend on a later one.
  for scene in copy play.scenes {
    needs = List.filled_by(rng.below(3) / 2, _ => play.scenes[rng.below(3)].id)
    play.save_scene(Scene { ..scene, needs })
  }

  play
}

fn some_night(play: Play, edit rng: random.Rng) -> Night {
  var night = Night {}
  for _ in 0..1 + rng.below(2) { night.out.add(play.actors.key_at(rng.below(4))) }
  for role, _ in play.roles {
    if rng.below(2) == 0 { night.splits[role] = rng.below(2) == 0 }
    for actor, _ in play.actors {
      if rng.below(3) > 0 {
        night.knows[Cover { actor, role }] = some_knowledge(play, edit rng)
      }
    }
  }

  for scene in play.scenes {
    if rng.below(8) == 0 { night.kept.add(scene.id) }
  }

  night
}

pub fn some_knowledge(play: Play, edit rng: random.Rng) -> Knowledge {
  match rng.below(3) {
    0 => :whole_part
    1 => :nothing
    else => :only(play.scenes.filter(_ => rng.below(2) == 0).map(scene => scene.id))
  }
}

// Every way to choose one of `choices` things for each of `places`.
pub fn every_choice(places: Size, choices: Size) -> List<List<Size>> {
  var ways: List<List<Size>> = [[]]
  for _ in 0..places {
    ways = ways.flat_map(way => List.filled_by(choices, choice => way + [choice]))
  }

  ways
}
