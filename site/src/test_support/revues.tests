// Light shows with many optional scenes, and so too many sets of cuts to try. Ann is out of each.
import random
import ../rules/casting { Casting }
import ../rules/night { Night }
import ../rules/plan { Plan }
import ../rules/play { Entrance, Play, Role, Scene, SceneId }
import ../rules/sketch { actor, add_scene }

pub fn without_ann(play: Play) -> Night { Night { out: Set.of([actor(play, "Ann")]) } }

// Each scene has the one role that it's named for. Only the first `required` of them have to stay.
pub fn turns(roles: [Str], required: Int = 1) -> Play {
  var play = sketch.company("Turns", [
    ("Ann", [("Singer", 60)]),
    ("Bob", [("King", 60), ("Ghost", 60)]),
    ("Cy", [("Clown", 60)]),
    ("Di", []),
  ])

  for at, role in roles {
    length = match role {
      "Singer" => "2"
      "Ghost" => "5"
      else => "3"
    }

    add_scene(edit play, "{role} {at + 1}", length, [role], is_optional: at >= required)
  }

  play
}

// Without the Singer's scene, Bob has no time to change from the King into the Ghost.
pub fn singer(scenes: Size = 16) -> Play {
  turns(List.filled_by(scenes, at => ["King", "Singer", "Ghost", "Clown"][min(at, 3)]))
}

pub fn rounds() -> Play {
  turns(List.filled_by(20, at => ["King", "Singer", "Ghost", "Clown"][at % 4]))
}

// Up to sixty two-handed sketches for six actors, built round a set of cuts that's enough. Some
// shows have required scenes, some have dependencies, and some have changes that outlast a sketch.
pub fn revue(seed: u32) -> Play {
  var rng = random.new(seed), play = Play("Revue")
  actors = ["Ann", "Bob", "Cy", "Di", "Ed", "Flo"].map(name => play.add_actor(name))
  slowest = [60, 60, 400][rng.below(3)]
  for at in 0..12 {
    change = 30 + rng.below(slowest)
    play.add_role(Role { name: "Part {at + 1}", usual_actor: actors[at % 6], change })
  }

  for at in 0..20 + rng.below(41) {
    (length, first) = (120 + rng.below(4) * 60, rng.below(12))
    roles = [first, (first + 1 + rng.below(5) + 6 * rng.below(2)) % 12]
    entrances = roles.map(it => Entrance { role: play.roles.key_at(it), on: 0, off: length })
    play.add_scene(Scene { id: SceneId(0), title: "{at}", length, is_optional: true, entrances })
  }

  planted = plant_cuts(play, edit rng)
  (has_required, has_needs) = (rng.below(2) == 0, rng.below(2) == 0)
  for scene in copy play.scenes {
    (is_cut, other) = (planted.cuts.has(scene.id), play.scenes[rng.below(play.scenes.size)].id)
    is_needy = has_needs and rng.below(4) == 0 and (is_cut or not planted.cuts.has(other))
    play.save_scene(Scene {
      ..scene,
      is_optional: is_cut or not has_required or rng.below(3) > 0,
      needs: if is_needy { [other] } else { [] },
    })
  }

  expect Plan.check(play, without_ann(play), planted) is not none
  play
}

// Plays most of the scenes that those before them leave time for.
fn plant_cuts(play: Play, edit rng: random.Rng) -> Casting {
  var casting = Casting.usual(play), last_exits = Map<Int, (Int, Int)>(), clock = 0
  for scene in play.scenes {
    roles = scene.entrances.map(it => Int(it.role) - Int(play.roles.key_at(0)))
    is_possible = roles.all(role => {
      (was, off) = last_exits.get(role % 6) else (role, 0)
      role % 6 != 0 and (was == role or clock - off >= play.roles.value_at(role).change)
    })

    if is_possible and (clock == 0 or rng.below(5) > 0) {
      clock += scene.length
      for role in roles { last_exits[role % 6] = (role, clock) }
    } else {
      casting.cuts.add(scene.id)
    }
  }

  casting
}
