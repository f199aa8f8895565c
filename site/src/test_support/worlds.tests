// Random plays and nights that are small enough to try every casting of.
import random
import ../rules/casting { appearances }
import ../rules/night { Cover, Knowledge, Night }
import ../rules/play { Entrance, Play, Role, RoleId, Scene, SceneId }

pub fn small_world(seed: u32) -> (Play, Night) {
  var rng = random.new(seed)
  play = small_play(edit rng)
  (play, some_night(play, edit rng))
}

// Times are in whole minutes, so that changes often fit exactly.
fn small_play(edit rng: random.Rng) -> Play {
  var play = Play("Small")
  actors = ["Ann", "Bo", "Cy", "Di"].map(name => play.add_actor(name))
  roles = List.filled_by(4, at => {
    usual_actor = actors[if rng.below(4) == 0 { rng.below(4) } else { at }]
    play.add_role(Role { name: "Role {at}", usual_actor, change: rng.below(3) * 60 })
  })

  for at in 0..3 {
    entrances = List.filled_by(1 + rng.below(3), _ => {
      on = rng.below(3)
      Entrance { role: roles[rng.below(4)], on: on * 60, off: (on + 1 + rng.below(3 - on)) * 60 }
    })

    is_optional = rng.below(3) > 0
    length = (3 + rng.below(3)) * 60
    play.add_scene(Scene { id: SceneId(0), title: "Scene {at}", length, is_optional, entrances })
  }

  // These come last, since a scene may depend on a later one.
  for scene in copy play.scenes {
    needs = List.filled_by(rng.below(3) / 2, _ => play.scenes[rng.below(3)].id)
    play.save_scene(Scene { ..scene, needs })
  }

  play
}

// Eight scenes, timed to the second, of which several hang on one another in a chain.
pub fn serial_world(seed: u32) -> (Play, Night) {
  var rng = random.new(seed), play = Play("Serial")
  actors = ["Ann", "Bo", "Cy", "Di"].map(name => play.add_actor(name))
  for at in 0..5 {
    play.add_role(Role { name: "Role {at}", usual_actor: actors[at % 4], change: 0 })
  }

  for at in 0..8 { play.add_scene(some_scene(play, "Scene {at}", edit rng)) }
  add_chain(edit play, edit rng)
  for role in play.roles.keys() { make_close(edit play, role, edit rng) }

  // A night with many noes is mostly a dead end, which says little about the search.
  var night = some_night(play, edit rng)
  if rng.below(4) > 0 { night.out = Set.of([night.out.key_at(0)]) }
  if rng.below(4) > 0 { night.kept.clear() }
  (play, night)
}

// Nobody knows all of the missing actor's two roles, so their costumes have to change hands.
pub fn shared_world(seed: u32) -> (Play, Night) {
  var rng = random.new(seed), play = Play("Shared")
  actors = ["Ann", "Bo", "Cy", "Di"].map(name => play.add_actor(name))
  for at in 0..3 {
    play.add_role(Role { name: "Role {at}", usual_actor: actors[at / 2], change: 0 })
  }

  for at in 0..6 {
    play.add_scene(Scene {
      ..some_scene(play, "Scene {at}", edit rng),
      is_optional: rng.below(4) == 0,
    })
  }

  var night = Night { out: Set.of([actors[0]]) }
  for role in play.roles.keys() {
    make_close(edit play, role, edit rng, from_same_role: true)
    surest = play.scenes.map(scene => (scene.id, actors[1 + rng.below(3)]))
    for actor in actors[1..] {
      known = surest.filter(it => it.1 == actor or rng.below(4) == 0).map(it => it.0)
      night.answer_scenes(play, Cover { actor, role }, play.scenes_with(role), known)
    }
  }

  (play, night)
}

// A play of any of those kinds, which few of the covers know. Some have been asked about reading,
// and some of its scenes allow no books.
pub fn reading_world(seed: u32) -> (Play, Night) {
  var (play, night) = match seed % 3 {
    0 => small_world(seed)
    1 => serial_world(seed)
    else => shared_world(seed)
  }

  var rng = random.new(seed)
  for scene in copy play.scenes {
    is_optional = scene.is_optional and rng.below(2) == 0
    play.save_scene(Scene { ..scene, is_optional, bans_books: rng.below(6) == 0 })
  }

  for role, _ in play.roles {
    for actor, _ in play.actors {
      cover = Cover { actor, role }
      if rng.below(2) == 0 { night.reads[cover] = rng.below(3) > 0 }
      if rng.below(2) == 0 { continue }
      all = play.scenes_with(role)
      night.answer_scenes(play, cover, all, all.filter(_ => rng.below(3) == 0))
    }
  }

  (play, night)
}

// A play of any of those kinds, in which the stage manager has cut a scene or two. Now and then
// it's one that has since been made required.
pub fn cutting_world(seed: u32) -> (Play, Night) {
  var (play, night) = match seed % 4 {
    0 => small_world(seed)
    1 => serial_world(seed)
    2 => shared_world(seed)
    else => reading_world(seed)
  }

  var rng = random.new(seed)
  choices = play.scenes.filter(scene => scene.is_optional or rng.below(12) == 0)
  for _ in 0..min(1 + rng.below(2), choices.size) {
    id = choices[rng.below(choices.size)].id
    night.kept.swap_remove(id)
    night.cut.add(id)
  }

  (play, night)
}

// It may be an interval, and a role may come on in it more than once.
fn some_scene(play: Play, title: Str, edit rng: random.Rng) -> Scene {
  length = 20 + rng.below(180)
  entrances = List.filled_by(rng.below(4), _ => {
    on = rng.below(length)
    role = play.roles.key_at(rng.below(play.roles.size))
    Entrance { role, on, off: on + 1 + rng.below(length - on) }
  })

  Scene { id: SceneId(0), title, length, is_optional: rng.below(8) > 0, entrances }
}

// The chain may run in any order, and one more need may branch off it or close it into a ring.
fn add_chain(edit play: Play, edit rng: random.Rng) {
  var order = List.filled_by(play.scenes.size, at => at)
  if rng.below(2) == 0 { rng.shuffle(edit order) }
  var links = List.filled_by(2 + rng.below(order.size - 2), at => (order[at + 1], order[at]))
  if rng.below(2) == 0 { links.push((rng.below(order.size), rng.below(order.size))) }
  for (from, to) in links {
    scene = play.scenes[from]
    play.save_scene(Scene { ..scene, needs: scene.needs + [play.scenes[to].id] })
  }
}

// Sets a role's change time so that one of the gaps before it, with or without a cut, is a second
// too short, or just long enough, or on either side of being tight.
fn make_close(edit play: Play, role: RoleId, edit rng: random.Rng, from_same_role: Bool = false) {
  cuts = Set.of(play.scenes.filter(_ => rng.below(8) == 0).map(scene => scene.id))
  all = appearances(play, cuts)
  exits = all.filter(from => (from.part.role == role) == from_same_role)
  gaps = all
    .filter(to => to.part.role == role)
    .flat_map(to => exits.map(from => to.on - from.off))
    .filter(gap => gap >= 0)
    .sorted()
  gap = gaps.get(rng.below(3)) else return
  spare = [-1, -1, 0, 0, 59, 60][rng.below(6)]
  play.save_role(role, Role { ..play.roles[role], change: max(gap - spare, 0) })
}

fn some_night(play: Play, edit rng: random.Rng) -> Night {
  var night = Night {}
  for _ in 0..1 + rng.below(2) { night.out.add(play.actors.key_at(rng.below(4))) }
  for role, _ in play.roles {
    if rng.below(2) == 0 { night.splits[role] = rng.below(2) == 0 }
    for actor, _ in play.actors {
      if rng.below(3) > 0 {
        night.knows[Cover { actor, role }] = some_knowledge(play, edit rng)
      }
    }
  }

  for scene in play.scenes {
    if rng.below(8) == 0 { night.kept.add(scene.id) }
  }

  // Some of the answers were given before their role had all its scenes.
  for _, edit knowledge in night.knows {
    if edit knowledge is :by_scene(said) and rng.below(3) == 0 {
      said.retain((_, _) => rng.below(3) > 0)
    }
  }

  night
}

pub fn some_knowledge(play: Play, edit rng: random.Rng) -> Knowledge {
  match rng.below(3) {
    0 => :by_scene(Map.of(play.scenes, scene => (scene.id, true)))
    1 => :nothing
    else => :by_scene(Map.of(play.scenes, scene => (scene.id, rng.below(2) == 0)))
  }
}

pub fn with_every_yes(play: Play, night: Night) -> Night {
  var hoped = copy night
  for role, _ in play.roles {
    _ = hoped.splits.get_or_insert(role, true)
    for actor, _ in play.actors {
      _ = hoped.reads.get_or_insert(Cover { actor, role }, true)
      if edit hoped.knows.get_or_insert(Cover { actor, role }, :by_scene(Map()))
          is :by_scene(said) {
        for scene in play.scenes { _ = said.get_or_insert(scene.id, true) }
      }
    }
  }

  hoped
}

// Every way to choose one of `choices` things for each of `places`.
pub fn every_choice(places: Size, choices: Size) -> List<List<Size>> {
  var ways: List<List<Size>> = [[]]
  for _ in 0..places {
    ways = ways.flat_map(way => List.filled_by(choices, choice => way + [choice]))
  }

  ways
}
