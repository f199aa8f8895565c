// The play as it's usually performed: its company, its roles and its scenes.
import json { Json }
import ./clock { Seconds }

part play_v1

pub type ActorId = distinct Int
pub type RoleId = distinct Int
pub type SceneId = distinct Int

// `change` is how long it takes to get into this role's costume from any other.
pub data Role { name: Text, usual_actor: ActorId?, change: Seconds }

// A role's stay on stage, timed from the top of its scene.
pub data Entrance { role: RoleId, on: Seconds, off: Seconds } where on < off

// `needs` has the scenes without which this one makes no sense. One that `bans_books`, such as a
// fight or a dance, can't be played with a script in hand.
pub data Scene {
  key id: SceneId,
  title: Text,
  length: Seconds,
  is_optional: Bool = false,
  bans_books: Bool = false,
  needs: List<SceneId> = [],
  entrances: List<Entrance> = [],
} where length > 0 and entrances.all(entrance => entrance.off <= length)

// An interval is just a scene with nobody in it.
pub fn Scene.is_interval(self) -> Bool { @entrances.is_empty() }

pub fn Scene.has(self, role: RoleId) -> Bool { @entrances.any(entrance => entrance.role == role) }

// An id isn't used again while there are numbers left, so that nothing which was said about one
// thing comes to be about another.
pub type Play {
  pub readonly title: Text,
  pub readonly actors: Map<ActorId, Text>,
  pub readonly roles: Map<RoleId, Role>,
  pub readonly scenes: List<Scene>,
  next_id: Int,
}
  // Every entrance belongs to a role of the play.
  claim every scene in @scenes {
    every entrance in scene.entrances { @roles.has(entrance.role) }
  }
  // A role's usual actor is in the company.
  claim every _, role in @roles {
    if role.usual_actor is some(actor) { @actors.has(actor) }
  }
  // A scene depends only on scenes of the play.
  // allow(slow-guard): A play has a few dozen scenes.
  claim every scene in @scenes {
    every needed in scene.needs { has_scene(@scenes, needed) }
  }
  // No two scenes share an id.
  // allow(slow-guard): A play has a few dozen scenes.
  claim every i in 0..@scenes.size {
    every j in 0..i { @scenes[i].id != @scenes[j].id }
  }
  claim @next_id > 0
  claim every scene in @scenes { 0 < Int(scene.id) < @next_id }
  claim every id, _ in @roles { Int(id) < @next_id }
  claim every id, _ in @actors { Int(id) < @next_id }
  // Editing anything else, even by a method that's added later, leaves each scene's terms alone.
  claim every method except [save_scene, remove_scene] {
    every scene in (old self).scenes { keeps_terms(@scenes, scene) }
  }

pub Play is Json {
  version = 2
  fn upgrade(take old: PlayV1) -> Play { old.mended() }
}

// The scene is still there, with what it depended on, and with the same ticks.
spec fn keeps_terms(scenes: [Scene], was: Scene) -> Bool {
  any scene in scenes {
    scene.id == was.id and scene.needs == was.needs and has_same_ticks(scene, was)
  }
}

spec fn has_same_ticks(one: Scene, other: Scene) -> Bool {
  one.is_optional == other.is_optional and one.bans_books == other.bans_books
}

// The scene is as it was given, apart from depending on what isn't among `scenes`.
spec fn has_terms_given(scene: Scene, given: Scene, scenes: [Scene]) -> Bool {
  has_same_ticks(scene, given) and every needed: SceneId {
    scene.needs.has(needed) == (given.needs.has(needed) and scenes.any(it => it.id == needed))
  }
}

pub fn Play.new(title: Str) -> Play {
  Play { title, actors: Map(), roles: Map(), scenes: [], next_id: 1 }
}

pub fn Play.scene(self, id: SceneId) -> read Scene? { @scenes.first_where(scene => scene.id == id) }

pub fn Play.scenes_with(self, role: RoleId) -> List<SceneId> {
  @scenes.filter(scene => scene.has(role)).map(scene => scene.id)
}

pub fn Play.stage_time(self, role: RoleId) -> Int {
  @scenes.sum(scene => scene.entrances.sum(it => if it.role == role {
    Int(it.off) - it.on
  } else {
    0
  }))
}

pub fn Play.roles_of(self, actor: ActorId) -> List<RoleId> {
  @roles.keys().filter(role => @roles[role].usual_actor == actor)
}

fn Play.uses(self, id: Int) -> Bool {
  @actors.has(ActorId(id)) or @roles.has(RoleId(id)) or has_scene(@scenes, SceneId(id))
}

// Only a copy that was changed by hand can have run out of numbers. It gets the lowest free one.
fn Play.take_id(edit self) -> Int {
  claim never panics
  claim 0 < result < @next_id and not @uses(result)
  claim result == old @next_id or old @next_id == Int.max_value()
  claim identical(self, Play { ..old self, next_id: @next_id })

  if @next_id < Int.max_value() {
    @next_id += 1
    return @next_id - 1
  }

  for id in 1..@next_id {
    if not @uses(id) { return id }
  }

  // No play that fits in memory has a use for every number.
  spec used = @actors.keys().map(id => Int(id))
    + @roles.keys().map(id => Int(id))
    + @scenes.map(scene => Int(scene.id))
  proof pigeonhole(range_list(1, @next_id), id => id, used)
  panic("every id is in use")
}

pub fn Play.add_actor(edit self, name: Str) -> ignorable ActorId {
  claim not (old self).actors.has(result) and @actors.get(result) == name

  id = ActorId(@take_id())
  @actors[id] = name
  id
}

pub fn Play.add_role(edit self, role: Role) -> ignorable RoleId {
  claim not (old self).roles.has(result) and @roles.has(result)

  id = RoleId(@take_id())
  @roles[id] = with_actor_in(role, @actors)
  id
}

// Adds a scene at the end, under an id of its own.
pub fn Play.add_scene(edit self, scene: Scene) -> ignorable SceneId {
  claim @scenes.last() is some(added)
    and added.id == result
    and has_terms_given(added, scene, old @scenes)

  id = SceneId(@take_id())
  added = with_needs_in(with_roles_in(Scene { ..scene, id }, @roles), @scenes)
  @scenes.push(added)
  id
}

pub fn Play.rename(edit self, title: Str) { @title = title }

// Another tab may have removed whatever was being edited. These three then add it afresh.
pub fn Play.save_actor(edit self, id: ActorId?, name: Str) {
  claim never panics

  if id is some(known) and @actors.has(known) { @actors[known] = name } else { @add_actor(name) }
}

pub fn Play.save_role(edit self, id: RoleId?, role: Role) {
  claim never panics

  if id is some(known) and @roles.has(known) {
    @roles[known] = with_actor_in(role, @actors)
  } else {
    @add_role(role)
  }
}

pub fn Play.save_scene(edit self, scene: Scene) {
  claim never panics
  claim every other in old @scenes { other.id == scene.id or @scenes.has(other) }
  claim any saved in @scenes {
    has_terms_given(saved, scene, old @scenes)
      and if has_scene(old @scenes, scene.id) {
        saved.id == scene.id
      } else {
        not has_scene(old @scenes, saved.id)
      }
  }

  if @scenes.find_where(it => it.id == scene.id) is some(at) {
    @scenes[at] = with_needs_in(with_roles_in(scene, @roles), @scenes)
  } else {
    @add_scene(scene)
  }
}

// The actor's roles stay in the play, with nobody cast in them.
pub fn Play.remove_actor(edit self, id: ActorId) {
  claim never panics

  @actors.retain((other, _) => other != id)
  for _, edit role in @roles {
    if role.usual_actor == id { role.usual_actor = none }
  }
}

pub fn Play.remove_role(edit self, id: RoleId) {
  claim never panics

  @roles.retain((other, _) => other != id)
  @scenes = @scenes.map(scene => with_roles_in(scene, @roles))
}

pub fn Play.remove_scene(edit self, id: SceneId) {
  claim never panics
  claim not has_scene(@scenes, id)

  // The other scenes lose their need of this one, and nothing else.
  claim every was in old @scenes {
    was.id == id or any scene in @scenes {
      scene.id == was.id and has_same_ticks(scene, was) and every needed: SceneId {
        scene.needs.has(needed) == (was.needs.has(needed) and needed != id)
      }
    }
  }

  others = @scenes.filter(scene => scene.id != id)
  @scenes = others.map(scene => with_needs_in(scene, others))
}

// Moves a scene to just before another, or to the end.
pub fn Play.move_scene(edit self, id: SceneId, before: SceneId?) {
  claim never panics

  scene = @scenes.remove(@scenes.find_where(it => it.id == id) else return)
  @scenes.insert(@scenes.find_where(it => it.id == before) else @scenes.size, scene)
}

fn with_actor_in(role: Role, actors: Map<ActorId, Text>) -> Role {
  if role.usual_actor is some(actor) and actors.has(actor) {
    role
  } else {
    Role { ..role, usual_actor: none }
  }
}

// Drops the entrances of any role that has been removed.
fn with_roles_in(scene: Scene, roles: Map<RoleId, Role>) -> Scene {
  Scene { ..scene, entrances: scene.entrances.filter(entrance => roles.has(entrance.role)) }
}

// Drops the need of any scene that has been removed.
fn with_needs_in(scene: Scene, scenes: [Scene]) -> Scene {
  Scene { ..scene, needs: scene.needs.filter(needed => has_scene(scenes, needed)) }
}

pub fn has_scene(scenes: [Scene], id: SceneId) -> Bool { scenes.any(scene => scene.id == id) }
