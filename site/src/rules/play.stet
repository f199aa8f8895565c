// The play as it's usually performed: its company, its roles and its scenes.
import json { Json }
import ./clock { Seconds }

pub type ActorId = distinct Int
pub type RoleId = distinct Int
pub type SceneId = distinct Int

// `change` is how long it takes to get into this role's costume from any other.
pub data Role { name: Text, usual_actor: ActorId?, change: Seconds }

// A role's stay on stage, timed from the top of its scene.
pub data Entrance { role: RoleId, on: Seconds, off: Seconds } where on < off

// `needs` has the scenes without which this one makes no sense.
pub data Scene {
  key id: SceneId,
  title: Text,
  length: Seconds,
  is_optional: Bool = false,
  needs: List<SceneId> = [],
  entrances: List<Entrance> = [],
} where length > 0 and entrances.all(entrance => entrance.off <= length)

// An interval is just a scene with nobody in it.
pub fn Scene.is_interval(self) -> Bool { @entrances.is_empty() }

pub fn Scene.has(self, role: RoleId) -> Bool { @entrances.any(entrance => entrance.role == role) }

// An id is never used again, so an old answer can't come to be about somebody else.
pub type Play {
  pub readonly title: Text,
  pub readonly actors: Map<ActorId, Text> = Map(),
  pub readonly roles: Map<RoleId, Role> = Map(),
  pub readonly scenes: List<Scene> = [],
  next_id: Int = 1,
}
  // Every entrance belongs to a role of the play.
  claim every scene in @scenes {
    every entrance in scene.entrances { @roles.has(entrance.role) }
  }
  // No two scenes share an id.
  // allow(slow-guard): A play has a few dozen scenes.
  claim every i in 0..@scenes.size {
    every j in 0..i { @scenes[i].id != @scenes[j].id }
  }
  claim every scene in @scenes { Int(scene.id) < @next_id }
  claim every id, _ in @roles { Int(id) < @next_id }
  claim every id, _ in @actors { Int(id) < @next_id }

pub Play is Json

pub fn Play.new(title: Str) -> Play { Play { title } }

pub fn Play.scene(self, id: SceneId) -> read Scene? { @scenes.first_where(scene => scene.id == id) }

pub fn Play.scenes_with(self, role: RoleId) -> List<SceneId> {
  @scenes.filter(scene => scene.has(role)).map(scene => scene.id)
}

pub fn Play.stage_time(self, role: RoleId) -> Int {
  @scenes.sum(scene => scene.entrances.sum(it => if it.role == role {
    Int(it.off) - it.on
  } else {
    0
  }))
}

pub fn Play.roles_of(self, actor: ActorId) -> List<RoleId> {
  @roles.keys().filter(role => @roles[role].usual_actor == actor)
}

pub fn Play.add_actor(edit self, name: Str) -> ignorable ActorId {
  id = ActorId(@next_id)
  @next_id += 1
  @actors[id] = name
  id
}

pub fn Play.add_role(edit self, role: Role) -> ignorable RoleId {
  id = RoleId(@next_id)
  @next_id += 1
  @roles[id] = role
  id
}

// Adds a scene at the end, under an id of its own.
pub fn Play.add_scene(edit self, scene: Scene) -> ignorable SceneId {
  id = SceneId(@next_id)
  added = with_roles_in(Scene { ..scene, id }, @roles)
  @next_id += 1
  @scenes.push(added)
  id
}

// Drops the entrances of any role that has been removed.
fn with_roles_in(scene: Scene, roles: Map<RoleId, Role>) -> Scene {
  Scene { ..scene, entrances: scene.entrances.filter(entrance => roles.has(entrance.role)) }
}
