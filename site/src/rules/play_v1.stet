// A play as browsers first stored it, when a scene could depend on one that didn't exist.
part of play

type PlayV1 {
  title: Text,
  actors: Map<ActorId, Text>,
  roles: Map<RoleId, Role>,
  scenes: List<Scene>,
  next_id: Int,
}
  claim every scene in @scenes {
    every entrance in scene.entrances { @roles.has(entrance.role) }
  }
  claim every _, role in @roles {
    if role.usual_actor is some(actor) { @actors.has(actor) }
  }
  // allow(slow-guard): A play has a few dozen scenes.
  claim every i in 0..@scenes.size {
    every j in 0..i { @scenes[i].id != @scenes[j].id }
  }
  claim @next_id > 0
  claim every scene in @scenes { 0 < Int(scene.id) < @next_id }
  claim every id, _ in @roles { Int(id) < @next_id }
  claim every id, _ in @actors { Int(id) < @next_id }

pub PlayV1 is Json

// The stored play may be somebody's only copy, so it loses just the needs that meant nothing.
fn PlayV1.mended(self) -> Play {
  scenes = @scenes.map(scene => with_needs_in(scene, @scenes))
  Play { title: @title, actors: @actors, roles: @roles, scenes, next_id: @next_id }
}
