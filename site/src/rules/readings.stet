// Who goes on with the book. That follows from a casting and the answers, and is never stored.
import ./casting { Casting, Share }
import ./night { Cover, Night }
import ./play { Play, SceneId }

// Whether the actor would have to read this scene of the role, if they were given it.
pub fn needs_book(play: Play, night: Night, cover: Cover, scene: SceneId) -> Bool {
  play.roles[cover.role].usual_actor != cover.actor and night.knows_scene(cover, scene) == false
}
