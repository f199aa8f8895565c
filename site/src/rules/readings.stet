// Who goes on with the book. That follows from a casting and the answers, and is never stored.
import ./casting { Casting, Share }
import ./night { Cover, Night }
import ./play { Play, SceneId }

// Whether the actor would have to read this scene of the role, if they were given it.
pub fn needs_book(play: Play, night: Night, cover: Cover, scene: SceneId) -> Bool {
  play.roles[cover.role].usual_actor != cover.actor and night.knows_scene(cover, scene) == false
}

// The scenes of a share that are read, which may be none of them.
pub fn scenes_read(play: Play, night: Night, share: Share) -> List<SceneId> {
  cover = Cover { actor: share.actor, role: share.role }
  share.scenes.filter(scene => needs_book(play, night, cover, scene))
}

// Each reading, as a share that has just the scenes which are read.
pub fn all(play: Play, night: Night, casting: Casting) -> List<Share> {
  casting.covers(play)
    .map(share => Share { ..share, scenes: scenes_read(play, night, share) })
    .filter(share => not share.scenes.is_empty())
}
