// What happens on stage under a casting, stated for the prover. The call sheet is judged by this,
// so nothing here runs, and nothing here calls the code that makes it.
import ./casting { Appearance, Part }
import ./play { Entrance, Play, SceneId }

// `it` is this entrance of the scene at `at`, which is played, timed on tonight's clock.
pub spec fn is_timing(
  play: Play,
  cuts: Set<SceneId>,
  at: Int,
  entrance: Entrance,
  it: Appearance,
) -> Bool {
  require 0 <= at < play.scenes.size

  top = play.scenes[..at].sum(scene => if cuts.has(scene.id) { 0 } else { Int(scene.length) })
  not cuts.has(play.scenes[at].id)
    and it.part == Part { scene: play.scenes[at].id, role: entrance.role }
    and it.on == top + entrance.on
    and it.off == top + entrance.off
    and it.change == play.roles.get(entrance.role)?.change
}

pub spec fn is_made(play: Play, cuts: Set<SceneId>, it: Appearance) -> Bool {
  any at, scene in play.scenes {
    any entrance in scene.entrances { is_timing(play, cuts, at, entrance, it) }
  }
}

// How often the first `scenes` have this entrance. It's more than once only if it's written twice.
pub spec fn times_made(play: Play, cuts: Set<SceneId>, scenes: Int, it: Appearance) -> Int {
  require 0 <= scenes <= play.scenes.size

  if scenes == 0 { return 0 }
  times_made(play, cuts, scenes - 1, it) + play.scenes[scenes - 1].entrances.count(
    entrance => is_timing(play, cuts, scenes - 1, entrance, it)
  )
}

pub proof fn counts_what_is_made(play: Play, cuts: Set<SceneId>, scenes: Int, it: Appearance) {
  require 0 <= scenes <= play.scenes.size
  claim times_made(play, cuts, scenes, it) >= 0
  claim (times_made(play, cuts, scenes, it) > 0) == any at in 0..scenes {
    any entrance in play.scenes[at].entrances { is_timing(play, cuts, at, entrance, it) }
  }

  if scenes > 0 { counts_what_is_made(play, cuts, scenes - 1, it) }
}
