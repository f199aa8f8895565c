// What happens on stage under a casting, stated for the prover. The call sheet is judged by this,
// so nothing here runs, and nothing here calls the code that makes it.
import ./casting { Appearance, Casting, Part, Share }
import ./changes { Change }
import ./handovers { Handover }
import ./night { Cover, Night, vouches_for }
import ./play { ActorId, Entrance, Play, RoleId, Scene, SceneId }
import ./promises { leaves_time_to_change }

// `it` is this entrance of the scene at `at`, which is played, timed on tonight's clock.
pub spec fn is_timing(
  play: Play,
  cuts: Set<SceneId>,
  at: Int,
  entrance: Entrance,
  it: Appearance,
) -> Bool {
  require 0 <= at < play.scenes.size

  top = play.scenes[..at].sum(scene => if cuts.has(scene.id) { 0 } else { Int(scene.length) })
  not cuts.has(play.scenes[at].id)
    and it.part == Part { scene: play.scenes[at].id, role: entrance.role }
    and it.on == top + entrance.on
    and it.off == top + entrance.off
    and it.change == play.roles.get(entrance.role)?.change
}

pub spec fn is_made(play: Play, cuts: Set<SceneId>, it: Appearance) -> Bool {
  any at, scene in play.scenes {
    any entrance in scene.entrances { is_timing(play, cuts, at, entrance, it) }
  }
}

// How often the first `scenes` have this entrance. It's more than once only if it's written twice.
pub spec fn times_made(play: Play, cuts: Set<SceneId>, scenes: Int, it: Appearance) -> Int {
  require 0 <= scenes <= play.scenes.size

  if scenes == 0 { return 0 }
  times_made(play, cuts, scenes - 1, it) + play.scenes[scenes - 1].entrances.count(
    entrance => is_timing(play, cuts, scenes - 1, entrance, it)
  )
}

pub proof fn counts_what_is_made(play: Play, cuts: Set<SceneId>, scenes: Int, it: Appearance) {
  require 0 <= scenes <= play.scenes.size
  claim times_made(play, cuts, scenes, it) >= 0
  claim (times_made(play, cuts, scenes, it) > 0) == any at in 0..scenes {
    any entrance in play.scenes[at].entrances { is_timing(play, cuts, at, entrance, it) }
  }

  if scenes > 0 { counts_what_is_made(play, cuts, scenes - 1, it) }
}

pub spec fn is_in_order(entrances: [Appearance]) -> Bool {
  every j in 0..entrances.size {
    every i in 0..j { entrances[i].on <= entrances[j].on }
  }
}

pub spec fn makes(play: Play, casting: Casting, actor: ActorId, it: Appearance) -> Bool {
  casting.cast.get(it.part) == actor and is_made(play, casting.cuts, it)
}

pub spec fn plays_in(casting: Casting, actor: ActorId, role: RoleId, scene: Scene) -> Bool {
  not casting.cuts.has(scene.id)
    and scene.entrances.any(entrance => entrance.role == role)
    and casting.cast.get(Part { scene: scene.id, role }) == actor
}

pub spec fn plays(play: Play, casting: Casting, actor: ActorId, role: RoleId) -> Bool {
  any scene in play.scenes { plays_in(casting, actor, role, scene) }
}

// The actor goes on in this scene of somebody else's role, and nobody has said that they know it.
pub spec fn reads_in(
  play: Play,
  night: Night,
  casting: Casting,
  actor: ActorId,
  role: RoleId,
  id: SceneId,
) -> Bool {
  (any scene in play.scenes { scene.id == id and plays_in(casting, actor, role, scene) })
    and play.roles.get(role)?.usual_actor != actor
    and not vouches_for(night, Cover { actor, role }, id)
}

// It has just the scenes in which its actor plays its role, and there are some.
pub spec fn is_share(play: Play, casting: Casting, share: Share) -> Bool {
  share.scenes.size > 0 and every id: SceneId {
    share.scenes.has(id) == any scene in play.scenes {
      scene.id == id and plays_in(casting, share.actor, share.role, scene)
    }
  }
}

// Each is right, and none is there twice.
pub spec fn are_shares(play: Play, casting: Casting, shares: [Share]) -> Bool {
  shares.all_distinct(share => (share.actor, share.role))
    and every share in shares { is_share(play, casting, share) }
}

pub spec fn has_share(shares: [Share], actor: ActorId, role: RoleId) -> Bool {
  any share in shares { share.actor == actor and share.role == role }
}

// The actor goes off in one role and comes on in another, and isn't on stage in between.
pub spec fn is_change(play: Play, casting: Casting, change: Change) -> Bool {
  makes(play, casting, change.actor, change.from)
    and makes(play, casting, change.actor, change.to)
    and change.from.part.role != change.to.part.role
    and change.from.off <= change.to.on
    and every other: Appearance {
      if makes(play, casting, change.actor, other) {
        other.off <= change.from.off or change.to.on <= other.on
      }
    }
}

pub spec fn is_tight_change(play: Play, casting: Casting, change: Change) -> Bool {
  is_change(play, casting, change)
    and play.roles.get(change.to.part.role) is some(role)
    and change.to.on - change.from.off < role.change + 60
}

// Entrances in one role may overlap, so two pairs of them can be the same trip to the wings.
pub spec fn is_same_change(one: Change, other: Change) -> Bool {
  one.actor == other.actor
    and (one.from.part.role, one.from.off) == (other.from.part.role, other.from.off)
    and (one.to.part.role, one.to.on) == (other.to.part.role, other.to.on)
}

pub spec fn has_every_change(
  play: Play,
  casting: Casting,
  actor: ActorId,
  listed: [Change],
) -> Bool {
  every change: Change {
    if change.actor == actor and is_change(play, casting, change) {
      any it in listed { is_same_change(it, change) }
    }
  }
}

// Nobody has two changes for one entrance.
pub spec fn has_no_repeats(changes: [Change]) -> Bool {
  changes.all_distinct(change => (change.actor, change.to.on))
}

// One actor goes off in a role and another comes on in it, and it isn't on stage in between.
pub spec fn is_handover(play: Play, casting: Casting, it: Handover) -> Bool {
  makes(play, casting, it.giver, it.from)
    and makes(play, casting, it.taker, it.to)
    and it.giver != it.taker
    and it.from.part.role == it.to.part.role
    and it.from.off <= it.to.on
    and every other: Appearance {
      if is_made(play, casting.cuts, other) and other.part.role == it.to.part.role {
        other.off <= it.from.off or it.to.on <= other.on
      }
    }
}

// As with a change, two pairs of entrances can be the same handover.
pub spec fn is_same_handover(one: Handover, other: Handover) -> Bool {
  (one.giver, one.taker, one.to.part.role) == (other.giver, other.taker, other.to.part.role)
    and (one.from.off, one.to.on) == (other.from.off, other.to.on)
}

pub proof fn is_in_one_role_at_a_time(
  play: Play,
  casting: Casting,
  actor: ActorId,
  first: Appearance,
  second: Appearance,
) {
  require leaves_time_to_change(play, casting)
  require makes(play, casting, actor, first) and makes(play, casting, actor, second)
  claim first.on < first.off
  claim if first.part.role != second.part.role and first.on <= second.on {
    first.off + second.change <= second.on and second.change >= 0
  }
}
