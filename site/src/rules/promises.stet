// The rules of the brief, stated for the prover. Nothing here runs, and nothing here calls the code
// that it judges, so one slip can't change both.
import ./casting { Casting, Part }
import ./night { Cover, Night }
import ./play { ActorId, Entrance, Play, Scene }

pub spec fn is_played(casting: Casting, scene: Scene) -> Bool { not casting.cuts.has(scene.id) }

pub spec fn actor_of(casting: Casting, scene: Scene, entrance: Entrance) -> ActorId? {
  casting.cast.get(Part { scene: scene.id, role: entrance.role })
}

// When the scene at this position begins tonight.
pub spec fn top_of(play: Play, casting: Casting, at: Int) -> Int {
  require 0 <= at <= play.scenes.size

  play.scenes[..at].sum(scene => if casting.cuts.has(scene.id) { 0 } else { Int(scene.length) })
}

// Every entrance is made by a member of the company who is here, in their own role, in a scene
// that they're said to know, or with a book that they've been allowed.
pub spec fn is_fully_cast(play: Play, night: Night, casting: Casting) -> Bool {
  every scene in play.scenes {
    every entrance in scene.entrances {
      if is_played(casting, scene) {
        actor_of(casting, scene, entrance) is some(actor)
          and play.actors.has(actor)
          and not night.out.has(actor)
          and (knows(play, night, actor, scene, entrance)
            or may_read(night, actor, scene, entrance))
      }
    }
  }
}

spec fn knows(play: Play, night: Night, actor: ActorId, scene: Scene, entrance: Entrance) -> Bool {
  said = night.knows.get(Cover { actor, role: entrance.role })
  play.roles.get(entrance.role)?.usual_actor == actor
    or (said is some(:by_scene(scenes)) and scenes.get(scene.id) == true)
}

// The book is for a scene that allows it, and that the actor is said not to know.
spec fn may_read(night: Night, actor: ActorId, scene: Scene, entrance: Entrance) -> Bool {
  cover = Cover { actor, role: entrance.role }
  said = night.knows.get(cover)
  night.reads.get(cover) == true
    and not scene.bans_books
    and (said is some(:nothing)
      or (said is some(:by_scene(scenes)) and scenes.get(scene.id) == false))
}

// Whenever an actor comes on in one role, and then or later in another, they're off for at least
// the second role's change time in between.
pub spec fn leaves_time_to_change(play: Play, casting: Casting) -> Bool {
  every i in 0..play.scenes.size {
    every j in 0..play.scenes.size { leaves_time_between(play, casting, i, j) }
  }
}

// The same for a change out of the scene at `i` and into the one at `j`, which may be the same.
pub spec fn leaves_time_between(play: Play, casting: Casting, i: Int, j: Int) -> Bool {
  require 0 <= i < play.scenes.size and 0 <= j < play.scenes.size

  (earlier, later) = (play.scenes[i], play.scenes[j])
  every first in earlier.entrances {
    every second in later.entrances {
      if is_played(casting, earlier)
          and is_played(casting, later)
          and actor_of(casting, earlier, first) == actor_of(casting, later, second)
          and first.role != second.role
          and top_of(play, casting, i) + first.on <= top_of(play, casting, j) + second.on {
        (top_of(play, casting, j) + second.on) - (top_of(play, casting, i) + first.off)
          >= play.roles[second.role].change
      }
    }
  }
}

// A role has one costume. Whenever one actor comes on in it, and then or later another does, it's
// off stage for at least its change time in between.
pub spec fn leaves_time_to_hand_over(play: Play, casting: Casting) -> Bool {
  every i in 0..play.scenes.size {
    every j in 0..play.scenes.size { hands_over_in_time(play, casting, i, j) }
  }
}

// The same for a costume that's worn in the scene at `i`, and then in the one at `j`.
pub spec fn hands_over_in_time(play: Play, casting: Casting, i: Int, j: Int) -> Bool {
  require 0 <= i < play.scenes.size and 0 <= j < play.scenes.size

  (earlier, later) = (play.scenes[i], play.scenes[j])
  every first in earlier.entrances {
    every second in later.entrances {
      if is_played(casting, earlier)
          and is_played(casting, later)
          and first.role == second.role
          and actor_of(casting, earlier, first) != actor_of(casting, later, second)
          and top_of(play, casting, i) + first.on <= top_of(play, casting, j) + second.on {
        (top_of(play, casting, j) + second.on) - (top_of(play, casting, i) + first.off)
          >= play.roles[second.role].change
      }
    }
  }
}

// A role keeps one actor all evening, unless splitting it was approved.
pub spec fn splits_only_if_approved(play: Play, night: Night, casting: Casting) -> Bool {
  every one in play.scenes {
    every other in play.scenes {
      every first in one.entrances {
        every second in other.entrances {
          if is_played(casting, one) and is_played(casting, other) and first.role == second.role {
            actor_of(casting, one, first) == actor_of(casting, other, second)
              or night.splits.get(first.role) == true
          }
        }
      }
    }
  }
}

// Only an optional scene is cut, and never while a remaining scene depends on it.
pub spec fn cuts_only_what_can_go(play: Play, night: Night, casting: Casting) -> Bool {
  every scene in play.scenes {
    if is_played(casting, scene) {
      every needed in scene.needs { not casting.cuts.has(needed) }
    } else {
      scene.is_optional and not night.kept.has(scene.id)
    }
  }
}

// No scene that the stage manager has cut is played.
pub spec fn makes_the_cuts_asked_for(play: Play, night: Night, casting: Casting) -> Bool {
  every scene in play.scenes {
    if night.cut.has(scene.id) { not is_played(casting, scene) }
  }
}

// At least one scene with somebody in it is played.
pub spec fn leaves_something_to_play(play: Play, casting: Casting) -> Bool {
  any scene in play.scenes { is_played(casting, scene) and scene.entrances.size > 0 }
}
