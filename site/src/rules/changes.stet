// The costume changes that a casting calls for.
import ./casting { Appearance, Casting, appearances }
import ./evening {
  has_every_change, has_no_repeats, is_change, is_in_order, is_in_one_role_at_a_time,
  is_same_change, is_tight_change, makes, times_made,
}
import ./plan { Plan }
import ./play { ActorId, Play }
import ./promises { leaves_time_to_change }

part proofs/changes

// A change is tight if it leaves less than this many seconds to spare.
pub const tight_margin = 60

// `from` is the actor's last exit in one role, and `to` is their next entrance, in another.
pub data Change { actor: ActorId, from: Appearance, to: Appearance }

pub fn Change.available(self) -> Int { @to.on - @from.off }

// This is below zero only for a casting that breaks the rules.
pub fn Change.spare(self) -> Int { @available() - @to.change }

pub fn Change.is_tight(self) -> Bool { @spare() < tight_margin }

// An actor's entrances, in order.
pub fn track(play: Play, casting: Casting, actor: ActorId) -> List<Appearance> {
  claim every it: Appearance { result.has(it) == makes(play, casting, actor, it) }
  claim every it in result {
    result.count(other => other == it) == times_made(play, casting.cuts, play.scenes.size, it)
  }

  claim is_in_order(result)

  appearances(play, casting.cuts).filter(it => casting.cast.get(it.part) == actor)
}

// An entrance, along with the change that has to be made for it.
pub data Cue { change: Change?, entrance: Appearance }

// An actor's whole evening. The first costume goes on before the curtain, so it isn't a change.
pub fn cues(play: Play, casting: Casting, actor: ActorId) -> List<Cue> {
  claim result.map(cue => cue.entrance) == track(play, casting, actor)
  claim every cue in result {
    if cue.change is some(change) { change.actor == actor and change.to == cue.entrance }
  }

  claim if leaves_time_to_change(play, casting) {
    every cue in result {
      if cue.change is some(change) { is_change(play, casting, change) }
    }
  }

  claim if leaves_time_to_change(play, casting) {
    every change: Change {
      if change.actor == actor and is_change(play, casting, change) {
        any cue in result {
          cue.change is some(listed) and is_same_change(listed, change)
        }
      }
    }
  }

  claim if leaves_time_to_change(play, casting) {
    every j in 0..result.size {
      every i in 0..j {
        if result[j].change is not none { result[i].entrance.on < result[j].entrance.on }
      }
    }
  }

  entrances = track(play, casting, actor)
  found = List.filled_by(entrances.size, at => Cue {
    change: before(actor, entrances, at),
    entrance: entrances[at],
  })

  prove if leaves_time_to_change(play, casting) { is_orderly(entrances) } by {
    a_track_is_orderly(play, casting, actor, entrances)
  }

  prove every change: Change {
    if leaves_time_to_change(play, casting)
        and change.actor == actor
        and is_change(play, casting, change) {
      any cue in found {
        cue.change is some(listed) and is_same_change(listed, change)
      }
    }
  } by {
    is_found(entrances, found, change)
  }

  found
}

fn before(actor: ActorId, entrances: [Appearance], at: Int) -> Change? {
  require 0 <= at < entrances.size
  claim looks_back(actor, entrances, at, result)

  // Entrances can overlap, so the last to begin needn't be the last to end.
  from = try entrances[..at].max_by(it => (it.off, it.on))
  to = entrances[at]
  if from.part.role != to.part.role { Change { actor, from, to } } else { none }
}

// Everybody's changes, in the order that they begin.
pub fn all(play: Play, casting: Casting) -> List<Change> {
  claim if leaves_time_to_change(play, casting) {
    every change in result { is_change(play, casting, change) }
  }

  claim if leaves_time_to_change(play, casting) {
    every actor, _ in play.actors { has_every_change(play, casting, actor, result) }
  }

  claim if leaves_time_to_change(play, casting) { has_no_repeats(result) }
  claim every j in 0..result.size {
    every i in 0..j { result[i].from.off <= result[j].from.off }
  }

  var found = List<Change>()
  actors = play.actors.keys()
  for at, actor in actors {
    invariant every change in found { actors[..at].has(change.actor) }
    invariant if leaves_time_to_change(play, casting) {
      has_no_repeats(found) and every change in found { is_change(play, casting, change) }
    }

    invariant if leaves_time_to_change(play, casting) {
      every done in actors[..at] { has_every_change(play, casting, done, found) }
    }

    own = of_actor(play, casting, actor)
    prove every change in found { change.actor != actor }

    found.append(own)
  }

  found.sorted_by(change => change.from.off)
}

fn of_actor(play: Play, casting: Casting, actor: ActorId) -> List<Change> {
  claim every change in result { change.actor == actor }
  claim if leaves_time_to_change(play, casting) {
    every change in result { is_change(play, casting, change) }
  }

  claim if leaves_time_to_change(play, casting) { has_every_change(play, casting, actor, result) }
  claim if leaves_time_to_change(play, casting) { has_no_repeats(result) }

  cues(play, casting, actor).filter_map(cue => cue.change)
}

// Every change with under a minute to spare, once each and in order, and no other.
pub fn tight(plan: Plan) -> List<Change> {
  claim every change in result { is_tight_change(plan.play, plan.casting, change) }
  claim every change: Change {
    if is_tight_change(plan.play, plan.casting, change) {
      any listed in result { is_same_change(listed, change) }
    }
  }

  claim has_no_repeats(result)
  claim every j in 0..result.size {
    every i in 0..j { result[i].from.off <= result[j].from.off }
  }

  // Nobody is told to make a change that can't be made.
  claim every change in result { change.to.on - change.from.off >= change.to.change }

  found = all(plan.play, plan.casting)
  prove every change in found { change.to.on - change.from.off >= change.to.change } by {
    is_in_one_role_at_a_time(plan.play, plan.casting, change.actor, change.from, change.to)
  }

  prove every change: Change {
    if is_tight_change(plan.play, plan.casting, change) {
      any listed in found {
        is_same_change(listed, change) and listed.to.on - listed.from.off - listed.to.change < 60
      }
    }
  } by {
    a_tight_change_is_among(plan, found, change)
  }

  found.filter(Change.is_tight)
}

// Whether the same actor makes this change on an ordinary night, with no more time for it.
pub fn Change.is_rehearsed(self, usual: [Change]) -> Bool {
  usual.any(other => {
    (other.actor, other.from.part, other.to.part) == (@actor, @from.part, @to.part)
      and other.available() <= @available()
  })
}
