// The costume changes that a casting calls for.
import ./casting { Appearance, Casting, appearances }
import ./play { ActorId, Play }

// A change is tight if it leaves less than this many seconds to spare.
pub const tight_margin = 60

// `from` is the actor's last exit in one role, and `to` is their next entrance, in another.
pub data Change { actor: ActorId, from: Appearance, to: Appearance }

pub fn Change.available(self) -> Int { @to.on - @from.off }

// This is below zero only for a casting that breaks the rules.
pub fn Change.spare(self) -> Int { @available() - @to.change }

pub fn Change.is_tight(self) -> Bool { @spare() < tight_margin }

// An actor's entrances, in order.
pub fn track(play: Play, casting: Casting, actor: ActorId) -> List<Appearance> {
  appearances(play, casting.cuts).filter(it => casting.cast.get(it.part) == actor)
}

// Everybody's changes, in the order that they begin. The first costume of the night goes on before
// the curtain, so it isn't one.
pub fn all(play: Play, casting: Casting) -> List<Change> {
  found = play.actors.keys().flat_map(actor => along(actor, track(play, casting, actor)))
  found.sorted_by(change => change.from.off)
}

fn along(actor: ActorId, entrances: [Appearance]) -> List<Change> {
  var found = List<Change>()
  for at, to in entrances {
    // Entrances can overlap, so the last to begin needn't be the last to end.
    from = entrances[..at].max_by(it => (it.off, it.on)) else continue
    if from.part.role != to.part.role { found.push(Change { actor, from, to }) }
  }

  found
}

// Whether the same actor makes this change on an ordinary night, with no more time for it.
pub fn Change.is_rehearsed(self, usual: [Change]) -> Bool {
  usual.any(other => {
    (other.actor, other.from.part, other.to.part) == (@actor, @from.part, @to.part)
      and other.available() <= @available()
  })
}
