// The costume changes that a casting calls for.
import ./casting { Appearance, Casting, appearances }
import ./play { ActorId, Play }

// A change is tight if it leaves less than this many seconds to spare.
pub const tight_margin = 60

// `from` is the actor's last exit in one role, and `to` is their next entrance, in another.
pub data Change { actor: ActorId, from: Appearance, to: Appearance }

pub fn Change.available(self) -> Int { @to.on - @from.off }

// This is below zero only for a casting that breaks the rules.
pub fn Change.spare(self) -> Int { @available() - @to.change }

pub fn Change.is_tight(self) -> Bool { @spare() < tight_margin }

// An actor's entrances, in order.
pub fn track(play: Play, casting: Casting, actor: ActorId) -> List<Appearance> {
  appearances(play, casting.cuts).filter(it => casting.cast.get(it.part) == actor)
}

// An entrance, along with the change that has to be made for it.
pub data Cue { change: Change?, entrance: Appearance }

// An actor's whole evening. The first costume goes on before the curtain, so it isn't a change.
pub fn cues(play: Play, casting: Casting, actor: ActorId) -> List<Cue> {
  entrances = track(play, casting, actor)
  List.filled_by(entrances.size, at => Cue {
    change: before(actor, entrances, at),
    entrance: entrances[at],
  })
}

fn before(actor: ActorId, entrances: [Appearance], at: Int) -> Change? {
  // Entrances can overlap, so the last to begin needn't be the last to end.
  from = try entrances[..at].max_by(it => (it.off, it.on))
  to = entrances[at]
  if from.part.role != to.part.role { Change { actor, from, to } } else { none }
}

// Everybody's changes, in the order that they begin.
pub fn all(play: Play, casting: Casting) -> List<Change> {
  found =
    play.actors.keys().flat_map(actor => cues(play, casting, actor).filter_map(cue => cue.change))
  found.sorted_by(change => change.from.off)
}

// Whether the same actor makes this change on an ordinary night, with no more time for it.
pub fn Change.is_rehearsed(self, usual: [Change]) -> Bool {
  usual.any(other => {
    (other.actor, other.from.part, other.to.part) == (@actor, @from.part, @to.part)
      and other.available() <= @available()
  })
}
