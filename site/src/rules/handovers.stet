// Where a casting passes a role's one costume from actor to actor.
import ./casting { Appearance, Casting, appearances }
import ./changes { tight_margin }
import ./play { ActorId, Play }

// `from` is the giver's last exit in the role, and `to` is its next entrance, which is the taker's.
pub data Handover { giver: ActorId, taker: ActorId, from: Appearance, to: Appearance }

pub fn Handover.available(self) -> Int { @to.on - @from.off }

// This is below zero only for a casting that breaks the rules.
pub fn Handover.spare(self) -> Int { @available() - @to.change }

pub fn Handover.is_tight(self) -> Bool { @spare() < tight_margin }

// Every handover, in the order that the costumes come free.
pub fn all(play: Play, casting: Casting) -> List<Handover> {
  entrances = appearances(play, casting.cuts)
  found = List.filled_by(entrances.size, at => before(casting, entrances, at))
  found.filter_map(it => it).sorted_by(handover => handover.from.off)
}

fn before(casting: Casting, entrances: [Appearance], at: Int) -> Handover? {
  require 0 <= at < entrances.size

  // Entrances can overlap, so the last to begin needn't be the last to end.
  to = entrances[at]
  from = try entrances[..at].filter(it => it.part.role == to.part.role).max_by(it => it.off)
  (giver, taker) = (try casting.cast.get(from.part), try casting.cast.get(to.part))
  if giver != taker { Handover { giver, taker, from, to } } else { none }
}
