// Where a casting passes a role's one costume from actor to actor.
import ./casting { Appearance, Casting, appearances }
import ./changes { tight_margin }
import ./evening { is_handover, is_in_order, is_made, is_same_handover }
import ./play { ActorId, Play }
import ./promises { leaves_time_to_hand_over }

part proofs/handovers

// `from` is the giver's last exit in the role, and `to` is its next entrance, which is the taker's.
pub data Handover { giver: ActorId, taker: ActorId, from: Appearance, to: Appearance }

pub fn Handover.available(self) -> Int { @to.on - @from.off }

// This is below zero only for a casting that breaks the rules.
pub fn Handover.spare(self) -> Int { @available() - @to.change }

pub fn Handover.is_tight(self) -> Bool { @spare() < tight_margin }

// Every handover, in the order that the costumes come free.
pub fn all(play: Play, casting: Casting) -> List<Handover> {
  spec is_sound = leaves_time_to_hand_over(play, casting)
  claim if is_sound {
    every it in result { is_handover(play, casting, it) }
  }

  claim every handover: Handover {
    if is_sound and is_handover(play, casting, handover) {
      any it in result { is_same_handover(it, handover) }
    }
  }

  claim if is_sound { result.all_distinct(it => (it.to.part.role, it.to.on)) }
  claim every j in 0..result.size {
    every i in 0..j { result[i].from.off <= result[j].from.off }
  }

  entrances = appearances(play, casting.cuts)
  found = List.filled_by(entrances.size, at => before(casting, entrances, at))
  prove if is_sound { take_turns(casting, entrances) } by {
    wearers_take_turns(play, casting, entrances)
  }

  prove every handover: Handover {
    if is_sound and is_handover(play, casting, handover) {
      any it in found { it is some(listed) and is_same_handover(listed, handover) }
    }
  } by {
    is_found(casting, entrances, found, handover)
  }

  // None is found twice, since it comes before the first of the entrances that begin together.
  prove every j in 0..found.size {
    every i in 0..j {
      if is_sound and found[j] is not none and entrances[i].part.role == entrances[j].part.role {
        entrances[i].on < entrances[j].on
      }
    }
  }

  prove every at in 0..found.size {
    if found[at] is some(it) { it.to == entrances[at] }
  }

  listed = found.filter_map(it => it)
  prove if is_sound { listed.all_distinct(it => (it.to.part.role, it.to.on)) }

  listed.sorted_by(handover => handover.from.off)
}

fn before(casting: Casting, entrances: [Appearance], at: Int) -> Handover? {
  require 0 <= at < entrances.size
  claim looks_back(casting, entrances, at, result)

  // Entrances can overlap, so the last to begin needn't be the last to end.
  to = entrances[at]
  from = try entrances[..at].filter(it => it.part.role == to.part.role).max_by(it => it.off)
  (giver, taker) = (try casting.cast.get(from.part), try casting.cast.get(to.part))
  if giver != taker { Handover { giver, taker, from, to } } else { none }
}
