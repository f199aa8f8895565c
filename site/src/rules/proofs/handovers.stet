// Why looking back from each entrance finds every handover.
part of handovers

// They're in order, and a role's entrances overlap only if one actor makes them.
spec fn take_turns(casting: Casting, entrances: [Appearance]) -> Bool {
  every j in 0..entrances.size {
    entrances[j].on < entrances[j].off and every i in 0..j {
      entrances[i].on <= entrances[j].on
        and (entrances[i].part.role != entrances[j].part.role
          or casting.cast.get(entrances[i].part) == casting.cast.get(entrances[j].part)
          or entrances[i].off <= entrances[j].on)
    }
  }
}

proof fn wearers_take_turns(play: Play, casting: Casting, entrances: [Appearance]) {
  require leaves_time_to_hand_over(play, casting) and is_in_order(entrances)
  require every it in entrances { is_made(play, casting.cuts, it) }
  claim take_turns(casting, entrances)
}

// There's a handover before an entrance if its role's last exit was made by another actor.
spec fn looks_back(casting: Casting, entrances: [Appearance], at: Int, found: Handover?) -> Bool {
  require 0 <= at < entrances.size

  to = entrances[at]
  if every i in 0..at { entrances[i].part.role != to.part.role } { return found is none }
  any last in 0..at {
    from = entrances[last]
    from.part.role == to.part.role
      and (every i in 0..at {
        entrances[i].part.role != to.part.role or entrances[i].off <= from.off
      })
      and if casting.cast.get(from.part) is some(giver)
          and casting.cast.get(to.part) is some(taker)
          and giver != taker {
            found == Handover { giver, taker, from, to }
          } else {
            found is none
          }
  }
}

// A handover is found at the first of the role's entrances that begin as it ends.
proof fn is_found(
  casting: Casting,
  entrances: [Appearance],
  found: [Handover?],
  handover: Handover,
) {
  spec (from, to) = (handover.from, handover.to)

  require take_turns(casting, entrances) and found.size == entrances.size
  require every at in 0..found.size { looks_back(casting, entrances, at, found[at]) }
  require entrances.has(from) and casting.cast.get(from.part) == handover.giver
  require entrances.has(to) and casting.cast.get(to.part) == handover.taker
  require handover.giver != handover.taker and from.part.role == to.part.role and from.off <= to.on
  require every other in entrances {
    other.part.role != to.part.role or other.off <= from.off or to.on <= other.on
  }

  claim any it in found { it is some(listed) and is_same_handover(listed, handover) }

  at = entrances.find_where(it => it.part.role == to.part.role and it.on >= to.on) else return
  last = entrances.find(from) else return
  prove last < at
  prove entrances[at].on == to.on and casting.cast.get(entrances[at].part) == handover.taker
  prove every i in 0..at {
    entrances[i].part.role != to.part.role or entrances[i].off <= from.off
  }

  prove every i in 0..at {
    if entrances[i].part.role == to.part.role and entrances[i].off >= from.off {
      casting.cast.get(entrances[i].part) == handover.giver
    }
  }

  prove looks_back(casting, entrances, at, found[at])
  prove found[at] is some(listed) and is_same_handover(listed, handover)
}
