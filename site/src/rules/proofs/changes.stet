// Why looking back from each entrance finds every change.
part of changes

// They're in order, and only entrances in the same role overlap.
spec fn is_orderly(entrances: [Appearance]) -> Bool {
  every j in 0..entrances.size {
    entrances[j].on < entrances[j].off and every i in 0..j {
      entrances[i].on <= entrances[j].on
        and (entrances[i].part.role == entrances[j].part.role
          or entrances[i].off <= entrances[j].on)
    }
  }
}

proof fn a_track_is_orderly(play: Play, casting: Casting, actor: ActorId, entrances: [Appearance]) {
  require leaves_time_to_change(play, casting) and is_in_order(entrances)
  require every it in entrances { makes(play, casting, actor, it) }
  claim is_orderly(entrances)

  prove every first in entrances {
    every second in entrances {
      first.on < first.off
        and (first.part.role == second.part.role or first.on > second.on or first.off <= second.on)
    }
  } by {
    is_in_one_role_at_a_time(play, casting, actor, first, second)
  }
}

// A change is found at the first of the entrances that begin as it ends.
proof fn is_found(entrances: [Appearance], found: [Cue], change: Change) {
  require is_orderly(entrances) and found.size == entrances.size
  require every at in 0..found.size { looks_back(change.actor, entrances, at, found[at].change) }
  require entrances.has(change.from) and entrances.has(change.to)
  require change.from.part.role != change.to.part.role and change.from.off <= change.to.on
  require every other in entrances { other.off <= change.from.off or change.to.on <= other.on }
  claim any cue in found {
    cue.change is some(listed) and is_same_change(listed, change)
  }

  at = entrances.find_where(it => it.on >= change.to.on) else return
  from = entrances.find(change.from) else return
  prove from < at
  prove entrances[at].on == change.to.on and entrances[at].part.role == change.to.part.role
  prove every i in 0..at { entrances[i].off <= change.from.off }
  prove every i in 0..at {
    if entrances[i].off >= change.from.off { entrances[i].part.role == change.from.part.role }
  }

  prove looks_back(change.actor, entrances, at, found[at].change)
  prove found[at].change is some(listed) and is_same_change(listed, change)
}

// There's a change before an entrance if the last exit before it was in another role.
spec fn looks_back(actor: ActorId, entrances: [Appearance], at: Int, found: Change?) -> Bool {
  require 0 <= at < entrances.size

  if at == 0 { return found is none }
  any last in 0..at {
    (every i in 0..at { entrances[i].off <= entrances[last].off })
      and if entrances[last].part.role == entrances[at].part.role {
        found is none
      } else {
        found == Change { actor, from: entrances[last], to: entrances[at] }
      }
  }
}

proof fn a_tight_change_is_among(plan: Plan, found: [Change], change: Change) {
  require every it in found { is_change(plan.play, plan.casting, it) }
  require every actor, _ in plan.play.actors {
    has_every_change(plan.play, plan.casting, actor, found)
  }

  require is_tight_change(plan.play, plan.casting, change)
  claim any it in found {
    is_same_change(it, change) and it.to.on - it.from.off - it.to.change < 60
  }

  prove plan.play.actors.has(change.actor)
  prove has_every_change(plan.play, plan.casting, change.actor, found)
}
