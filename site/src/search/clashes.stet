// When two entrances are too close together. The search asks that both before and after it has
// given them actors, and it's a different question each time.
import ../rules/casting { Appearance }
import ../rules/play { ActorId, RoleId }

// Before: whether one actor couldn't make both. That's never so of two entrances in one role.
pub fn need_two_actors(one: Appearance, other: Appearance) -> Bool {
  one.part.role != other.part.role
    and other.on < one.off + other.change
    and one.on < other.off + one.change
}

// An entrance that has been given to an actor. `change` is its role's. It leaves out an
// Appearance's scene, so that the makeshift knows a position again whichever scenes led up to it.
pub data Stint { actor: ActorId, role: RoleId, on: Int, off: Int, change: Int }

pub fn Stint.of(it: Appearance, actor: ActorId) -> Stint {
  Stint { actor, role: it.part.role, on: it.on, off: it.off, change: it.change }
}

// After: whether their actor has too little time to change, or their costume to change hands.
pub fn rush_actor_or_costume(one: Stint, other: Stint) -> Bool {
  (one.actor == other.actor) != (one.role == other.role)
    and other.on < one.off + other.change
    and one.on < other.off + one.change
}
