// An entrance that has been given to an actor.
import ../rules/casting { Appearance }
import ../rules/play { ActorId, RoleId }

// `change` is its role's.
pub data Stint { actor: ActorId, role: RoleId, on: Int, off: Int, change: Int }

pub fn Stint.of(it: Appearance, actor: ActorId) -> Stint {
  Stint { actor, role: it.part.role, on: it.on, off: it.off, change: it.change }
}

// Whether they're too close for an actor to change, or for a costume to change hands.
pub fn Stint.clashes_with(self, other: Stint) -> Bool {
  (@actor == other.actor) != (@role == other.role)
    and other.on < @off + other.change
    and @on < other.off + @change
}
