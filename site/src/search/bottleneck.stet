// Finds a moment with more roles than there are actors to take them. That rules out a running order
// far sooner than a search could, and it's a reason that a person can follow.
import ../rules/play { ActorId, RoleId, SceneId }
import ./puzzle { Puzzle }

// These roles are all on stage or being changed into at once, in or just before this scene. Only
// these actors could take any of them, which is one too few.
pub data Bottleneck { scene: SceneId, roles: List<RoleId>, actors: List<ActorId> }

// Returns the bottleneck with the fewest roles, since that's the easiest to do something about.
pub fn find(puzzle: Puzzle) -> Bottleneck? {
  var found = List<Bottleneck>()
  for slot in puzzle.slots {
    for appearance in slot.appearances {
      busy = busy_at(puzzle, appearance.on - appearance.change)
      if short_of_actors(puzzle, busy, appearance.part.scene) is some(it) { found.push(it) }
    }
  }

  found.min_by(it => it.roles.size)
}

// One slot for each role that needs an actor at this second.
fn busy_at(puzzle: Puzzle, second: Int) -> List<Size> {
  var busy = Map<Size, Size>()
  for at, slot in puzzle.slots {
    if slot.appearances.any(it => it.on - it.change <= second < it.off) { busy[slot.role] = at }
  }

  busy.values()
}

fn short_of_actors(puzzle: Puzzle, slots: [Size], scene: SceneId) -> Bottleneck? {
  var taken = Map<Size, Size>()
  for slot in slots {
    var tried = Set<Size>()
    if match_up(puzzle, slot, edit taken, edit tried) { continue }
    competing = (tried.map(actor => taken[actor]) + [slot]).sorted()
    return Bottleneck {
      scene,
      roles: competing.map(at => puzzle.slots[at].appearances[0].part.role),
      actors: tried.map(actor => puzzle.actors[actor]),
    }
  }

  none
}

// Finds the slot an actor, moving others along if need be. `taken` has each actor's slot.
fn match_up(
  puzzle: Puzzle,
  slot: Size,
  edit taken: Map<Size, Size>,
  edit tried: Set<Size>,
) -> Bool {
  for actor, price in puzzle.slots[slot].prices {
    if price is none or not tried.add(actor) { continue }
    if not taken.has(actor) or match_up(puzzle, taken[actor], edit taken, edit tried) {
      taken[actor] = slot
      return true
    }
  }

  false
}
