// Finds a moment with more roles than there are actors to take them. That rules out a running order
// far sooner than a search could, and it's a reason that a person can follow.
import ../rules/casting { Appearance }
import ../rules/play { ActorId, RoleId, SceneId }
import ./puzzle { Puzzle }

// These roles are all on stage or being changed into at once, in or just before this scene. Only
// these actors could take any of them, which is one too few.
pub data Bottleneck { scene: SceneId, roles: List<RoleId>, actors: List<ActorId> }

// Returns the bottleneck with the fewest roles, since that's the easiest to do something about.
pub fn find(puzzle: Puzzle) -> Bottleneck? {
  moments = puzzle.slots.flat_map(slot => slot.appearances.map(it => it.on - it.change))
  found =
    Set.of(moments.sorted()).filter_map(second => short_of_actors(puzzle, busy_at(puzzle, second)))
  found.min_by(it => it.roles.size)
}

data Busy { slot: Size, appearance: Appearance }

// One slot for each role that needs an actor at this second.
fn busy_at(puzzle: Puzzle, second: Int) -> List<Busy> {
  var by_role = Map<Size, Busy>()
  for at, slot in puzzle.slots {
    for appearance in slot.appearances {
      if appearance.on - appearance.change <= second < appearance.off {
        by_role[slot.role] = Busy { slot: at, appearance }
      }
    }
  }

  by_role.values()
}

fn short_of_actors(puzzle: Puzzle, busy: [Busy]) -> Bottleneck? {
  var taken = Map<Size, Size>()
  for Busy { slot, appearance } in busy {
    var tried = Set<Size>()
    if match_up(puzzle, slot, edit taken, edit tried) { continue }
    competing = busy.filter(it => it.slot == slot or tried.any(actor => taken[actor] == it.slot))
    last = competing.map(it => it.appearance).max_by(it => it.on) else appearance
    return Bottleneck {
      scene: last.part.scene,
      roles: competing.map(it => it.appearance.part.role),
      actors: tried.map(actor => puzzle.actors[actor]),
    }
  }

  none
}

// Finds the slot an actor, moving others along if need be. `taken` has each actor's slot.
fn match_up(
  puzzle: Puzzle,
  slot: Size,
  edit taken: Map<Size, Size>,
  edit tried: Set<Size>,
) -> Bool {
  for actor, price in puzzle.slots[slot].prices {
    if price is none or not tried.add(actor) { continue }
    if not taken.has(actor) or match_up(puzzle, taken[actor], edit taken, edit tried) {
      taken[actor] = slot
      return true
    }
  }

  false
}
