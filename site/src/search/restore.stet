// Puts back the scenes that a casting has cut for nothing, as one from a search that was cut short
// may have. Nobody gives up a part for that, and nobody new takes up the book.
import ../rules/casting { Casting, appearances }
import ../rules/cutting
import ../rules/night { Night }
import ../rules/play { ActorId, Play, RoleId, SceneId }
import ../rules/readings
import ./clashes { Stint, rush_actor_or_costume }
import ./cuts
import ./puzzle { Outlook, Puzzle }
import ./recast { Cost, Effort }

// This is ample for casting one scene.
const steps_for_a_scene = 300

// The longest go back first. Each gives others more time to change, so it goes round again.
pub fn needless_cuts(play: Play, night: Night, outlook: Outlook, take casting: Casting) -> Casting {
  forced = cutting.lost_to_own_cuts(play, night)
  candidates =
    cutting.cuttable(play, night).filter(id => casting.cuts.has(id) and not forced.has(id))
  dependents = Map.of(candidates, id => (id, cutting.with_dependents(play, id)))
  readers = readings.all(play, night, casting).map(it => (it.actor, it.role))
  loop {
    before = casting.cuts.size
    for id in candidates {
      if not casting.cuts.has(id) { continue }
      needed = candidates.filter(other => casting.cuts.has(other) and dependents[other].has(id))
      casting = with_scenes(play, night, outlook, casting, readers, needed) else continue
    }

    if casting.cuts.size == before { return casting }
  }
}

// Playing more scenes never shortens anybody's change, so only their own entrances can clash.
fn with_scenes(
  play: Play,
  night: Night,
  outlook: Outlook,
  casting: Casting,
  readers: [(ActorId, RoleId)],
  scenes: [SceneId],
) -> Casting? {
  fewer = Set.of(casting.cuts.keys().filter(id => not scenes.has(id)))
  tonight = appearances(play, fewer)
  others = tonight.filter_map(it => Stint.of(it, try casting.cast.get(it.part)))
  added = tonight.filter(it => scenes.has(it.part.scene))

  var puzzle = Puzzle(play, night, outlook, added, most_readings: cuts.any_number)
  for edit slot in puzzle.slots {
    role = slot.appearances[0].part.role
    players = others.filter(it => it.role == role).map(it => it.actor)
    for at, actor in puzzle.actors {
      if slot.prices[at] is none { continue }
      is_allowed = (players.is_empty() or players.has(actor) or night.splits.get(role) == true)
        and (slot.readings[at] is none or readers.has((actor, role)))
        and not slot.appearances.any(
          it => others.any(other => rush_actor_or_costume(other, Stint.of(it, actor)))
        )
      if not is_allowed {
        slot.prices[at] = none
        if slot.usual_actor == at { slot.usual_actor = none }
      } else if players.has(actor) {
        slot.prices[at] = 0
      }
    }
  }

  var effort = Effort { steps_left: steps_for_a_scene }, cast = copy casting.cast
  found = try recast.cheapest(puzzle, Cost { price: Int.max_value() }, edit effort)
  for part, actor in puzzle.cast(found.holders) { cast[part] = actor }
  Casting { cuts: fewer, cast }
}
