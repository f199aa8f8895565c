import ../rules/casting { appearances }
import ../rules/night { Cover, Night }
import ../rules/sketch { actor, add_scene, role }
import ../test_support/worlds { every_choice, small_world }
import ./puzzle { Outlook }

const no_limit = Cost { price: Int.max_value() }

// What these holders cost, or none if they break the puzzle's rules.
fn total_price(puzzle: Puzzle, holders: [Size]) -> Int? {
  var total = 0, seen = List<(Size, Size)>()
  for at, slot in puzzle.slots {
    price = try slot.prices[holders[at]]
    if slot.rivals.any(rival => holders[rival] == holders[at]) { return none }
    total += slot.extras[holders[at]]
    if seen.has((slot.role, holders[at])) { continue }
    if seen.any(it => it.0 == slot.role) { total += puzzle.split_prices[slot.role] }
    total += price
    seen.push((slot.role, holders[at]))
  }

  total
}

test "the search finds as cheap a casting as trying them all does" (seed: u32, outlook: Outlook) {
  (play, night) = small_world(seed)
  puzzle = Puzzle(play, night, outlook, appearances(play, Set()))
  all = every_choice(puzzle.slots.size, puzzle.actors.size)
  lowest = all.filter_map(holders => total_price(puzzle, holders)).min()

  var effort = Effort { steps_left: 100_000 }
  match cheapest(puzzle, no_limit, edit effort) {
    some(found) =>
      expect found.cost.price == lowest and total_price(puzzle, found.holders) == lowest
    none => expect lowest is none
  }
}

test "a search that runs out of effort says so" {
  (play, _) = small_world(1)
  var effort = Effort { steps_left: 0 }
  puzzle = Puzzle(play, Night {}, :hopeful, appearances(play, Set()))
  expect cheapest(puzzle, no_limit, edit effort) is none and effort.has_run_out
}

test "the usual actor of a split role gives up only the scenes that they have to" {
  var play =
    sketch.company("Split", [("Ann", [("Queen", 0)]), ("Bo", [("Page", 0)]), ("Cy", [("Cook", 0)])])
  add_scene(edit play, "Throne", "1", ["Queen", "Page"])
  add_scene(edit play, "Errand", "1", ["Page"])
  add_scene(edit play, "Kitchen", "1", ["Page", "Cook"])
  var night = Night {
    out: Set.of([actor(play, "Ann")]),
    splits: Map.of_pairs([(role(play, "Page"), true)]),
  }

  for (name, part) in [("Bo", "Queen"), ("Cy", "Page")] {
    night.answer(play, :knows(Cover { actor: actor(play, name), role: role(play, part) }), true)
  }

  puzzle = Puzzle(play, night, :confirmed_only, appearances(play, Set()))
  var effort = Effort { steps_left: 1000 }
  found = cheapest(puzzle, Cost { price: 1000 }, edit effort) else panic("no casting")
  expect found.holders.map(at => play.actors[puzzle.actors[at]]) == ["Bo", "Cy", "Bo", "Bo", "Cy"]
}
