// Finds the cheapest way to fill a puzzle's slots. It starts from the usual casting and touches
// only what it has to: a missing actor's slots are open, and giving one to somebody opens whichever
// of their own it clashes with.
import ./bottleneck
import ./puzzle { Puzzle }

// How many more steps the search may take. Casting is as hard as coloring a graph, so without a
// limit an unlucky play could freeze the page. A search that `is_hasty` moves on to dearer castings
// without first ruling out all the cheaper ones.
pub data Effort { steps_left: Int, is_hasty: Bool = false, has_run_out: Bool = false }

fn Effort.spend(edit self, steps: Int) -> Bool {
  @steps_left -= steps
  if @steps_left < 0 { @has_run_out = true }
  not @has_run_out
}

// Lets `work` have one of this many equal parts of what's left, and takes back what it doesn't use.
pub fn Effort.lend<R>(edit self, parts: Int, work: fn(edit Effort) -> R) -> R {
  allowed = @steps_left / parts
  var share = Effort { steps_left: allowed, is_hasty: @is_hasty }
  outcome = work(edit share)
  @steps_left -= allowed - share.steps_left
  if share.has_run_out { @has_run_out = true }
  outcome
}

const first_ceiling = 100

// The time that's spent on stage with a book only decides between equal prices.
pub data Cost { price: Int, read_time: Int = 0 }

pub Cost is Ordered

pub fn Cost.plus(self, price: Int, read_time: Int = 0) -> Cost {
  Cost { price: @price + price, read_time: @read_time + read_time }
}

// `holders` has each slot's actor.
pub data Solution { holders: List<Size>, cost: Cost }

// Returns the cheapest solution that costs less than `limit`. If the effort runs out, it returns
// the best that it had found.
pub fn cheapest(puzzle: Puzzle, limit: Cost, edit effort: Effort) -> Solution? {
  // Setting a puzzle up takes about as long as a step for each slot.
  if not effort.spend(puzzle.slots.size) or bottleneck.find(puzzle) is not none { return none }

  // A low ceiling keeps the search from wandering down long chains of swaps before it has tried the
  // short ones.
  var ceiling = Cost { price: first_ceiling }
  loop {
    var search = Search(puzzle, min(ceiling, limit))
    effort.lend(
      if effort.is_hasty { 4 } else { 1 },
      share => search.explore(puzzle, Cost { price: 0 }, edit share),
    )
    could_go_higher = search.has_hit_ceiling and ceiling < limit and effort.steps_left >= 0
    if search.best is not none or not could_go_higher { return search.best }
    ceiling.price += ceiling.price / 2
  }
}

// `blocks` counts, for each slot and actor, the rival slots that the actor has been given.
// `players` has, for each role, the actor of each slot that has been given out, and `readers` has
// those of the slots that are read.
type Search {
  holders: List<Size?>,
  blocks: List<List<Int>>,
  players: List<List<Size>>,
  readers: List<List<Size>>,
  readings_left: Int,
  is_always_open: List<Bool>,
  ceiling: Cost,
  has_hit_ceiling: Bool = false,
  best: Solution? = none,
}

fn Search.new(puzzle: Puzzle, ceiling: Cost) -> Search {
  Search {
    holders: puzzle.slots.map(_ => none),
    blocks: puzzle.slots.map(_ => List.filled(puzzle.actors.size, 0)),
    players: puzzle.split_prices.map(_ => List<Size>()),
    readers: puzzle.split_prices.map(_ => List<Size>()),
    readings_left: puzzle.most_readings,
    // The usual casting can clash with itself, as when a cut has shortened a change.
    is_always_open: puzzle.slots.map(slot => {
      slot.rivals.any(rival => puzzle.slots[rival].usual_actor == slot.usual_actor)
    }),
    ceiling,
  }
}

fn Search.explore(edit self, puzzle: Puzzle, spent: Cost, edit effort: Effort) {
  if not effort.spend(1) { return }
  match @survey(puzzle) {
    :dead_end => {}
    :complete => if @can_afford(spent) { @keep_as_best(puzzle, spent) }
    :choose(slot, least, least_for_role) => for (actor, price) in @choices(puzzle, slot) {
      to_come = least.price - least_for_role + max(price, least_for_role)
      if not @can_afford(spent.plus(to_come, read_time: least.read_time)) { continue }
      @give(puzzle, slot, actor)
      @explore(
        puzzle,
        spent.plus(price, read_time: puzzle.slots[slot].read_time(actor)),
        edit effort,
      )
      @take_back(puzzle, slot, actor)
    }
  }
}

fn Search.can_afford(edit self, total: Cost) -> Bool {
  if total >= @ceiling { @has_hit_ceiling = true }
  total < @ceiling
}

fn Search.keep_as_best(edit self, puzzle: Puzzle, spent: Cost) {
  @ceiling = spent
  holders = List.filled_by(puzzle.slots.size, at => {
    @holders[at] else puzzle.slots[at].usual_actor else panic("a slot with no actor is open")
  })

  @best = Solution { holders: handed_back(puzzle, holders), cost: spent }
}

// The price doesn't say how a split role is divided, so its usual actor gets every scene they can.
fn handed_back(puzzle: Puzzle, holders: [Size]) -> List<Size> {
  var kept_roles = Set<Size>(), fairer = holders.list()
  for at, slot in puzzle.slots {
    if holders[at] == slot.usual_actor { kept_roles.add(slot.role) }
  }

  for at, slot in puzzle.slots {
    usual = slot.usual_actor else continue
    if kept_roles.has(slot.role) and not slot.rivals.any(rival => fairer[rival] == usual) {
      fairer[at] = usual
    }
  }

  fairer
}

// `slot` is the open one with the fewest choices. Filling all the open slots will cost at least
// `least`, of which `least_for_role` is for this slot's role.
type Survey = dead_end | complete | choose(slot: Size, least: Cost, least_for_role: Int)

fn Search.survey(self, puzzle: Puzzle) -> Survey {
  var least = List.filled(@players.size, 0), hardest: Size? = none, fewest = Int.max_value()
  for at, slot in puzzle.slots {
    if not @is_open(puzzle, at) { continue }
    var count = 0, lowest = Int.max_value()
    for actor in 0..puzzle.actors.size {
      lowest = min(lowest, @price(puzzle, at, actor) else continue)
      count += 1
    }

    if count == 0 { return :dead_end }
    least[slot.role] = max(least[slot.role], lowest)
    if count < fewest { (hardest, fewest) = (at, count) }
  }

  slot = hardest else return :complete
  read_time = if puzzle.most_readings == 0 {
    0
  } else {
    @least_to_read(puzzle) else return :dead_end
  }

  :choose(slot, Cost { price: least.sum(), read_time }, least[puzzle.slots[slot].role])
}

// The least time that the open slots will have a book on stage. It's none if they'd take more
// readings than are left.
fn Search.least_to_read(self, puzzle: Puzzle) -> Int? {
  var total = 0, short_of_a_reader = Set<Size>()
  for at, slot in puzzle.slots {
    if not @is_open(puzzle, at) { continue }
    var shortest = Int.max_value()
    for actor in 0..puzzle.actors.size {
      if @price(puzzle, at, actor) is not none { shortest = min(shortest, slot.read_time(actor)) }
      if shortest == 0 { break }
    }

    total += shortest
    if shortest > 0 and @readers[slot.role].is_empty() { short_of_a_reader.add(slot.role) }
  }

  if short_of_a_reader.size > @readings_left { none } else { total }
}

// A slot that isn't open or given out stays with its usual actor.
fn Search.is_open(self, puzzle: Puzzle, at: Size) -> Bool {
  if @holders[at] is not none { return false }
  slot = puzzle.slots[at]
  usual = slot.usual_actor else return true
  @is_always_open[at] or @blocks[at][usual] > 0 or not @players[slot.role].is_empty()
}

fn Search.price(self, puzzle: Puzzle, at: Size, actor: Size) -> Int? {
  if @blocks[at][actor] > 0 { return none }
  slot = puzzle.slots[at]
  to_join = try slot.prices[actor]
  players = @players[slot.role]
  var extra = slot.extras[actor]
  if puzzle.most_readings > 0
      and slot.readings[actor] is some(reading)
      and not @readers[slot.role].has(actor) {
    if @readings_left == 0 { return none }
    extra += reading.price
  }

  if players.is_empty() { return extra + to_join }
  if players.has(actor) { extra } else { extra + to_join + puzzle.split_prices[slot.role] }
}

// The actors who could take a slot, with their prices. Those who would have to give up nothing come
// first.
fn Search.choices(self, puzzle: Puzzle, at: Size) -> List<(Size, Int)> {
  var found = List<(Size, Int)>()
  for actor in 0..puzzle.actors.size {
    found.push((actor, @price(puzzle, at, actor) else continue))
  }

  found.sorted_by(((actor, price)) => {
    (
      puzzle.slots[at].rivals.count(
        rival => puzzle.slots[rival].usual_actor == actor and @holders[rival] is none
      ),
      price,
      puzzle.slots[at].read_time(actor),
    )
  })
}

fn Search.give(edit self, puzzle: Puzzle, at: Size, actor: Size) {
  @holders[at] = actor
  @players[puzzle.slots[at].role].push(actor)
  for rival in puzzle.slots[at].rivals { @blocks[rival][actor] += 1 }

  if puzzle.slots[at].readings[actor] is none { return }
  edit readers = @readers[puzzle.slots[at].role]
  if not readers.has(actor) { @readings_left -= 1 }
  readers.push(actor)
}

fn Search.take_back(edit self, puzzle: Puzzle, at: Size, actor: Size) {
  @holders[at] = none
  _ = @players[puzzle.slots[at].role].pop()
  for rival in puzzle.slots[at].rivals { @blocks[rival][actor] -= 1 }

  if puzzle.slots[at].readings[actor] is none { return }
  edit readers = @readers[puzzle.slots[at].role]
  _ = readers.pop()
  if not readers.has(actor) { @readings_left += 1 }
}
