// Chooses the running order: the one whose cuts and recasting together cost least. A cut
// isn't always a help, since it also shortens the changes that ran through that scene.
import ../rules/casting { Appearance, Casting, appearances }
import ../rules/cutting { cuttable, lost_to_own_cuts, with_dependents }
import ../rules/night { Night }
import ../rules/play { Play, RoleId, SceneId }
import ../rules/readings
import ./bottleneck { Bottleneck }
import ./prices
import ./puzzle { Outlook, Puzzle }
import ./recast { Cost, Effort, Solution }

// As a limit on readings, this is no limit.
pub const any_number = Int.max_value()

// Returns none if there's no way, or if the effort ran out before one was found. It allows no time
// for handing over the costumes of `spares`.
pub fn best_casting(
  play: Play,
  night: Night,
  outlook: Outlook,
  edit effort: Effort,
  spares: [RoleId] = [],
  most_readings: Int = 0,
) -> Casting? {
  if not cutting.barred(play, night).is_empty() { return none }
  forced = lost_to_own_cuts(play, night)
  var search = Search { play, night, outlook, spares, most_readings, effort }

  // Cutting an interval never helps, so one goes only along with a scene that it depends on.
  undecided = cuttable(play, night)
    .filter(id => not forced.has(id) and play.scene(id)?.is_interval() == false)
  search.explore(forced, undecided)
  effort = search.effort
  search.best
}

// The best of the castings with the fewest readings, for when none has been found without any.
pub fn best_with_books(
  play: Play,
  night: Night,
  outlook: Outlook,
  most_readings: Int,
  edit effort: Effort,
) -> Casting? {
  if not has_a_reader(play, night, outlook) { return none }
  var best: Casting? = none, allowed = most_readings
  while allowed > 0 {
    // Some effort is held back, since one reading fewer is worth more than any saving in price.
    found = effort.lend(
      2,
      share => best_casting(play, night, outlook, edit share, most_readings: allowed),
    ) else break
    allowed = readings.all(play, night, found).size - 1
    best = found
  }

  best
}

fn has_a_reader(play: Play, night: Night, outlook: Outlook) -> Bool {
  night.knows.any((cover, _) => {
    (night.reads.get(cover) else (outlook is :hopeful))
      and night.is_refusal(play, :knowledge(cover))
  })
}

// Looks for a bottleneck that no cut or spare costume could clear.
pub fn unavoidable_bottleneck(play: Play, night: Night) -> Bottleneck? {
  tonight = unavoidable_appearances(play, night)
  spares = play.roles.keys()
  bottleneck.find(Puzzle(play, night, :hopeful, tonight, spares: spares, most_readings: any_number))
}

// The entrances that are made whatever else is cut.
pub fn unavoidable_appearances(play: Play, night: Night) -> List<Appearance> {
  appearances_without(play, lost_to_own_cuts(play, night), cuttable(play, night))
}

// The `emptied` scenes take their usual time but need no actors. That's kinder than either playing
// or cutting them, so if it can't be cast then no choice about them can.
fn appearances_without(play: Play, cuts: Set<SceneId>, emptied: [SceneId]) -> List<Appearance> {
  appearances(play, cuts).filter(it => not emptied.has(it.part.scene))
}

type Search {
  play: read Play,
  night: read Night,
  outlook: Outlook,
  spares: [RoleId],
  most_readings: Int,
  effort: Effort,
  best: Casting? = none,
  lowest: Cost = Cost { price: Int.max_value() },
}

fn Search.puzzle(self, cuts: Set<SceneId>, emptied: [SceneId]) -> Puzzle {
  tonight = appearances_without(@play, cuts, emptied)
  Puzzle(@play, @night, @outlook, tonight, spares: @spares, most_readings: @most_readings)
}

// Tries these cuts, and then these along with some of the `undecided` scenes.
fn Search.explore(edit self, cuts: Set<SceneId>, undecided: [SceneId]) {
  puzzle = @puzzle(cuts, [])
  if puzzle.slots.is_empty() { return }  // Nothing is left to play.
  if @improve(puzzle, cuts, 0) is some(found) {
    @best = Casting { cuts, cast: puzzle.cast(found.holders) }
    @lowest = found.cost.plus(@price_of(cuts))
  }

  @cut_more(cuts, undecided)
}

// The longest scene is tried in the show first, so that a small loss is found early.
fn Search.cut_more(edit self, cuts: Set<SceneId>, undecided: [SceneId]) {
  scene = undecided.first() else return
  one_more = undecided.map(id => @price_of(Set.of([id]))).min() else 0
  if @improve(@puzzle(cuts, undecided), cuts, one_more) is none { return }

  @cut_more(cuts, undecided.filter(other => not with_dependents(@play, other).has(scene)))

  going = with_dependents(@play, scene)
  @explore(going.union(cuts), undecided.filter(other => not going.has(other)))
}

// Looks for a solution that beats the best so far, once these cuts and `extra` are paid for.
fn Search.improve(edit self, puzzle: Puzzle, cuts: Set<SceneId>, extra: Int) -> Solution? {
  limit = @lowest.plus(-@price_of(cuts) - extra)
  if limit <= Cost { price: 0 } { return none }

  // No one running order gets all the effort, or a hard one would hide an easy one with a cut.
  @effort.lend(2, share => recast.cheapest(puzzle, limit, edit share))
}

fn Search.price_of(self, cuts: Set<SceneId>) -> Int {
  @play.scenes.sum(scene => if cuts.has(scene.id) { prices.cut(scene) } else { 0 })
}
