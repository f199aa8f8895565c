// Finds a way through when there are too many sets of cuts to try. It recasts only the scenes that
// have to stay, and then takes that cast through the running order, playing or cutting each scene.
// Most choices are soon too far back to matter, so what follows them is worked out only once.
import ../rules/casting { Casting, Part }
import ../rules/cutting
import ../rules/night { Night }
import ../rules/play { ActorId, Play, Scene, SceneId }
import ./clashes { Stint, rush_actor_or_costume }
import ./cuts
import ./prices
import ./puzzle { Outlook, Puzzle }
import ./recast { Cost, Effort }

// Nobody reads in it. Each of the two stages may take this many `steps`.
pub fn casting(play: Play, night: Night, outlook: Outlook, steps: Int) -> Casting? {
  var cast = try least_recasting(play, night, outlook, steps)
  stints = play.scenes.map(scene => stints_in(play, scene, cast))
  dependents = Map.of(play.scenes, scene => (scene.id, cutting.with_dependents(play, scene.id)))

  var lost = cutting.lost_to_own_cuts(play, night)
  for at, scene in play.scenes {
    if stints[at] is none { lost = lost.union(dependents[scene.id]) }
  }

  cuttable = Set.of(cutting.cuttable(play, night))
  if not lost.all(id => cuttable.has(id)) { return none }
  fates = play.scenes.map(it => {
    if lost.has(it.id) { Fate.cut } else if cuttable.has(it.id) { :open } else { :played }
  })

  var walk = Walk {
    scenes: play.scenes,
    stints,
    dependents,
    longest_change: play.roles.map((_, role) => Int(role.change)).max() else 0,
    steps_left: steps,
  }

  gone = Set.of((try walk.cheapest(Point { fates })).scenes)
  cast.retain((part, _) => not gone.has(part.scene))
  Casting { cuts: gone, cast }
}

// A role that needs a cover in the scenes which have to stay has no actor in the others.
fn least_recasting(play: Play, night: Night, outlook: Outlook, steps: Int) -> Map<Part, ActorId>? {
  puzzle = Puzzle(play, night, outlook, cuts.unavoidable_appearances(play, night))
  var effort = Effort { steps_left: steps }
  found = try recast.cheapest(puzzle, Cost { price: Int.max_value() }, edit effort)

  var cast = puzzle.cast(found.holders)
  covered = Set.of(
    cast
      .filter((part, actor) => play.roles[part.role].usual_actor != actor)
      .map((part, _) => part.role)
  )
  for part, actor in Casting.usual(play).cast {
    if not night.out.has(actor) and not covered.has(part.role) { cast[part] = actor }
  }

  cast
}

// They're timed from the top of the scene. It's none if this cast can't play it at all.
fn stints_in(play: Play, scene: Scene, cast: Map<Part, ActorId>) -> List<Stint>? {
  var found = List<Stint>()
  for it in scene.entrances {
    actor = try cast.get(Part { scene: scene.id, role: it.role })
    found.push(Stint {
      actor,
      role: it.role,
      on: it.on,
      off: it.off,
      change: play.roles[it.role].change,
    })
  }

  if any_rush(found, found) { none } else { found }
}

fn any_rush(some_stints: [Stint], others: [Stint]) -> Bool {
  some_stints.any(one => others.any(other => rush_actor_or_costume(one, other)))
}

type Fate = played | cut | open

// All that the rest of the evening depends on, at the top of a scene. `fates` has one for that
// scene and each after it, and `recent` has the entrances that could still be in a change's way.
data Point { fates: List<Fate>, recent: List<Stint> = [], has_played: Bool = false }

data Loss { price: Int = 0, scenes: List<SceneId> = [] }

type Walk {
  scenes: [Scene],
  stints: List<List<Stint>?>,
  dependents: Map<SceneId, Set<SceneId>>,
  longest_change: Int,
  steps_left: Int,
  known: Map<Point, Loss?> = Map(),
}

// The cheapest cuts from here on. If the steps run out, it's the best that it had found.
fn Walk.cheapest(edit self, point: Point) -> Loss? {
  if point.fates.is_empty() {
    return if point.has_played { Loss {} } else { none }
  }

  if @known.get(point) is some(loss) { return loss }
  if @steps_left <= 0 { return none }
  @steps_left -= 1

  at = @scenes.size - point.fates.size
  var best = @after_playing(point, at)
  if @after_cutting(point, at) is some(loss) and loss.price < (best?.price else Int.max_value()) {
    best = loss
  }

  @known[point] = best
  best
}

fn Walk.after_playing(edit self, point: Point, at: Size) -> Loss? {
  (scene, own) = (@scenes[at], try @stints[at])
  if point.fates[0] == :cut or any_rush(own, point.recent) { return none }
  recent = (point.recent + own)
    .map(it => Stint { ..it, on: it.on - scene.length, off: it.off - scene.length })
    .filter(it => it.off + @longest_change > 0)
  fates = @settled(point, at, :played, later => @dependents[later].has(scene.id))
  @cheapest(Point { fates, recent, has_played: point.has_played or not scene.is_interval() })
}

fn Walk.after_cutting(edit self, point: Point, at: Size) -> Loss? {
  if point.fates[0] == :played { return none }
  scene = @scenes[at]
  fates = @settled(point, at, :cut, later => @dependents[scene.id].has(later))
  rest = try @cheapest(Point { ..point, fates })
  Loss { price: prices.cut(scene) + rest.price, scenes: [scene.id] + rest.scenes }
}

// The fates of the later scenes, once those that are tied to this one have been given its `fate`.
fn Walk.settled(
  self,
  point: Point,
  at: Size,
  fate: Fate,
  is_tied: fn(SceneId) -> Bool,
) -> List<Fate> {
  List.filled_by(point.fates.size - 1, ahead => {
    if is_tied(@scenes[at + 1 + ahead].id) { fate } else { point.fates[1 + ahead] }
  })
}
