// Works out why no casting is left.
import ../rules/cutting
import ../rules/handovers
import ../rules/handovers { Handover }
import ../rules/night { Night }
import ../rules/play { Play, RoleId, Scene, SceneId }
import ../rules/readings
import ./bottleneck { Bottleneck }
import ./cuts
import ./recast { Effort }

// Where a kind has them, the show could go on if the `handovers` had more time, or else if the
// scenes in `bans` allowed books.
pub type Impasse =
  // The stage manager's own cuts leave nothing to play. Some of their others may be `barred`.
  | all_cut(barred: List<SceneId>)
  // These cuts of theirs would lose a scene that has to stay.
  | barred_cuts(List<SceneId>)
  // No scene has anybody in it.
  | blank_play
  | bottleneck(Bottleneck, bans: List<SceneId>)
  // The search reached its limit, so there may be a casting after all.
  | gave_up
  // The only way left is to cut every scene that has somebody in it.
  | would_be_empty(handovers: List<Handover>, bans: List<SceneId>)
  // Nothing else is in the way, and at least one of the lists has something in it.
  | near_miss(handovers: List<Handover>, bans: List<SceneId>)
  | no_simple_reason

pub table Impasse.bans(self) -> List<SceneId> {
  :bottleneck(_, bans) or :would_be_empty(_, bans) or :near_miss(_, bans) => bans
  else => []
}

// The kinds are tried in order. Those before `:gave_up` are certain even if the search
// `was_cut_short`.
pub fn explain(play: Play, night: Night, was_cut_short: Bool, steps: Int) -> Impasse {
  barred = cutting.barred(play, night)
  if is_all_cut(play, night) { return :all_cut(barred) }
  if not barred.is_empty() { return :barred_cuts(barred) }
  if play.scenes.all(scene => scene.is_interval()) { return :blank_play }

  bottleneck = cuts.unavoidable_bottleneck(play, night)
  if bottleneck is none and was_cut_short { return :gave_up }
  var effort = Effort { steps_left: steps, is_hasty: true }
  bans = effort.lend(2, share => bans_in_the_way(play, night, edit share))
  if bottleneck is some(found) { return :bottleneck(found, bans) }

  handovers = handovers_in_the_way(play, night, edit effort)
  cuttable = cutting.cuttable(play, night)
  if play.scenes.all(scene => scene.is_interval() or cuttable.has(scene.id)) {
    return :would_be_empty(handovers, bans)
  }

  if handovers.is_empty() and bans.is_empty() {
    :no_simple_reason
  } else {
    :near_miss(handovers, bans)
  }
}

fn is_all_cut(play: Play, night: Night) -> Bool {
  gone = cutting.lost_to_unbarred_cuts(play, night)
  acted = play.scenes.filter(scene => not scene.is_interval())
  not acted.is_empty() and acted.all(scene => gone.has(scene.id))
}

fn handovers_in_the_way(play: Play, night: Night, edit effort: Effort) -> List<Handover> {
  var found = rushed(play, night, play.roles.keys(), edit effort) else return []

  // That casting may rush a costume only because it's cheaper, so each is tried without its spare.
  for role in roles_in(found) {
    if not roles_in(found).has(role) { continue }
    others = roles_in(found).filter(other => other != role)
    if others.is_empty() { break }
    found = rushed(play, night, others, edit effort) else continue
  }

  found
}

// The handovers that are short of time, in a casting that would work with these spare costumes.
fn rushed(play: Play, night: Night, spares: [RoleId], edit effort: Effort) -> List<Handover>? {
  casting = try cuts.best_casting(
    play,
    night,
    :hopeful,
    edit effort,
    spares: spares,
    most_readings: cuts.any_number,
  )
  handovers.all(play, casting).filter(it => it.spare() < 0)
}

fn roles_in(found: [Handover]) -> List<RoleId> { Set.of(found.map(it => it.to.part.role)).keys() }

fn bans_in_the_way(play: Play, night: Night, edit effort: Effort) -> List<SceneId> {
  all = play.scenes.filter(scene => scene.bans_books).map(scene => scene.id)
  var found = read_anyway(play, night, all, edit effort) else return []

  // As with the costumes, each is tried with its ban back in force.
  for scene in all {
    if not found.has(scene) { continue }
    found =
      read_anyway(play, night, found.filter(other => other != scene), edit effort) else continue
  }

  found
}

// Those of the `lifted` scenes that are read, in a casting that would work if they allowed books.
fn read_anyway(play: Play, night: Night, lifted: [SceneId], edit effort: Effort) -> List<SceneId>? {
  if lifted.is_empty() { return none }
  var lenient = copy play
  for scene in play.scenes {
    if lifted.has(scene.id) {
      lenient.save_scene(Scene { ..copy scene, bans_books: false })
    }
  }

  casting =
    try cuts.best_casting(lenient, night, :hopeful, edit effort, most_readings: cuts.any_number)
  read = readings.all(lenient, night, casting).flat_map(share => share.scenes)
  lifted.filter(scene => read.has(scene))
}
