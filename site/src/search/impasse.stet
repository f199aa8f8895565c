// Works out why no casting is left.
import ../rules/handovers
import ../rules/handovers { Handover }
import ../rules/night { Night }
import ../rules/play { Play, RoleId, Scene, SceneId }
import ../rules/readings
import ./bottleneck { Bottleneck }
import ./cuts
import ./recast { Effort }

// The show could go on if the `handovers` had more time, or else if the scenes in `bans` allowed
// books. If it `would_be_empty`, the only way left is to cut every scene that has somebody in it.
// If it `is_all_cut`, the stage manager's own cuts have done that.
// `barred_cuts` has those of the stage manager's cuts that would lose a scene which has to stay.
// There may be no simple reason at all.
pub data Impasse {
  barred_cuts: List<SceneId> = [],
  bottleneck: Bottleneck? = none,
  handovers: List<Handover> = [],
  bans: List<SceneId> = [],
  would_be_empty: Bool = false,
  is_all_cut: Bool = false,
}

// A search that `was_cut_short` may have missed a casting, so then only a bottleneck is certain.
pub fn explain(play: Play, night: Night, was_cut_short: Bool, steps: Int) -> Impasse {
  barred_cuts = night.cut.keys().filter(id => not cuts.must_stay(play, night, id).is_empty())
  if is_all_cut(play, night) {
    return Impasse { barred_cuts, would_be_empty: true, is_all_cut: true }
  }

  if not barred_cuts.is_empty() { return Impasse { barred_cuts } }
  bottleneck = cuts.unavoidable_bottleneck(play, night)
  if bottleneck is none and was_cut_short { return Impasse {} }
  var effort = Effort { steps_left: steps, is_hasty: true }
  bans = effort.lend(2, share => bans_in_the_way(play, night, edit share))
  if bottleneck is not none { return Impasse { bottleneck, bans } }
  cuttable = cuts.cuttable(play, night)
  Impasse {
    handovers: in_the_way(play, night, edit effort),
    bans,
    would_be_empty: play.scenes.all(scene => scene.is_interval() or cuttable.has(scene.id)),
  }
}

fn is_all_cut(play: Play, night: Night) -> Bool {
  gone = cuts.cuts_made(play, night)
  acted = play.scenes.filter(scene => not scene.is_interval())
  not acted.is_empty() and acted.all(scene => gone.has(scene.id))
}

fn in_the_way(play: Play, night: Night, edit effort: Effort) -> List<Handover> {
  var found = rushed(play, night, play.roles.keys(), edit effort) else return []

  // That casting may rush a costume only because it's cheaper, so each is tried without its spare.
  for role in roles_in(found) {
    if not roles_in(found).has(role) { continue }
    others = roles_in(found).filter(other => other != role)
    if others.is_empty() { break }
    found = rushed(play, night, others, edit effort) else continue
  }

  found
}

// The handovers that are short of time, in a casting that would work with these spare costumes.
fn rushed(play: Play, night: Night, spares: [RoleId], edit effort: Effort) -> List<Handover>? {
  casting = try cuts.best_casting(
    play,
    night,
    :hopeful,
    edit effort,
    spares: spares,
    most_readings: cuts.any_number,
  )
  handovers.all(play, casting).filter(it => it.spare() < 0)
}

fn roles_in(found: [Handover]) -> List<RoleId> { Set.of(found.map(it => it.to.part.role)).keys() }

fn bans_in_the_way(play: Play, night: Night, edit effort: Effort) -> List<SceneId> {
  all = play.scenes.filter(scene => scene.bans_books).map(scene => scene.id)
  var found = read_anyway(play, night, all, edit effort) else return []

  // As with the costumes, each is tried with its ban back in force.
  for scene in all {
    if not found.has(scene) { continue }
    found =
      read_anyway(play, night, found.filter(other => other != scene), edit effort) else continue
  }

  found
}

// Those of the `lifted` scenes that are read, in a casting that would work if they allowed books.
fn read_anyway(play: Play, night: Night, lifted: [SceneId], edit effort: Effort) -> List<SceneId>? {
  if lifted.is_empty() { return none }
  var lenient = copy play
  for scene in play.scenes {
    if lifted.has(scene.id) {
      lenient.save_scene(Scene { ..copy scene, bans_books: false })
    }
  }

  casting =
    try cuts.best_casting(lenient, night, :hopeful, edit effort, most_readings: cuts.any_number)
  read = readings.all(lenient, night, casting).flat_map(share => share.scenes)
  lifted.filter(scene => read.has(scene))
}
