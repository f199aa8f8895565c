// Works out why no casting is left.
import ../rules/handovers
import ../rules/handovers { Handover }
import ../rules/night { Night }
import ../rules/play { Play, RoleId }
import ./bottleneck { Bottleneck }
import ./cuts
import ./recast { Effort }

// The show could go on if the `handovers` had more time. If it `would_be_empty`, the only way left
// is to cut every scene that has somebody in it. There may be no simple reason at all.
pub data Impasse {
  bottleneck: Bottleneck? = none,
  handovers: List<Handover> = [],
  would_be_empty: Bool = false,
}

// A search that `was_cut_short` may have missed a casting, so then only a bottleneck is certain.
pub fn explain(play: Play, night: Night, was_cut_short: Bool, steps: Int) -> Impasse {
  bottleneck = cuts.unavoidable_bottleneck(play, night)
  if bottleneck is not none or was_cut_short { return Impasse { bottleneck } }
  var effort = Effort { steps_left: steps, is_hasty: true }
  cuttable = cuts.cuttable(play, night)
  Impasse {
    handovers: in_the_way(play, night, edit effort),
    would_be_empty: play.scenes.all(scene => scene.is_interval() or cuttable.has(scene.id)),
  }
}

fn in_the_way(play: Play, night: Night, edit effort: Effort) -> List<Handover> {
  var found = rushed(play, night, play.roles.keys(), edit effort) else return []

  // That casting may rush a costume only because it's cheaper, so each is tried without its spare.
  for role in roles_in(found) {
    if not roles_in(found).has(role) { continue }
    others = roles_in(found).filter(other => other != role)
    if others.is_empty() { break }
    found = rushed(play, night, others, edit effort) else continue
  }

  found
}

// The handovers that are short of time, in a casting that would work with these spare costumes.
fn rushed(play: Play, night: Night, spares: [RoleId], edit effort: Effort) -> List<Handover>? {
  casting = try cuts.best_casting(
    play,
    night,
    :hopeful,
    edit effort,
    spares: spares,
    most_readings: cuts.any_number,
  )
  handovers.all(play, casting).filter(it => it.spare() < 0)
}

fn roles_in(found: [Handover]) -> List<RoleId> { Set.of(found.map(it => it.to.part.role)).keys() }
