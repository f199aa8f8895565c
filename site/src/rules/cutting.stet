// Which scenes may be cut tonight, and which others go with them.
import ./night { Night }
import ./play { Play, Scene, SceneId }

// The scene, and all that would have to be cut along with it.
pub fn with_dependents(play: Play, id: SceneId) -> Set<SceneId> {
  var found = Set.of([id])
  while play.scenes.first_where(scene => depends_on(scene, found)) is some(dependent) {
    found.add(dependent.id)
  }

  found
}

fn depends_on(scene: Scene, others: Set<SceneId>) -> Bool {
  not others.has(scene.id) and scene.needs.any(needed => others.has(needed))
}

// Those that would go with this scene, itself included, but are required or kept.
pub fn must_stay(play: Play, night: Night, id: SceneId) -> List<SceneId> {
  with_dependents(play, id).keys().filter(other => not may_go(play, night, other))
}

fn can_cut(play: Play, night: Night, id: SceneId) -> Bool {
  with_dependents(play, id).all(other => may_go(play, night, other))
}

fn may_go(play: Play, night: Night, id: SceneId) -> Bool {
  play.scene(id)?.is_optional == true and not night.kept.has(id)
}

// The scenes that can be cut, longest first.
pub fn cuttable(play: Play, night: Night) -> List<SceneId> {
  play.scenes
    .filter(scene => can_cut(play, night, scene.id))
    .sorted_by(scene => -Int(scene.length))
    .map(scene => scene.id)
}

// Those of the stage manager's own cuts that can't be made.
pub fn barred(play: Play, night: Night) -> List<SceneId> {
  night.cut.keys().filter(id => not can_cut(play, night, id))
}

// The scenes that the stage manager's own cuts take out, whether or not those are barred.
pub fn lost_to_own_cuts(play: Play, night: Night) -> Set<SceneId> {
  lost_to(play, night.cut.keys())
}

// The same, but a cut that's barred takes nothing out.
pub fn lost_to_unbarred_cuts(play: Play, night: Night) -> Set<SceneId> {
  lost_to(play, night.cut.keys().filter(id => can_cut(play, night, id)))
}

fn lost_to(play: Play, cuts: [SceneId]) -> Set<SceneId> {
  Set.of(cuts.flat_map(id => with_dependents(play, id).keys()))
}
