// What's different about tonight: who is out, and what the stage manager has said so far.
import json { Json }
import ./play { ActorId, Play, RoleId, SceneId, has_scene }

part night/recording, night/pruning, night/specs

// How much of somebody else's role an actor knows. A no to the whole part stands for any scene that
// the role gains. Every other answer is about just the scenes that it lists.
pub type Knowledge = nothing | by_scene(Map<SceneId, Bool>)

// Whether the actor knows this scene, or none if they haven't been asked.
pub table Knowledge.of_scene(self, scene: SceneId) -> Bool? {
  :nothing        | _ => false
  :by_scene(said) | _ => said.get(scene)
}

// An actor in a role that isn't their own.
pub data Cover { actor: ActorId, role: RoleId }

// A question that hasn't been answered has no entry. `splits` says whether a role may be shared
// between actors, `reads` whether a cover may go on with the book in scenes that they don't know,
// and `kept` has the optional scenes that mustn't be cut after all. `cut` has those that the stage
// manager has cut, whatever the search would choose. `is_settled` says that they would rather go on
// with what's confirmed than answer any more.
pub data Night {
  out: Set<ActorId> = Set(),
  knows: Map<Cover, Knowledge> = Map(),
  splits: Map<RoleId, Bool> = Map(),
  reads: Map<Cover, Bool> = Map(),
  kept: Set<SceneId> = Set(),
  cut: Set<SceneId> = Set(),
  is_settled: Bool = false,
}

pub Night is Json

// `knows` is about the whole part as it now is. Once that's been answered, `knows_scenes` asks
// about scenes that the answer didn't reach.
pub type Question =
  | knows(Cover)
  | knows_scenes(Cover, List<SceneId>)
  | may_split(RoleId)
  | may_read(Cover)

// Who has to be asked, or none if it's the stage manager's call.
pub table Question.cover(self) -> Cover? {
  :knows(cover) or :knows_scenes(cover, _) => cover
  :may_split(_) or :may_read(_)            => none
}

pub fn Night.knows_scene(self, cover: Cover, scene: SceneId) -> Bool? {
  (try @knows.get(cover)).of_scene(scene)
}

pub fn Night.unasked(self, cover: Cover, scenes: [SceneId]) -> List<SceneId> {
  scenes.filter(scene => @knows_scene(cover, scene) is none)
}

pub fn Night.has_answered(self, question: Question) -> Bool {
  match question {
    :knows(cover) => @knows.has(cover)
    :knows_scenes(cover, scenes) => @unasked(cover, scenes).is_empty()
    :may_split(role) => @splits.has(role)
    :may_read(cover) => @reads.has(cover)
  }
}

// Something that the stage manager has said, and can take back.
pub type Decision = knowledge(Cover) | split(RoleId) | reading(Cover) | keep(SceneId) | cut(SceneId)

pub fn Night.decisions(self) -> List<Decision> {
  @knows.map((cover, _) => Decision.knowledge(cover))
    + @splits.map((role, _) => Decision.split(role))
    + @reads.map((cover, _) => Decision.reading(cover))
    + @kept.map(scene => Decision.keep(scene))
    + @cut.map(scene => Decision.cut(scene))
}

// Whether a decision rules something out.
pub fn Night.is_refusal(self, play: Play, decision: Decision) -> Bool {
  match decision {
    :knowledge(cover) => @knows[cover] is :nothing
      or play.scenes_with(cover.role).any(scene => @knows_scene(cover, scene) == false)
    :split(role) => not @splits[role]
    :reading(cover) => not @reads[cover]
    :keep(_) | :cut(_) => true
  }
}
