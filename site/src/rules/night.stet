// What's different about tonight: who is out, and what the stage manager has said so far.
import json { Json }
import ./play { ActorId, Play, RoleId, SceneId }

// How much of somebody else's role an actor knows.
pub type Knowledge = whole_part | nothing | only(List<SceneId>)

pub table Knowledge.covers(self, scene: SceneId) -> Bool {
  :whole_part   | _ => true
  :nothing      | _ => false
  :only(scenes) | _ => scenes.has(scene)
}

// An actor in a role that isn't their own.
pub data Cover { actor: ActorId, role: RoleId }

// A question that hasn't been answered has no entry. `splits` says whether a role may be shared
// between actors, and `kept` has the optional scenes that mustn't be cut after all. `is_settled`
// says that the stage manager would rather go on with what's confirmed than answer any more.
pub data Night {
  out: Set<ActorId> = Set(),
  knows: Map<Cover, Knowledge> = Map(),
  splits: Map<RoleId, Bool> = Map(),
  kept: Set<SceneId> = Set(),
  is_settled: Bool = false,
}

pub Night is Json

pub type Question = knows(Cover) | may_split(RoleId)

pub fn Night.has_answered(self, question: Question) -> Bool {
  match question {
    :knows(cover) => @knows.has(cover)
    :may_split(role) => @splits.has(role)
  }
}

pub fn Night.answer(edit self, question: Question, is_yes: Bool) {
  match question {
    :knows(cover) => @knows[cover] = if is_yes { :whole_part } else { :nothing }
    :may_split(role) => @splits[role] = is_yes
  }
}

// Records that only these scenes of a role are known. That may come to all of it, or to none.
pub fn Night.answer_scenes(edit self, play: Play, cover: Cover, known: [SceneId]) {
  all = play.scenes_with(cover.role)
  some_of = all.filter(scene => known.has(scene))
  @knows[cover] = if some_of.is_empty() {
    :nothing
  } else if some_of == all {
    :whole_part
  } else {
    :only(some_of)
  }
}

// Answers no for everybody who is here and hasn't been asked about this role.
pub fn Night.rule_out_the_rest(edit self, play: Play, role: RoleId) {
  for actor, _ in play.actors {
    if @out.has(actor) or actor == play.roles[role].usual_actor { continue }
    _ = @knows.get_or_insert(Cover { actor, role }, :nothing)
  }
}

// Something that the stage manager has said, and can take back.
pub type Decision = answer(Question) | keep(SceneId)

pub fn Night.decisions(self) -> List<Decision> {
  @knows.map((cover, _) => Decision.answer(:knows(cover)))
    + @splits.map((role, _) => Decision.answer(:may_split(role)))
    + @kept.map(scene => Decision.keep(scene))
}

// Whether a decision rules something out.
pub fn Night.is_refusal(self, decision: Decision) -> Bool {
  match decision {
    :answer(:knows(cover)) => @knows[cover] is not :whole_part
    :answer(:may_split(role)) => not @splits[role]
    :keep(_) => true
  }
}

pub fn Night.take_back(edit self, decision: Decision) {
  match decision {
    :answer(:knows(cover)) => @knows.retain((other, _) => other != cover)
    :answer(:may_split(role)) => @splits.retain((other, _) => other != role)
    :keep(scene) => @kept.retain(other => other != scene)
  }
}

// Who knows what is still true tomorrow, but an approval was only for the night that it was given.
pub fn Night.start_another(edit self) {
  claim @out.is_empty() and @splits.is_empty() and @knows == old @knows

  self = Night { knows: @knows }
}

pub fn Night.mark_well(edit self, actor: ActorId) {
  @out.swap_remove(actor)
  if @out.is_empty() { @start_another() }
}

// Forgets whatever is about an actor, a role or a scene that's no longer in the play.
pub fn Night.tidy(edit self, play: Play) {
  @knows.retain((cover, knowledge) => {
    has_scenes = knowledge is not :only(_)
      or play.scenes_with(cover.role).any(scene => knowledge.covers(scene))
    play.actors.has(cover.actor) and play.roles.has(cover.role) and has_scenes
  })

  @splits.retain((role, _) => play.roles.has(role))
  @kept.retain(scene => play.scene(scene) is not none)
  @out.retain(actor => play.actors.has(actor))
  if @out.is_empty() { @start_another() }
}
