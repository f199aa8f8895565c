// What's different about tonight: who is out, and what the stage manager has said so far.
import json { Json }
import ./play { ActorId, Play, RoleId, SceneId, has_scene }

// How much of somebody else's role an actor knows.
pub type Knowledge = whole_part | nothing | only(List<SceneId>)

pub table Knowledge.covers(self, scene: SceneId) -> Bool {
  :whole_part   | _ => true
  :nothing      | _ => false
  :only(scenes) | _ => scenes.has(scene)
}

// An actor in a role that isn't their own.
pub data Cover { actor: ActorId, role: RoleId }

// A question that hasn't been answered has no entry. `splits` says whether a role may be shared
// between actors, and `kept` has the optional scenes that mustn't be cut after all. `is_settled`
// says that the stage manager would rather go on with what's confirmed than answer any more.
pub data Night {
  out: Set<ActorId> = Set(),
  knows: Map<Cover, Knowledge> = Map(),
  splits: Map<RoleId, Bool> = Map(),
  kept: Set<SceneId> = Set(),
  is_settled: Bool = false,
}

pub Night is Json

pub type Question = knows(Cover) | may_split(RoleId)

pub fn Night.has_answered(self, question: Question) -> Bool {
  match question {
    :knows(cover) => @knows.has(cover)
    :may_split(role) => @splits.has(role)
  }
}

pub fn Night.answer(edit self, question: Question, is_yes: Bool) {
  match question {
    :knows(cover) => @knows[cover] = if is_yes { :whole_part } else { :nothing }
    :may_split(role) => @splits[role] = is_yes
  }
}

// Records that only these scenes of a role are known. That may come to all of it, or to none.
pub fn Night.answer_scenes(edit self, play: Play, cover: Cover, known: [SceneId]) {
  claim every scene in play.scenes {
    if scene.has(cover.role) { vouches_for(self, cover, scene.id) == known.has(scene.id) }
  }

  all = play.scenes_with(cover.role)
  some_of = all.filter(scene => known.has(scene))
  @knows[cover] = if some_of.is_empty() {
    :nothing
  } else if some_of == all {
    :whole_part
  } else {
    :only(some_of)
  }
}

// Answers no for everybody who is here and hasn't been asked about this role.
pub fn Night.rule_out_the_rest(edit self, play: Play, role: RoleId) {
  claim identical(self, Night { ..old self, knows: @knows })
  claim every cover, said in old @knows { @knows.get(cover) == said }
  claim every cover: Cover {
    if not (old @knows).has(cover) {
      @knows.get(cover)
        == if could_be_asked(self, play, role, cover) { some(Knowledge.nothing) } else { none }
    }
  }

  for actor, _ in play.actors {
    invariant every cover: Cover {
      if not (old @knows).has(cover) {
        is_done = could_be_asked(self, play, role, cover) and not _rest.has(cover.actor)
        @knows.get(cover) == if is_done { some(Knowledge.nothing) } else { none }
      }
    }

    if @out.has(actor) or actor == play.roles.get(role)?.usual_actor { continue }
    _ = @knows.get_or_insert(Cover { actor, role }, :nothing)
  }
}

spec fn could_be_asked(night: Night, play: Play, role: RoleId, cover: Cover) -> Bool {
  cover.role == role
    and play.actors.has(cover.actor)
    and not night.out.has(cover.actor)
    and cover.actor != play.roles.get(role)?.usual_actor
}

// Something that the stage manager has said, and can take back.
pub type Decision = answer(Question) | keep(SceneId)

pub fn Night.decisions(self) -> List<Decision> {
  @knows.map((cover, _) => Decision.answer(:knows(cover)))
    + @splits.map((role, _) => Decision.answer(:may_split(role)))
    + @kept.map(scene => Decision.keep(scene))
}

// Whether a decision rules something out.
pub fn Night.is_refusal(self, decision: Decision) -> Bool {
  match decision {
    :answer(:knows(cover)) => @knows[cover] is not :whole_part
    :answer(:may_split(role)) => not @splits[role]
    :keep(_) => true
  }
}

pub fn Night.take_back(edit self, decision: Decision) {
  match decision {
    :answer(:knows(cover)) => @knows.retain((other, _) => other != cover)
    :answer(:may_split(role)) => @splits.retain((other, _) => other != role)
    :keep(scene) => @kept.retain(other => other != scene)
  }
}

// Who knows what is still true tomorrow, but an approval was only for the night that it was given.
pub fn Night.start_another(edit self) {
  claim @out.is_empty() and @splits.is_empty() and @kept.is_empty() and @knows == old @knows

  self = Night { knows: @knows }
}

pub fn Night.mark_well(edit self, actor: ActorId) {
  @out.swap_remove(actor)
  if @out.is_empty() { @start_another() }
}

// Nothing that has been said names an actor, a role or a scene from outside the play.
pub spec fn is_about(night: Night, play: Play) -> Bool {
  (every actor in night.out { play.actors.has(actor) })
    and (every role, _ in night.splits { play.roles.has(role) })
    and (every id in night.kept { play.scenes.any(scene => scene.id == id) })
    and every cover, said in night.knows {
      play.actors.has(cover.actor)
        and play.roles.has(cover.role)
        and if said is :only(ids) { ids.all(id => play.scenes.any(scene => scene.id == id)) }
    }
}

// Whoever knows only some scenes of a role knows at least one.
pub spec fn has_no_empty_answer(night: Night, play: Play) -> Bool {
  every cover, said in night.knows {
    if said is :only(ids) {
      play.scenes.any(scene => ids.has(scene.id) and scene.has(cover.role))
    }
  }
}

// The actor is said to know the role in this scene.
pub spec fn vouches_for(night: Night, cover: Cover, scene: SceneId) -> Bool {
  said = night.knows.get(cover)
  said is some(:whole_part) or (said is some(:only(scenes)) and scenes.has(scene))
}

// Forgets whatever is about an actor, a role or a scene that's no longer in the play.
pub fn Night.tidy(edit self, play: Play) {
  claim is_about(self, play) and has_no_empty_answer(self, play)
  claim if @out.is_empty() { @splits.is_empty() and @kept.is_empty() }

  // It makes nothing up, and forgets nothing else.
  claim every actor: ActorId {
    @out.has(actor) == (old @out.has(actor) and play.actors.has(actor))
  }

  claim every role: RoleId {
    @splits.get(role)
      == if @out.is_empty() or not play.roles.has(role) { none } else { old @splits.get(role) }
  }

  claim every id: SceneId {
    @kept.has(id) == (old @kept.has(id) and has_scene(play.scenes, id) and not @out.is_empty())
  }

  claim every cover, _ in @knows { (old @knows).has(cover) }
  claim every cover, said in old @knows {
    if play.actors.has(cover.actor) and play.roles.has(cover.role) {
      (said is :only(_) or @knows.get(cover) == said) and every scene in play.scenes {
        if scene.has(cover.role) {
          vouches_for(self, cover, scene.id) == vouches_for(old self, cover, scene.id)
        }
      }
    }
  }

  @knows = still_known(@knows, play)
  @splits.retain((role, _) => play.roles.has(role))
  @kept.retain(scene => has_scene(play.scenes, scene))
  @out.retain(actor => play.actors.has(actor))
  if @out.is_empty() { @start_another() }
}

fn still_known(knows: Map<Cover, Knowledge>, play: Play) -> Map<Cover, Knowledge> {
  claim every cover: Cover {
    result.get(cover)
      == if knows.get(cover) is some(said) { said.within(play, cover) } else { none }
  }

  var kept = Map<Cover, Knowledge>()
  for cover, said in knows { kept[cover] = said.within(play, cover) else continue }
  kept
}

// What's left of an answer, in the play as it now is.
fn Knowledge.within(self, play: Play, cover: Cover) -> Knowledge? {
  if not play.actors.has(cover.actor) or not play.roles.has(cover.role) { return none }
  :only(ids) = self else return self
  if not play.scenes.any(scene => scene.has(cover.role) and ids.has(scene.id)) { return none }
  :only(ids.filter(id => has_scene(play.scenes, id)))
}
