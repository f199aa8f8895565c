// What's different about tonight: who is out, and what the stage manager has said so far.
import json { Json }
import ./play { ActorId, Play, RoleId, SceneId, has_scene }

// How much of somebody else's role an actor knows. A no to the whole part stands for any scene that
// the role gains. Every other answer is about just the scenes that it lists.
pub type Knowledge = nothing | by_scene(Map<SceneId, Bool>)

// Whether the actor knows this scene, or none if they haven't been asked.
pub table Knowledge.of_scene(self, scene: SceneId) -> Bool? {
  :nothing        | _ => false
  :by_scene(said) | _ => said.get(scene)
}

// An actor in a role that isn't their own.
pub data Cover { actor: ActorId, role: RoleId }

// A question that hasn't been answered has no entry. `splits` says whether a role may be shared
// between actors, `reads` whether a cover may go on with the book in scenes that they don't know,
// and `kept` has the optional scenes that mustn't be cut after all. `cut` has those that the stage
// manager has cut, whatever the search would choose. `is_settled` says that they would rather go on
// with what's confirmed than answer any more.
pub data Night {
  out: Set<ActorId> = Set(),
  knows: Map<Cover, Knowledge> = Map(),
  splits: Map<RoleId, Bool> = Map(),
  reads: Map<Cover, Bool> = Map(),
  kept: Set<SceneId> = Set(),
  cut: Set<SceneId> = Set(),
  is_settled: Bool = false,
}

pub Night is Json

// `knows` is about the whole part as it now is. Once that's been answered, `knows_scenes` asks
// about scenes that the answer didn't reach.
pub type Question =
  | knows(Cover)
  | knows_scenes(Cover, List<SceneId>)
  | may_split(RoleId)
  | may_read(Cover)

// Who has to be asked, or none if it's the stage manager's call.
pub table Question.cover(self) -> Cover? {
  :knows(cover) or :knows_scenes(cover, _) => cover
  :may_split(_) or :may_read(_)            => none
}

pub fn Night.knows_scene(self, cover: Cover, scene: SceneId) -> Bool? {
  (try @knows.get(cover)).of_scene(scene)
}

pub fn Night.unasked(self, cover: Cover, scenes: [SceneId]) -> List<SceneId> {
  scenes.filter(scene => @knows_scene(cover, scene) is none)
}

pub fn Night.has_answered(self, question: Question) -> Bool {
  match question {
    :knows(cover) => @knows.has(cover)
    :knows_scenes(cover, scenes) => @unasked(cover, scenes).is_empty()
    :may_split(role) => @splits.has(role)
    :may_read(cover) => @reads.has(cover)
  }
}

pub fn Night.answer(edit self, play: Play, question: Question, is_yes: Bool) {
  match question {
    :knows(cover) if is_yes => {
      all = play.scenes_with(cover.role)
      @answer_scenes(play, cover, all, all)
    }
    :knows(cover) => @knows[cover] = :nothing
    :knows_scenes(cover, asked) =>
      @answer_scenes(play, cover, asked, if is_yes { asked } else { [] })
    :may_split(role) => @splits[role] = is_yes
    :may_read(cover) => @reads[cover] = is_yes
  }
}

// Records which of the `asked` scenes of a role are known. What was said of the others stands.
pub fn Night.answer_scenes(
  edit self,
  play: Play,
  cover: Cover,
  asked: [SceneId],
  known: [SceneId],
) {
  claim identical(self, Night { ..old self, knows: @knows })
  claim every other: Cover {
    other == cover or identical(@knows.get(other), (old @knows).get(other))
  }

  claim if has_no_empty_answer(old self, play) { has_no_empty_answer(self, play) }
  claim every scene in play.scenes {
    said_of(self, cover, scene.id)
      == if scene.has(cover.role) and asked.has(scene.id) {
        some(known.has(scene.id))
      } else {
        said_of(old self, cover, scene.id)
      }
  }

  claim is_ruled_out(self, cover)
    == (is_ruled_out(old self, cover) and not is_in_any(play, cover.role, asked))

  answered = play.scenes_with(cover.role).filter(scene => asked.has(scene))
  if answered.is_empty() { return }
  var said = Map<SceneId, Bool>()
  for at, scene in play.scenes {
    invariant every id: SceneId {
      said.get(id)
        == if not has_scene(play.scenes[..at], id) {
          none
        } else if answered.has(id) {
          some(known.has(id))
        } else {
          said_of(self, cover, id)
        }
    }

    said[scene.id] = if answered.has(scene.id) {
      known.has(scene.id)
    } else {
      @knows_scene(cover, scene.id) else continue
    }
  }

  @knows[cover] = :by_scene(said)
}

// Answers no for everybody who is here and hasn't been asked about this role.
pub fn Night.rule_out_the_rest(edit self, play: Play, role: RoleId) {
  claim identical(self, Night { ..old self, knows: @knows })
  claim every cover, said in old @knows { @knows.get(cover) == said }
  claim every cover: Cover {
    if not (old @knows).has(cover) {
      @knows.get(cover)
        == if could_be_asked(self, play, role, cover) { some(Knowledge.nothing) } else { none }
    }
  }

  for actor, _ in play.actors {
    invariant every cover: Cover {
      if not (old @knows).has(cover) {
        is_done = could_be_asked(self, play, role, cover) and not _rest.has(cover.actor)
        @knows.get(cover) == if is_done { some(Knowledge.nothing) } else { none }
      }
    }

    if @out.has(actor) or actor == play.roles.get(role)?.usual_actor { continue }
    _ = @knows.get_or_insert(Cover { actor, role }, :nothing)
  }
}

// The same for these scenes alone.
pub fn Night.rule_out_the_rest_in(edit self, play: Play, role: RoleId, scenes: [SceneId]) {
  claim identical(self, Night { ..old self, knows: @knows })
  claim if has_no_empty_answer(old self, play) { has_no_empty_answer(self, play) }
  claim every cover: Cover {
    has_noes_added(play, old self, self, cover, scenes, could_be_asked(self, play, role, cover))
  }

  for actor, _ in play.actors {
    invariant identical(self, Night { ..old self, knows: @knows })
    invariant if has_no_empty_answer(old self, play) { has_no_empty_answer(self, play) }
    invariant every cover: Cover {
      is_done = could_be_asked(self, play, role, cover) and not _rest.has(cover.actor)
      has_noes_added(play, old self, self, cover, scenes, is_done)
    }

    if @out.has(actor) or actor == play.roles.get(role)?.usual_actor { continue }
    cover = Cover { actor, role }
    @answer_scenes(play, cover, @unasked(cover, scenes), [])
  }
}

// Refuses the book to everybody who is here and hasn't been asked about reading this role.
pub fn Night.rule_out_other_readers(edit self, play: Play, role: RoleId) {
  claim identical(self, Night { ..old self, reads: @reads })
  claim every cover: Cover {
    is_added = could_be_asked(self, play, role, cover) and not (old @reads).has(cover)
    @reads.get(cover) == if is_added { some(false) } else { (old @reads).get(cover) }
  }

  for actor, _ in play.actors {
    invariant every cover: Cover {
      is_done = could_be_asked(self, play, role, cover) and not _rest.has(cover.actor)
      is_added = is_done and not (old @reads).has(cover)
      @reads.get(cover) == if is_added { some(false) } else { (old @reads).get(cover) }
    }

    if @out.has(actor) or actor == play.roles.get(role)?.usual_actor { continue }
    _ = @reads.get_or_insert(Cover { actor, role }, false)
  }
}

// If the cover `is_meant`, each of these scenes that had no answer now has a no. All else stands.
spec fn has_noes_added(
  play: Play,
  was: Night,
  now: Night,
  cover: Cover,
  scenes: [SceneId],
  is_meant: Bool,
) -> Bool {
  is_ruled_out(now, cover) == is_ruled_out(was, cover) and every scene in play.scenes {
    before = said_of(was, cover, scene.id)
    is_added = is_meant and before is none and scene.has(cover.role) and scenes.has(scene.id)
    said_of(now, cover, scene.id) == if is_added { some(false) } else { before }
  }
}

pub spec fn could_be_asked(night: Night, play: Play, role: RoleId, cover: Cover) -> Bool {
  cover.role == role
    and play.actors.has(cover.actor)
    and not night.out.has(cover.actor)
    and cover.actor != play.roles.get(role)?.usual_actor
}

// Something that the stage manager has said, and can take back.
pub type Decision = knowledge(Cover) | split(RoleId) | reading(Cover) | keep(SceneId) | cut(SceneId)

pub fn Night.decisions(self) -> List<Decision> {
  @knows.map((cover, _) => Decision.knowledge(cover))
    + @splits.map((role, _) => Decision.split(role))
    + @reads.map((cover, _) => Decision.reading(cover))
    + @kept.map(scene => Decision.keep(scene))
    + @cut.map(scene => Decision.cut(scene))
}

// Whether a decision rules something out.
pub fn Night.is_refusal(self, play: Play, decision: Decision) -> Bool {
  match decision {
    :knowledge(cover) => @knows[cover] is :nothing
      or play.scenes_with(cover.role).any(scene => @knows_scene(cover, scene) == false)
    :split(role) => not @splits[role]
    :reading(cover) => not @reads[cover]
    :keep(_) | :cut(_) => true
  }
}

pub fn Night.take_back(edit self, decision: Decision) {
  match decision {
    :knowledge(cover) => @knows.retain((other, _) => other != cover)
    :split(role) => @splits.retain((other, _) => other != role)
    :reading(cover) => @reads.retain((other, _) => other != cover)
    :keep(scene) => @kept.retain(other => other != scene)
    :cut(scene) => @cut.retain(other => other != scene)
  }
}

// Who knows what is still true tomorrow, but an approval was only for the night that it was given.
pub fn Night.start_another(edit self) {
  claim @out.is_empty() and has_no_choices(self) and @knows == old @knows

  self = Night { knows: @knows, reads: Map(), cut: Set() }
}

pub fn Night.mark_well(edit self, actor: ActorId) {
  @out.swap_remove(actor)
  if @out.is_empty() { @start_another() }
}

// Nothing has been decided that's only for tonight.
pub spec fn has_no_choices(night: Night) -> Bool {
  night.splits.is_empty()
    and night.reads.is_empty()
    and night.kept.is_empty()
    and night.cut.is_empty()
}

// Nothing that has been said names an actor, a role or a scene from outside the play.
pub spec fn is_about(night: Night, play: Play) -> Bool {
  (every actor in night.out { play.actors.has(actor) })
    and (every role, _ in night.splits { play.roles.has(role) })
    and (every cover, _ in night.reads {
      play.actors.has(cover.actor) and play.roles.has(cover.role)
    })
    and (every id in night.kept { play.scenes.any(scene => scene.id == id) })
    and (every id in night.cut { play.scenes.any(scene => scene.id == id) })
    and every cover, said in night.knows {
      play.actors.has(cover.actor)
        and play.roles.has(cover.role)
        and if said is :by_scene(scenes) {
          every id, _ in scenes { play.scenes.any(scene => scene.id == id) }
        }
    }
}

// An answer that lists scenes has one of the play's. If it has any yes, it has a yes to one.
pub spec fn has_no_empty_answer(night: Night, play: Play) -> Bool {
  every _, said in night.knows { not has_lapsed(said, play) }
}

pub spec fn has_lapsed(knowledge: Knowledge, play: Play) -> Bool {
  :by_scene(said) = knowledge else return false
  (every scene in play.scenes { not said.has(scene.id) })
    or ((any _, is_known in said { is_known })
      and every scene in play.scenes { said.get(scene.id) != true })
}

pub spec fn is_in_any(play: Play, role: RoleId, scenes: [SceneId]) -> Bool {
  any scene in play.scenes { scene.has(role) and scenes.has(scene.id) }
}

// The answer was no to the whole part.
pub spec fn is_ruled_out(night: Night, cover: Cover) -> Bool {
  night.knows.get(cover) is some(:nothing)
}

// Whether the actor is said to know the role in this scene, or none if nothing has been said.
pub spec fn said_of(night: Night, cover: Cover, scene: SceneId) -> Bool? {
  match night.knows.get(cover) {
    some(:by_scene(said)) => said.get(scene)
    some(:nothing) => false
    none => none
  }
}

pub spec fn vouches_for(night: Night, cover: Cover, scene: SceneId) -> Bool {
  said_of(night, cover, scene) == true
}

// No yes to a scene of the play is lost. Nor is a no, unless the whole answer has lapsed.
pub spec fn remembers_who_knows_what(play: Play, was: Night, now: Night) -> Bool {
  every cover, said in was.knows {
    if play.actors.has(cover.actor) and play.roles.has(cover.role) {
      is_ruled_out(now, cover) == is_ruled_out(was, cover) and every scene in play.scenes {
        said_of(now, cover, scene.id)
          == if has_lapsed(said, play) { none } else { said_of(was, cover, scene.id) }
      }
    }
  }
}

// Forgets whatever is about an actor, a role or a scene that's no longer in the play.
pub fn Night.tidy(edit self, play: Play) {
  claim is_about(self, play) and has_no_empty_answer(self, play)
  claim if @out.is_empty() { has_no_choices(self) }

  // It makes nothing up, and forgets nothing else.
  claim every actor: ActorId {
    @out.has(actor) == (old @out.has(actor) and play.actors.has(actor))
  }

  claim every role: RoleId {
    @splits.get(role)
      == if @out.is_empty() or not play.roles.has(role) { none } else { old @splits.get(role) }
  }

  claim every cover: Cover {
    is_in_play = play.actors.has(cover.actor) and play.roles.has(cover.role)
    @reads.get(cover)
      == if @out.is_empty() or not is_in_play { none } else { old @reads.get(cover) }
  }

  claim every id: SceneId {
    @kept.has(id) == (old @kept.has(id) and has_scene(play.scenes, id) and not @out.is_empty())
  }

  claim every id: SceneId {
    @cut.has(id) == (old @cut.has(id) and has_scene(play.scenes, id) and not @out.is_empty())
  }

  claim every cover, _ in @knows { (old @knows).has(cover) }
  claim remembers_who_knows_what(play, old self, self)

  @knows = still_known(@knows, play)
  @splits.retain((role, _) => play.roles.has(role))
  @reads.retain((cover, _) => play.actors.has(cover.actor) and play.roles.has(cover.role))
  @kept.retain(scene => has_scene(play.scenes, scene))
  @cut.retain(scene => has_scene(play.scenes, scene))
  @out.retain(actor => play.actors.has(actor))
  if @out.is_empty() { @start_another() }
}

fn still_known(knows: Map<Cover, Knowledge>, play: Play) -> Map<Cover, Knowledge> {
  claim every cover: Cover {
    identical(
      result.get(cover),
      if knows.get(cover) is some(said) { said.within(play, cover) } else { none },
    )
  }

  var kept = Map<Cover, Knowledge>()
  for cover, said in knows { kept[cover] = said.within(play, cover) else continue }
  kept
}

// What's left of an answer, in the play as it now is.
fn Knowledge.within(self, play: Play, cover: Cover) -> Knowledge? {
  claim (result is none)
    == (not play.actors.has(cover.actor)
      or not play.roles.has(cover.role)
      or has_lapsed(self, play))
  claim if result is some(left) {
    (left is :nothing) == (self is :nothing) and not has_lapsed(left, play)
  }

  claim if result is some(:by_scene(left)) and self is :by_scene(said) {
    every id: SceneId {
      left.get(id) == if has_scene(play.scenes, id) { said.get(id) } else { none }
    }
  }

  if not play.actors.has(cover.actor) or not play.roles.has(cover.role) { return none }
  :by_scene(said) = self else return self

  // It goes with the last scene that was known, or if none was, with the last that it's about.
  has_yes = said.any((_, is_known) => is_known)
  if not play.scenes.any(scene => said.get(scene.id) == has_yes) { return none }
  :by_scene(said.filter((id, _) => has_scene(play.scenes, id)))
}
