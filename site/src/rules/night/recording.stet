// How an answer is recorded or taken back, and how the night ends.
part of night

pub fn Night.answer(edit self, play: Play, question: Question, is_yes: Bool) {
  match question {
    :knows(cover) if is_yes => {
      all = play.scenes_with(cover.role)
      @answer_scenes(play, cover, all, all)
    }
    :knows(cover) => @knows[cover] = :nothing
    :knows_scenes(cover, asked) =>
      @answer_scenes(play, cover, asked, if is_yes { asked } else { [] })
    :may_split(role) => @splits[role] = is_yes
    :may_read(cover) => @reads[cover] = is_yes
  }
}

// Records which of the `asked` scenes of a role are known. What was said of the others stands.
pub fn Night.answer_scenes(
  edit self,
  play: Play,
  cover: Cover,
  asked: [SceneId],
  known: [SceneId],
) {
  claim identical(self, Night { ..old self, knows: @knows })
  claim every other: Cover {
    other == cover or identical(@knows.get(other), (old @knows).get(other))
  }

  claim if has_no_empty_answer(old self, play) { has_no_empty_answer(self, play) }
  claim every scene in play.scenes {
    said_of(self, cover, scene.id)
      == if scene.has(cover.role) and asked.has(scene.id) {
        some(known.has(scene.id))
      } else {
        said_of(old self, cover, scene.id)
      }
  }

  claim is_ruled_out(self, cover)
    == (is_ruled_out(old self, cover) and not is_in_any(play, cover.role, asked))

  answered = play.scenes_with(cover.role).filter(scene => asked.has(scene))
  if answered.is_empty() { return }
  var said = Map<SceneId, Bool>()
  for at, scene in play.scenes {
    invariant every id: SceneId {
      said.get(id)
        == if not has_scene(play.scenes[..at], id) {
          none
        } else if answered.has(id) {
          some(known.has(id))
        } else {
          said_of(self, cover, id)
        }
    }

    said[scene.id] = if answered.has(scene.id) {
      known.has(scene.id)
    } else {
      @knows_scene(cover, scene.id) else continue
    }
  }

  @knows[cover] = :by_scene(said)
}

// Whom "nor anyone else" speaks for: everybody who is here, but for the role's usual actor.
fn Night.possible_covers(self, play: Play, role: RoleId) -> List<Cover> {
  claim every cover: Cover { result.has(cover) == could_be_asked(self, play, role, cover) }

  play.actors.keys()
    .filter(actor => not @out.has(actor) and actor != play.roles.get(role)?.usual_actor)
    .map(actor => Cover { actor, role })
}

// Answers no for each possible cover who hasn't been asked about this role.
pub fn Night.rule_out_the_rest(edit self, play: Play, role: RoleId) {
  claim identical(self, Night { ..old self, knows: @knows })
  claim every cover, said in old @knows { @knows.get(cover) == said }
  claim every cover: Cover {
    if not (old @knows).has(cover) {
      @knows.get(cover)
        == if could_be_asked(self, play, role, cover) { some(Knowledge.nothing) } else { none }
    }
  }

  covers = @possible_covers(play, role)
  for at, next in covers {
    invariant every cover: Cover {
      if not (old @knows).has(cover) {
        is_done = covers[..at].has(cover)
        @knows.get(cover) == if is_done { some(Knowledge.nothing) } else { none }
      }
    }

    _ = @knows.get_or_insert(next, :nothing)
  }
}

// The same for these scenes alone.
pub fn Night.rule_out_the_rest_in(edit self, play: Play, role: RoleId, scenes: [SceneId]) {
  claim identical(self, Night { ..old self, knows: @knows })
  claim if has_no_empty_answer(old self, play) { has_no_empty_answer(self, play) }
  claim every cover: Cover {
    has_noes_added(play, old self, self, cover, scenes, could_be_asked(self, play, role, cover))
  }

  covers = @possible_covers(play, role)
  for at, next in covers {
    invariant identical(self, Night { ..old self, knows: @knows })
    invariant if has_no_empty_answer(old self, play) { has_no_empty_answer(self, play) }
    invariant every cover: Cover {
      has_noes_added(play, old self, self, cover, scenes, covers[..at].has(cover))
    }

    @answer_scenes(play, next, @unasked(next, scenes), [])
  }
}

// Refuses the book to each possible cover who hasn't been asked about reading this role.
pub fn Night.rule_out_other_readers(edit self, play: Play, role: RoleId) {
  claim identical(self, Night { ..old self, reads: @reads })
  claim every cover: Cover {
    is_added = could_be_asked(self, play, role, cover) and not (old @reads).has(cover)
    @reads.get(cover) == if is_added { some(false) } else { (old @reads).get(cover) }
  }

  covers = @possible_covers(play, role)
  for at, next in covers {
    invariant every cover: Cover {
      is_added = covers[..at].has(cover) and not (old @reads).has(cover)
      @reads.get(cover) == if is_added { some(false) } else { (old @reads).get(cover) }
    }

    _ = @reads.get_or_insert(next, false)
  }
}

pub fn Night.take_back(edit self, decision: Decision) {
  match decision {
    :knowledge(cover) => @knows.retain((other, _) => other != cover)
    :split(role) => @splits.retain((other, _) => other != role)
    :reading(cover) => @reads.retain((other, _) => other != cover)
    :keep(scene) => @kept.retain(other => other != scene)
    :cut(scene) => @cut.retain(other => other != scene)
  }
}

// Who knows what is still true tomorrow, but an approval was only for the night that it was given.
pub fn Night.start_another(edit self) {
  claim @out.is_empty() and has_no_choices(self) and @knows == old @knows

  self = Night { knows: @knows }
}

pub fn Night.mark_well(edit self, actor: ActorId) {
  @out.swap_remove(actor)
  if @out.is_empty() { @start_another() }
}
