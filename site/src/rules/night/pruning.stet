// What's left of the answers after the play has been edited.
part of night

// Forgets whatever is about an actor, a role or a scene that's no longer in the play.
pub fn Night.tidy(edit self, play: Play) {
  claim is_about(self, play) and has_no_empty_answer(self, play)
  claim if @out.is_empty() { has_no_choices(self) }

  // It makes nothing up, and forgets nothing else.
  claim every actor: ActorId {
    @out.has(actor) == (old @out.has(actor) and play.actors.has(actor))
  }

  claim every role: RoleId {
    @splits.get(role)
      == if @out.is_empty() or not play.roles.has(role) { none } else { old @splits.get(role) }
  }

  claim every cover: Cover {
    is_in_play = play.actors.has(cover.actor) and play.roles.has(cover.role)
    @reads.get(cover)
      == if @out.is_empty() or not is_in_play { none } else { old @reads.get(cover) }
  }

  claim every id: SceneId {
    @kept.has(id) == (old @kept.has(id) and has_scene(play.scenes, id) and not @out.is_empty())
  }

  claim every id: SceneId {
    @cut.has(id) == (old @cut.has(id) and has_scene(play.scenes, id) and not @out.is_empty())
  }

  claim every cover, _ in @knows { (old @knows).has(cover) }
  claim remembers_who_knows_what(play, old self, self)

  @knows = still_known(@knows, play)
  @splits.retain((role, _) => play.roles.has(role))
  @reads.retain((cover, _) => play.actors.has(cover.actor) and play.roles.has(cover.role))
  @kept.retain(scene => has_scene(play.scenes, scene))
  @cut.retain(scene => has_scene(play.scenes, scene))
  @out.retain(actor => play.actors.has(actor))
  if @out.is_empty() { @start_another() }
}

fn still_known(knows: Map<Cover, Knowledge>, play: Play) -> Map<Cover, Knowledge> {
  claim every cover: Cover {
    identical(
      result.get(cover),
      if knows.get(cover) is some(said) { said.within(play, cover) } else { none },
    )
  }

  var kept = Map<Cover, Knowledge>()
  for cover, said in knows { kept[cover] = said.within(play, cover) else continue }
  kept
}

// What's left of an answer, in the play as it now is.
fn Knowledge.within(self, play: Play, cover: Cover) -> Knowledge? {
  claim (result is none)
    == (not play.actors.has(cover.actor)
      or not play.roles.has(cover.role)
      or has_lapsed(self, play))
  claim if result is some(left) {
    (left is :nothing) == (self is :nothing) and not has_lapsed(left, play)
  }

  claim if result is some(:by_scene(left)) and self is :by_scene(said) {
    every id: SceneId {
      left.get(id) == if has_scene(play.scenes, id) { said.get(id) } else { none }
    }
  }

  if not play.actors.has(cover.actor) or not play.roles.has(cover.role) { return none }
  :by_scene(said) = self else return self

  // It goes with the last scene that was known, or if none was, with the last that it's about.
  has_yes = said.any((_, is_known) => is_known)
  if not play.scenes.any(scene => said.get(scene.id) == has_yes) { return none }
  :by_scene(said.filter((id, _) => has_scene(play.scenes, id)))
}
