// The words that claims about the answers are written in. They're for the prover and never run, and
// they call none of the code that they judge.
part of night

// What the answers say.

// Whether the actor is said to know the role in this scene, or none if nothing has been said.
pub spec fn said_of(night: Night, cover: Cover, scene: SceneId) -> Bool? {
  match night.knows.get(cover) {
    some(:by_scene(said)) => said.get(scene)
    some(:nothing) => false
    none => none
  }
}

pub spec fn vouches_for(night: Night, cover: Cover, scene: SceneId) -> Bool {
  said_of(night, cover, scene) == true
}

// The answer was no to the whole part.
pub spec fn is_ruled_out(night: Night, cover: Cover) -> Bool {
  night.knows.get(cover) is some(:nothing)
}

// Nothing has been decided that's only for tonight.
pub spec fn has_no_choices(night: Night) -> Bool {
  night.splits.is_empty()
    and night.reads.is_empty()
    and night.kept.is_empty()
    and night.cut.is_empty()
}

// How they stand with the play.

// Nothing that has been said names an actor, a role or a scene from outside the play.
pub spec fn is_about(night: Night, play: Play) -> Bool {
  (every actor in night.out { play.actors.has(actor) })
    and (every role, _ in night.splits { play.roles.has(role) })
    and (every cover, _ in night.reads {
      play.actors.has(cover.actor) and play.roles.has(cover.role)
    })
    and (every id in night.kept { play.scenes.any(scene => scene.id == id) })
    and (every id in night.cut { play.scenes.any(scene => scene.id == id) })
    and every cover, said in night.knows {
      play.actors.has(cover.actor)
        and play.roles.has(cover.role)
        and if said is :by_scene(scenes) {
          every id, _ in scenes { play.scenes.any(scene => scene.id == id) }
        }
    }
}

// An answer that lists scenes has one of the play's. If it has any yes, it has a yes to one.
pub spec fn has_no_empty_answer(night: Night, play: Play) -> Bool {
  every _, said in night.knows { not has_lapsed(said, play) }
}

pub spec fn has_lapsed(knowledge: Knowledge, play: Play) -> Bool {
  :by_scene(said) = knowledge else return false
  (every scene in play.scenes { not said.has(scene.id) })
    or ((any _, is_known in said { is_known })
      and every scene in play.scenes { said.get(scene.id) != true })
}

pub spec fn is_in_any(play: Play, role: RoleId, scenes: [SceneId]) -> Bool {
  any scene in play.scenes { scene.has(role) and scenes.has(scene.id) }
}

pub spec fn could_be_asked(night: Night, play: Play, role: RoleId, cover: Cover) -> Bool {
  cover.role == role
    and play.actors.has(cover.actor)
    and not night.out.has(cover.actor)
    and cover.actor != play.roles.get(role)?.usual_actor
}

// How they change.

// If the cover `is_meant`, each of these scenes that had no answer now has a no. All else stands.
spec fn has_noes_added(
  play: Play,
  was: Night,
  now: Night,
  cover: Cover,
  scenes: [SceneId],
  is_meant: Bool,
) -> Bool {
  is_ruled_out(now, cover) == is_ruled_out(was, cover) and every scene in play.scenes {
    before = said_of(was, cover, scene.id)
    is_added = is_meant and before is none and scene.has(cover.role) and scenes.has(scene.id)
    said_of(now, cover, scene.id) == if is_added { some(false) } else { before }
  }
}

// No yes to a scene of the play is lost. Nor is a no, unless the whole answer has lapsed.
pub spec fn remembers_who_knows_what(play: Play, was: Night, now: Night) -> Bool {
  every cover, said in was.knows {
    if play.actors.has(cover.actor) and play.roles.has(cover.role) {
      is_ruled_out(now, cover) == is_ruled_out(was, cover) and every scene in play.scenes {
        said_of(now, cover, scene.id)
          == if has_lapsed(said, play) { none } else { said_of(was, cover, scene.id) }
      }
    }
  }
}
