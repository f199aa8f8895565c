// What must never happen in front of an audience, worded without looking at the rules. Each is
// proved of every Plan.
import ./casting { Part }
import ./evening { plays_in }
import ./night { Cover, vouches_for }
import ./plan { Plan }
import ./play { ActorId, RoleId, Scene }
import ./promises { is_played, top_of }

spec fn is_on_stage(plan: Plan, actor: ActorId, role: RoleId, second: Int) -> Bool {
  any at, scene in plan.play.scenes {
    is_played(plan.casting, scene)
      and plan.casting.cast.get(Part { scene: scene.id, role }) == actor
      and any entrance in scene.entrances {
        entrance.role == role
          and entrance.on <= second - top_of(plan.play, plan.casting, at) < entrance.off
      }
  }
}

// Pick any two seconds of the evening. If an actor is seen as two different people in them, the
// seconds are further apart than the later costume takes, and so they're never the same second.
pub proof fn nobody_changes_by_magic(
  plan: Plan,
  actor: ActorId,
  roles: (RoleId, RoleId),
  now: Int,
  then: Int,
) {
  require roles.0 != roles.1 and now <= then
  require is_on_stage(plan, actor, roles.0, now) and is_on_stage(plan, actor, roles.1, then)
  claim then - now > plan.play.roles[roles.1].change
}

// Nor are two people seen as one role in seconds that are closer than its costume takes.
pub proof fn no_costume_is_on_two_people(
  plan: Plan,
  role: RoleId,
  actors: (ActorId, ActorId),
  now: Int,
  then: Int,
) {
  require actors.0 != actors.1 and now <= then
  require is_on_stage(plan, actors.0, role, now) and is_on_stage(plan, actors.1, role, then)
  claim then - now > plan.play.roles[role].change
}

pub proof fn the_sick_stay_in_bed(plan: Plan, actor: ActorId, role: RoleId, second: Int) {
  require plan.night.out.has(actor)
  claim not is_on_stage(plan, actor, role, second)
}

// Nobody is pushed on in somebody else's part with neither the lines nor leave to carry them, and
// nobody has to fight with a script in one hand.
pub proof fn nobody_goes_on_cold(plan: Plan, cover: Cover, scene: Scene) {
  require plan.play.scenes.has(scene) and plays_in(plan.casting, cover.actor, cover.role, scene)
  require plan.play.roles.get(cover.role)?.usual_actor != cover.actor
  require not vouches_for(plan.night, cover, scene.id)
  claim plan.night.reads.get(cover) == true and not scene.bans_books
}

// An audience that has paid sees somebody.
pub proof fn somebody_comes_on(plan: Plan) {
  claim any scene in plan.play.scenes {
    is_played(plan.casting, scene) and any entrance in scene.entrances {
      entrance.on < entrance.off
        and plan.casting.cast.has(Part { scene: scene.id, role: entrance.role })
    }
  }
}

// However long a chain of scenes that each need the next, if the first is played then so is the
// last.
pub proof fn no_thread_is_lost(plan: Plan, chain: [Scene]) {
  require chain.size > 0 and is_played(plan.casting, chain[0])
  require every scene in chain { plan.play.scenes.has(scene) }
  require every at in 1..chain.size { chain[at - 1].needs.has(chain[at].id) }
  claim is_played(plan.casting, chain[chain.size - 1])

  if chain.size > 1 { no_thread_is_lost(plan, chain[1..]) }
}

// Nobody has to go on in a scene that the stage manager has cut, or in one that makes no sense
// without it.
pub proof fn nobody_goes_on_in_a_cut_scene(plan: Plan, cover: Cover, cut: Scene, scene: Scene) {
  require plan.play.scenes.has(cut) and plan.night.cut.has(cut.id)
  require plan.play.scenes.has(scene) and (scene.id == cut.id or scene.needs.has(cut.id))
  claim not plays_in(plan.casting, cover.actor, cover.role, scene)
}
