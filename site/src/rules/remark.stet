// All that the stage manager can tell the page about tonight, and what each remark means.
import ./night { Cover, Decision, Night, Question, has_no_empty_answer, vouches_for }
import ./play { ActorId, Play, RoleId, SceneId }

pub type Remark =
  | is_out(ActorId)
  | is_back(ActorId)
  | new_night
  | answer(Question, is_yes: Bool)
  | only_scenes(Cover, List<SceneId>)
  | nobody_else(RoleId)
  | keep(SceneId)
  | take_back(Decision)
  | forget_all
  | settle
  | keep_asking

// A decision to settle was about things as they stood, so any other remark reopens the interview.
pub fn after(play: Play, was: Night, remark: Remark) -> Night {
  claim if has_no_empty_answer(was, play) { has_no_empty_answer(result, play) }
  claim records_who_is_out(play, was, remark, result)
  claim records_who_knows_what(play, was, remark, result)
  claim if not result.out.is_empty() { records_tonights_choices(play, was, remark, result) }

  var night = Night { ..copy was, is_settled: false }
  match remark {
    :is_out(actor) => _ = night.out.add(actor)
    :is_back(actor) => night.mark_well(actor)
    :new_night => night.start_another()
    :answer(question, is_yes) => night.answer(question, is_yes)
    :only_scenes(cover, ticked) => night.answer_scenes(play, cover, ticked)
    :nobody_else(role) => night.rule_out_the_rest(play, role)
    :keep(scene) => _ = night.kept.add(scene)
    :take_back(decision) => night.take_back(decision)
    :forget_all => night = Night { out: night.out }
    :settle => night.is_settled = true
    :keep_asking => {}
  }

  night
}

// The rest is for the prover. It says how each thing stands after a remark, given how it `was`.

pub spec fn records_who_is_out(play: Play, was: Night, remark: Remark, now: Night) -> Bool {
  every actor, _ in play.actors { now.out.has(actor) == is_out_after(was, remark, actor) }
}

pub spec fn records_who_knows_what(play: Play, was: Night, remark: Remark, now: Night) -> Bool {
  every cover: Cover {
    if play.actors.has(cover.actor) and play.roles.has(cover.role) {
      now.knows.has(cover) == is_answered_after(play, was, remark, cover)
        and every scene in play.scenes {
          if scene.has(cover.role) {
            vouches_for(now, cover, scene.id) == is_known_after(was, remark, cover, scene.id)
          }
        }
    }
  }
}

pub spec fn records_tonights_choices(play: Play, was: Night, remark: Remark, now: Night) -> Bool {
  now.is_settled == (remark is :settle)
    and (every role, _ in play.roles { now.splits.get(role) == split_after(was, remark, role) })
    and every scene in play.scenes {
      now.kept.has(scene.id) == is_kept_after(was, remark, scene.id)
    }
}

spec fn is_out_after(was: Night, remark: Remark, actor: ActorId) -> Bool {
  match remark {
    :is_out(who) if who == actor => true
    :is_back(who) if who == actor => false
    :new_night => false
    else => was.out.has(actor)
  }
}

spec fn split_after(was: Night, remark: Remark, role: RoleId) -> Bool? {
  match remark {
    :answer(:may_split(which), is_yes) if which == role => is_yes
    :take_back(:answer(:may_split(which))) if which == role => none
    :forget_all => none
    else => was.splits.get(role)
  }
}

spec fn is_kept_after(was: Night, remark: Remark, scene: SceneId) -> Bool {
  match remark {
    :keep(which) if which == scene => true
    :take_back(:keep(which)) if which == scene => false
    :forget_all => false
    else => was.kept.has(scene)
  }
}

spec fn is_answered_after(play: Play, was: Night, remark: Remark, cover: Cover) -> Bool {
  match remark {
    :answer(:knows(which), _) | :only_scenes(which, _) if which == cover => true
    :nobody_else(role) if role == cover.role => was.knows.has(cover)
      or not (was.out.has(cover.actor) or play.roles.get(role)?.usual_actor == cover.actor)
    :take_back(:answer(:knows(which))) if which == cover => false
    :forget_all => false
    else => was.knows.has(cover)
  }
}

spec fn is_known_after(was: Night, remark: Remark, cover: Cover, scene: SceneId) -> Bool {
  match remark {
    :answer(:knows(which), is_yes) if which == cover => is_yes
    :only_scenes(which, ticked) if which == cover => ticked.has(scene)
    :take_back(:answer(:knows(which))) if which == cover => false
    :forget_all => false
    else => vouches_for(was, cover, scene)
  }
}
