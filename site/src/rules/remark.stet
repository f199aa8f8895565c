// All that the stage manager can tell the page about tonight, and what each remark means.
import ./night {
  Cover, Decision, Night, Question, could_be_asked, has_no_empty_answer, is_in_any, is_ruled_out,
  said_of,
}
import ./play { ActorId, Play, RoleId, Scene, SceneId }

pub type Remark =
  | is_out(ActorId)
  | is_back(ActorId)
  | new_night
  | answer(Question, is_yes: Bool)
  | only_scenes(Cover, asked: List<SceneId>, ticked: List<SceneId>)
  | could_read(Cover)
  | could_read_in(Cover, List<SceneId>)
  | nobody_else(RoleId)
  | nobody_else_in(RoleId, List<SceneId>)
  | nobody_else_reads(RoleId)
  | keep(SceneId)
  | cut(SceneId)
  | take_back(Decision)
  | forget_all
  | settle
  | keep_asking

// A decision to settle was about things as they stood, so any other remark reopens the interview.
// Making or withdrawing a cut doesn't, since that would ask again what was waved aside.
pub fn after(play: Play, was: Night, remark: Remark) -> Night {
  claim if has_no_empty_answer(was, play) { has_no_empty_answer(result, play) }
  claim records_who_is_out(play, was, remark, result)
  claim records_who_knows_what(play, was, remark, result)
  claim if not result.out.is_empty() { records_tonights_choices(play, was, remark, result) }

  is_settled = was.is_settled and remark is :cut(_) | :take_back(:cut(_))
  var night = Night { ..copy was, is_settled }
  match remark {
    :is_out(actor) => _ = night.out.add(actor)
    :is_back(actor) => night.mark_well(actor)
    :new_night => night.start_another()
    :answer(question, is_yes) => night.answer(play, question, is_yes)
    :only_scenes(cover, asked, ticked) => night.answer_scenes(play, cover, asked, ticked)
    :could_read(cover) => {
      night.answer(play, :knows(cover), false)
      night.answer(play, :may_read(cover), true)
    }
    :could_read_in(cover, scenes) => {
      night.answer(play, :knows_scenes(cover, scenes), false)
      night.answer(play, :may_read(cover), true)
    }
    :nobody_else(role) => night.rule_out_the_rest(play, role)
    :nobody_else_in(role, scenes) => night.rule_out_the_rest_in(play, role, scenes)
    :nobody_else_reads(role) => night.rule_out_other_readers(play, role)
    :keep(scene) => _ = night.kept.add(scene)
    :cut(scene) => {
      night.take_back(:keep(scene))
      night.cut.add(scene)
    }
    :take_back(decision) => night.take_back(decision)
    :forget_all => night = Night { out: night.out }
    :settle => night.is_settled = true
    :keep_asking => {}
  }

  night
}

// The rest is for the prover. It says how each thing stands after a remark, given how it `was`.

pub spec fn records_who_is_out(play: Play, was: Night, remark: Remark, now: Night) -> Bool {
  every actor, _ in play.actors { now.out.has(actor) == is_out_after(was, remark, actor) }
}

pub spec fn records_who_knows_what(play: Play, was: Night, remark: Remark, now: Night) -> Bool {
  every cover: Cover {
    if play.actors.has(cover.actor) and play.roles.has(cover.role) {
      is_ruled_out(now, cover) == is_ruled_out_after(play, was, remark, cover)
        and every scene in play.scenes {
          said_of(now, cover, scene.id) == said_after(play, was, remark, cover, scene)
        }
    }
  }
}

pub spec fn records_tonights_choices(play: Play, was: Night, remark: Remark, now: Night) -> Bool {
  now.is_settled == is_settled_after(was, remark)
    and (every role, _ in play.roles { now.splits.get(role) == split_after(was, remark, role) })
    and (every cover: Cover {
      if play.actors.has(cover.actor) and play.roles.has(cover.role) {
        now.reads.get(cover) == reading_after(play, was, remark, cover)
      }
    })
    and every scene in play.scenes {
      now.kept.has(scene.id) == is_kept_after(was, remark, scene.id)
        and now.cut.has(scene.id) == is_cut_after(was, remark, scene.id)
    }
}

spec fn is_out_after(was: Night, remark: Remark, actor: ActorId) -> Bool {
  match remark {
    :is_out(who) if who == actor => true
    :is_back(who) if who == actor => false
    :new_night => false
    else => was.out.has(actor)
  }
}

spec fn is_settled_after(was: Night, remark: Remark) -> Bool {
  match remark {
    :settle => true
    :cut(_) | :take_back(:cut(_)) => was.is_settled
    else => false
  }
}

spec fn split_after(was: Night, remark: Remark, role: RoleId) -> Bool? {
  match remark {
    :answer(:may_split(which), is_yes) if which == role => is_yes
    :take_back(:split(which)) if which == role => none
    :forget_all => none
    else => was.splits.get(role)
  }
}

spec fn reading_after(play: Play, was: Night, remark: Remark, cover: Cover) -> Bool? {
  match remark {
    :answer(:may_read(which), is_yes) if which == cover => is_yes
    :could_read(which) | :could_read_in(which, _) if which == cover => true
    :nobody_else_reads(role) if could_be_asked(was, play, role, cover) =>
      was.reads.get(cover) else false
    :take_back(:reading(which)) if which == cover => none
    :forget_all => none
    else => was.reads.get(cover)
  }
}

spec fn is_kept_after(was: Night, remark: Remark, scene: SceneId) -> Bool {
  match remark {
    :keep(which) if which == scene => true
    :take_back(:keep(which)) | :cut(which) if which == scene => false
    :forget_all => false
    else => was.kept.has(scene)
  }
}

spec fn is_cut_after(was: Night, remark: Remark, scene: SceneId) -> Bool {
  match remark {
    :cut(which) if which == scene => true
    :take_back(:cut(which)) if which == scene => false
    :forget_all => false
    else => was.cut.has(scene)
  }
}

spec fn is_ruled_out_after(play: Play, was: Night, remark: Remark, cover: Cover) -> Bool {
  match remark {
    :answer(:knows(which), false) | :could_read(which) if which == cover => true
    :answer(:knows(which), true) if which == cover and play.scenes.any(it => it.has(cover.role)) =>
      false
    :answer(:knows_scenes(which, asked), _)
        | :only_scenes(which, asked, _)
        | :could_read_in(which, asked) if which == cover and is_in_any(play, cover.role, asked) =>
          false
    :nobody_else(role) if could_be_asked(was, play, role, cover) and not was.knows.has(cover) =>
      true
    :take_back(:knowledge(which)) if which == cover => false
    :forget_all => false
    else => is_ruled_out(was, cover)
  }
}

spec fn said_after(play: Play, was: Night, remark: Remark, cover: Cover, scene: Scene) -> Bool? {
  (before, is_in_it) = (said_of(was, cover, scene.id), scene.has(cover.role))
  match remark {
    :answer(:knows(which), false) | :could_read(which) if which == cover => false
    :could_read_in(which, asked) if which == cover and is_in_it and asked.has(scene.id) => false
    :answer(:knows(which), true) if which == cover and is_in_it => true
    :answer(:knows_scenes(which, asked), is_yes)
      if which == cover and is_in_it and asked.has(scene.id) => is_yes
    :only_scenes(which, asked, ticked) if which == cover and is_in_it and asked.has(scene.id) =>
      ticked.has(scene.id)
    :nobody_else(role) if could_be_asked(was, play, role, cover) and not was.knows.has(cover) =>
      false
    :nobody_else_in(role, asked)
      if could_be_asked(was, play, role, cover) and is_in_it and asked.has(scene.id) =>
        before else false
    :take_back(:knowledge(which)) if which == cover => none
    :forget_all => none
    else => before
  }
}
