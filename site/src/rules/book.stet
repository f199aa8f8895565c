// The prompt book: a play, along with what has been said about it.
import ./night {
  Cover, Night, has_no_choices, has_no_empty_answer, is_about, remembers_who_knows_what, said_of,
  vouches_for,
}
import ./play { Play, RoleId, SceneId, has_scene }
import ./remark {
  Remark, after, records_tonights_choices, records_who_is_out, records_who_knows_what,
}

pub type Book { pub readonly play: Play, pub readonly night: Night }
  // The answers name only actors, roles and scenes of this play.
  claim is_about(@night, @play) and has_no_empty_answer(@night, @play)
  // Nobody is said to know a scene that hasn't been written.
  claim every cover: Cover {
    every scene: SceneId {
      if vouches_for(@night, cover, scene) { has_scene(@play.scenes, scene) }
    }
  }
  // An approval or a cut lasts only until everyone is back.
  claim if @night.out.is_empty() { has_no_choices(@night) }
  // Only a remark can approve or cut anything. No edit to the play does, nor a method that's added
  // later.
  claim every method except [hear] { approves_no_more(@night, old @night) }

spec fn approves_no_more(now: Night, was: Night) -> Bool {
  (every role: RoleId {
    if now.splits.get(role) == true { was.splits.get(role) == true }
  })
    and (every cover: Cover {
      if now.reads.get(cover) == true { was.reads.get(cover) == true }
    })
    and (every scene in now.cut { was.cut.has(scene) })
    and every cover: Cover {
      every scene: SceneId {
        if vouches_for(now, cover, scene) { vouches_for(was, cover, scene) }
      }
    }
}

// Drops whatever was said about something that isn't in the play.
pub fn Book.new(take play: Play, take night: Night) -> Book {
  claim approves_no_more(result.night, old night)

  night.tidy(play)
  Book { play, night }
}

pub fn Book.hear(edit self, remark: Remark) {
  claim never panics
  claim identical(@play, old @play)

  // The remark is recorded as it was given, and all else stands.
  spec was = old @night
  claim records_who_is_out(@play, was, remark, @night)
  claim records_who_knows_what(@play, was, remark, @night)
  claim if not @night.out.is_empty() { records_tonights_choices(@play, was, remark, @night) }

  // Nothing but a yes to that very question approves a split or a cover, and nothing but a yes or
  // an offer approves a reading. So no reading ever counts as knowing a scene.
  claim every role: RoleId {
    if @night.splits.get(role) == true and was.splits.get(role) != true {
      remark == :answer(:may_split(role), true)
    }
  }

  claim every cover: Cover {
    if @night.reads.get(cover) == true and was.reads.get(cover) != true {
      remark == :answer(:may_read(cover), true)
        or remark == :could_read(cover)
        or (remark is :could_read_in(which, _) and which == cover)
    }
  }

  claim every cover: Cover {
    every scene in @play.scenes {
      if vouches_for(@night, cover, scene.id) and not vouches_for(was, cover, scene.id) {
        remark == :answer(:knows(cover), true)
          or (remark is :answer(:knows_scenes(which, asked), true)
            and which == cover
            and asked.has(scene.id))
          or (remark is :only_scenes(which, _, ticked) and which == cover and ticked.has(scene.id))
      }
    }
  }

  // Nor does a yes reach any scene that the role isn't in when it's given.
  claim every cover: Cover {
    every id: SceneId {
      if vouches_for(@night, cover, id) and not vouches_for(was, cover, id) {
        @play.scenes.any(scene => scene.id == id and scene.has(cover.role))
      }
    }
  }

  // Making or withdrawing a cut doesn't touch who knows what, and nothing else makes one.
  claim if remark is :cut(_) | :take_back(:cut(_)) {
    every cover: Cover {
      every scene in @play.scenes {
        said_of(@night, cover, scene.id) == said_of(was, cover, scene.id)
      }
    }
  }

  claim every scene in @night.cut { was.cut.has(scene) or remark == :cut(scene) }

  self = Book(@play, after(@play, @night, remark))
}

// A decision to settle was about the play as it stood, so an edit reopens the interview.
pub fn Book.change_play(edit self, make_change: pure fn(edit Play)) {
  claim @play == old @play or not @night.is_settled

  // An edit forgets nothing about what's still in the play.
  claim every actor, _ in @play.actors { @night.out.has(actor) == old @night.out.has(actor) }
  claim remembers_who_knows_what(@play, old @night, @night)
  claim if not @night.out.is_empty() {
    (every role, _ in @play.roles { @night.splits.get(role) == old @night.splits.get(role) })
      and (every cover: Cover {
        if @play.actors.has(cover.actor) and @play.roles.has(cover.role) {
          @night.reads.get(cover) == old @night.reads.get(cover)
        }
      })
      and every scene in @play.scenes {
        @night.kept.has(scene.id) == old @night.kept.has(scene.id)
          and @night.cut.has(scene.id) == old @night.cut.has(scene.id)
      }
  }

  var play = copy @play
  make_change(edit play)
  if play != @play { self = Book(play, Night { ..@night, is_settled: false }) }
}
