// A casting that keeps every rule. The search only makes suggestions, and `Plan.check` is the one
// way to turn a suggestion into something that the page will show as tonight's casting.
import ./casting { Casting, running_time }
import ./night { Cover, Night }
import ./play { Play, RoleId, Scene }
import ./promises {
  cuts_only_what_can_go, hands_over_in_time, is_fully_cast, leaves_something_to_play,
  leaves_time_between, leaves_time_to_change, leaves_time_to_hand_over, makes_the_cuts_asked_for,
  splits_only_if_approved,
}

pub type Plan { pub readonly play: Play, pub readonly night: Night, pub readonly casting: Casting }
  claim is_fully_cast(@play, @night, @casting)
  claim leaves_time_to_change(@play, @casting)
  claim leaves_time_to_hand_over(@play, @casting)
  claim splits_only_if_approved(@play, @night, @casting)
  claim cuts_only_what_can_go(@play, @night, @casting)
  claim makes_the_cuts_asked_for(@play, @night, @casting)
  claim leaves_something_to_play(@play, @casting)

pub fn Plan.check(play: Play, night: Night, casting: Casting) -> Plan? {
  // It refuses nothing that keeps the rules.
  claim (result is not none)
    == (is_fully_cast(play, night, casting)
      and leaves_time_to_change(play, casting)
      and leaves_time_to_hand_over(play, casting)
      and splits_only_if_approved(play, night, casting)
      and cuts_only_what_can_go(play, night, casting)
      and makes_the_cuts_asked_for(play, night, casting)
      and leaves_something_to_play(play, casting))
  claim if result is some(plan) {
    plan.play == play and plan.night == night and plan.casting == casting
  }

  is_sound = are_cuts_allowed(play, night, casting)
    and play.scenes.any(scene => not scene.is_interval() and not casting.cuts.has(scene.id))
    and is_cast(play, night, casting)
    and not has_clash(play, casting)
    and not has_unapproved_split(play, night, casting)

  if is_sound { Plan { play, night, casting } } else { none }
}

fn are_cuts_allowed(play: Play, night: Night, casting: Casting) -> Bool {
  claim result
    == (cuts_only_what_can_go(play, night, casting)
      and makes_the_cuts_asked_for(play, night, casting))

  play.scenes.all(scene => {
    if casting.cuts.has(scene.id) { return scene.is_optional and not night.kept.has(scene.id) }
    not night.cut.has(scene.id) and not scene.needs.any(needed => casting.cuts.has(needed))
  })
}

fn is_cast(play: Play, night: Night, casting: Casting) -> Bool {
  claim result == is_fully_cast(play, night, casting)

  play.scenes.all(scene => {
    casting.cuts.has(scene.id)
      or scene.entrances.all(entrance => { has_actor(play, night, casting, scene, entrance.role) })
  })
}

fn has_actor(play: Play, night: Night, casting: Casting, scene: Scene, role: RoleId) -> Bool {
  actor = casting.actor(scene.id, role) else return false
  if night.out.has(actor) or not play.actors.has(actor) { return false }
  if play.roles[role].usual_actor == actor { return true }
  cover = Cover { actor, role }
  is_known = night.knows_scene(cover, scene.id) else return false
  is_known or (night.reads.get(cover) == true and not scene.bans_books)
}

// Two entrances clash if they're too close, and share an actor or a costume but not both.
fn has_clash(play: Play, casting: Casting) -> Bool {
  claim result
    == not (leaves_time_to_change(play, casting) and leaves_time_to_hand_over(play, casting))

  for i in 0..play.scenes.size {
    for j in 0..play.scenes.size {
      if has_clash_between(play, casting, i, j) { return true }
    }
  }

  false
}

fn has_clash_between(play: Play, casting: Casting, i: Size, j: Size) -> Bool {
  require i < play.scenes.size and j < play.scenes.size
  claim result
    == not (leaves_time_between(play, casting, i, j) and hands_over_in_time(play, casting, i, j))

  (earlier, later) = (play.scenes[i], play.scenes[j])
  if casting.cuts.has(earlier.id) or casting.cuts.has(later.id) { return false }
  earlier_top = running_time(play.scenes[..i], casting.cuts)
  later_top = running_time(play.scenes[..j], casting.cuts)
  earlier.entrances.any(first => later.entrances.any(second => {
    comes_on = later_top + second.on
    earlier_top + first.on <= comes_on
      and comes_on < earlier_top + first.off + play.roles[second.role].change
      and (first.role == second.role)
        != (casting.actor(earlier.id, first.role) == casting.actor(later.id, second.role))
  }))
}

fn has_unapproved_split(play: Play, night: Night, casting: Casting) -> Bool {
  claim result == not splits_only_if_approved(play, night, casting)

  play.scenes.any(one => play.scenes.any(other => {
    if casting.cuts.has(one.id) or casting.cuts.has(other.id) { return false }
    one.entrances.any(entrance => {
      other.has(entrance.role)
        and casting.actor(one.id, entrance.role) != casting.actor(other.id, entrance.role)
        and night.splits.get(entrance.role) != true
    })
  }))
}
