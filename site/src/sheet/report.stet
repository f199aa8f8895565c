// The call sheet's rows and cue cards, which are proved against rules/evening.stet. The sentences
// that are made of them are in messages.stet.
import fields
import ../rules/casting { Casting, Part, Share }
import ../rules/changes
import ../rules/changes { Change, Cue }
import ../rules/evening { are_shares, has_share, is_share, plays, plays_in, reads_in }
import ../rules/handovers
import ../rules/handovers { Handover }
import ../rules/night { Cover }
import ../rules/plan { Plan }
import ../rules/play { ActorId, Entrance, Play, Scene, SceneId }
import ../rules/readings
import ../words

part proofs/report

// A split role has a row for each of its actors. `read` has those of its `scenes` that are played
// with the book.
pub data CastRow {
  id: Text,
  role: Text,
  actor: Text,
  usually: Text,
  scenes: Text,
  read: Text,
  is_cover: Bool,
  is_split: Bool,
}

pub CastRow is fields.Fields

// Who plays what tonight. The roles that have changed hands come first.
fn lineup(plan: Plan) -> List<Share> {
  claim are_shares(plan.play, plan.casting, result)

  // Every entrance that's made is listed once, and under the actor who makes it.
  claim every scene in plan.play.scenes {
    every entrance in scene.entrances {
      plan.casting.cuts.has(scene.id)
        or is_listed_once(result, plan.casting, Part { scene: scene.id, role: entrance.role })
    }
  }

  recast = plan.casting.covers(plan.play).map(share => share.role)
  roles = plan.play.roles.keys().sorted_by(role => not recast.has(role))
  shares = plan.casting.shares_of(plan.play, roles)
  prove every scene in plan.play.scenes {
    every entrance in scene.entrances {
      if not plan.casting.cuts.has(scene.id) {
        is_listed_once(shares, plan.casting, Part { scene: scene.id, role: entrance.role })
      }
    }
  } by {
    prove roles.has(entrance.role)
    lists_it_once(plan, shares, scene, entrance)
  }

  shares
}

spec fn is_listed_once(shares: [Share], casting: Casting, part: Part) -> Bool {
  any at, share in shares {
    share.actor == casting.cast.get(part) and every other in 0..shares.size {
      (shares[other].role == part.role and shares[other].scenes.has(part.scene)) == (other == at)
    }
  }
}

fn scenes_read(plan: Plan, share: Share) -> List<SceneId> {
  claim every id: SceneId {
    if is_share(plan.play, plan.casting, share) {
      result.has(id) == reads_in(plan.play, plan.night, plan.casting, share.actor, share.role, id)
    }
  }

  readings.scenes_read(plan.play, plan.night, share)
}

// A role whose scenes are all cut has no row.
pub fn cast(plan: Plan) -> List<CastRow> {
  claim result.size == lineup(plan).size
  claim every at, share in lineup(plan) { credits(result[at], plan.play, share) }
  claim every at, share in lineup(plan) {
    result[at].read
      == words.numbers_of(plan.play, scenes_read(plan, share)).map(number => "{number}").join(", ")
  }

  (play, shares) = (plan.play, lineup(plan))
  shares.map(share => {
    role = play.roles[share.role]
    CastRow {
      id: "{Int(share.role)}/{Int(share.actor)}",
      role: role.name,
      actor: play.actors[share.actor],
      usually: role.usual_actor.map(actor => play.actors[actor]) else "Nobody",
      scenes: words.numbers(play, share.scenes).join(", "),
      read: words.numbers(play, scenes_read(plan, share)).join(", "),
      is_cover: share.actor != role.usual_actor,
      is_split: shares.count(other => other.role == share.role) > 1,
    }
  })
}

spec fn credits(row: CastRow, play: Play, share: Share) -> Bool {
  play.roles.get(share.role) is some(role)
    and row.role == role.name
    and row.actor == play.actors.get(share.actor)
    and row.is_cover == (role.usual_actor != share.actor)
    and row.scenes == words.numbers_of(play, share.scenes).map(number => "{number}").join(", ")
}

// All the times are in seconds, and `at` is the exit that starts the change.
pub data TightRow {
  at: Int,
  actor: Text,
  change: Text,
  needs: Int,
  has: Int,
  is_new: Bool,
  id: Text,
}

pub TightRow is fields.Fields

spec fn tells_of(row: TightRow, play: Play, change: Change) -> Bool {
  play.roles.get(change.from.part.role) is some(from)
    and play.roles.get(change.to.part.role) is some(to)
    and play.actors.get(change.actor) == row.actor
    and row.change == "{from.name} into {to.name}"
    and (row.at, row.needs, row.has) == (change.from.off, to.change, change.to.on - change.from.off)
}

pub fn tight_changes(plan: Plan) -> List<TightRow> {
  claim result.size == changes.tight(plan).size
  claim every at, change in changes.tight(plan) { tells_of(result[at], plan.play, change) }

  play = plan.play
  usual = changes.all(play, Casting.usual(play))
  changes.tight(plan).map(change => TightRow {
    at: change.from.off,
    actor: play.actors[change.actor],
    change: "{play.roles[change.from.part.role].name} into {play.roles[change.to.part.role].name}",
    needs: change.to.change,
    has: change.available(),
    is_new: not change.is_rehearsed(usual),
    id: "{Int(change.actor)}/{change.to.on}",
  })
}

// All the times are in seconds, and `at` is when the costume is free.
pub data HandoverRow {
  at: Int,
  role: Text,
  from: Text,
  to: Text,
  needs: Int,
  has: Int,
  is_tight: Bool,
  id: Text,
}

pub HandoverRow is fields.Fields

spec fn describes(row: HandoverRow, play: Play, it: Handover) -> Bool {
  play.roles.get(it.to.part.role) is some(role)
    and (row.role, row.at, row.needs, row.has)
      == (role.name, it.from.off, role.change, it.to.on - it.from.off)
    and row.from == play.actors.get(it.giver)
    and row.to == play.actors.get(it.taker)
    and row.is_tight == (row.has < row.needs + 60)
}

pub fn handover_rows(plan: Plan) -> List<HandoverRow> {
  spec all = handovers.all(plan.play, plan.casting)
  claim result.size == all.size and every at, it in all { describes(result[at], plan.play, it) }

  play = plan.play
  handovers.all(play, plan.casting).map(handover => HandoverRow {
    at: handover.from.off,
    role: play.roles[handover.to.part.role].name,
    from: play.actors[handover.giver],
    to: play.actors[handover.taker],
    needs: handover.to.change,
    has: handover.available(),
    is_tight: handover.is_tight(),
    id: "{Int(handover.to.part.role)}/{handover.to.on}",
  })
}

// `cues` is the actor's whole evening, their own roles included. `handovers` has the costumes that
// they give or take, and `read` the parts that they play with the book.
pub data Card { actor: ActorId, cues: List<Cue>, handovers: List<Handover>, read: List<Part> }

// The costume that has to be collected for the cue at this position.
pub fn Card.taken_before(self, at: Int) -> List<Handover> {
  @handovers.filter(it => @cues.find_where(cue => cue.entrance.part == it.to.part) == at)
}

// The costume that has to be passed on after it.
pub fn Card.given_after(self, at: Int) -> List<Handover> {
  @handovers.filter(it => @cues.find_last_where(cue => cue.entrance.part == it.from.part) == at)
}

// There's a card for each actor who is covering.
pub fn cards(plan: Plan) -> List<Card> {
  claim result.all_distinct(card => card.actor)
  claim every actor: ActorId {
    result.any(card => card.actor == actor) == is_covering(plan, actor)
  }

  claim every card in result {
    card.cues == changes.cues(plan.play, plan.casting, card.actor)
  }

  claim every card in result {
    card.handovers == handovers.all(plan.play, plan.casting)
      .filter(it => card.actor == it.giver or card.actor == it.taker)
  }

  claim every card in result { card.read == parts_read(plan, card.actor) }

  all = handovers.all(plan.play, plan.casting)
  covering(plan).keys().map(actor => Card {
    actor,
    cues: changes.cues(plan.play, plan.casting, actor),
    handovers: all.filter(it => it.giver == actor or it.taker == actor),
    read: parts_read(plan, actor),
  })
}

fn parts_read(plan: Plan, actor: ActorId) -> List<Part> {
  claim every it in changes.track(plan.play, plan.casting, actor) {
    result.has(it.part)
      == reads_in(plan.play, plan.night, plan.casting, actor, it.part.role, it.part.scene)
  }

  changes.track(plan.play, plan.casting, actor)
    .map(it => it.part)
    .filter(
      it => readings.needs_book(plan.play, plan.night, Cover { actor, role: it.role }, it.scene)
    )
}

fn covering(plan: Plan) -> Set<ActorId> {
  claim every actor: ActorId { result.has(actor) == is_covering(plan, actor) }

  covers = plan.casting.covers(plan.play)
  prove every share in covers { is_covering(plan, share.actor) }

  Set.of(covers.map(share => share.actor))
}

spec fn is_covering(plan: Plan, actor: ActorId) -> Bool {
  any role, details in plan.play.roles {
    details.usual_actor != actor and plays(plan.play, plan.casting, actor, role)
  }
}
