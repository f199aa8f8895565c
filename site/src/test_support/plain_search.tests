// Tries every set of cuts with every casting, and drops one only when it already breaks a rule or
// costs too much. It's written from the brief, and calls none of the code that it's compared with.
import ../rules/casting { Casting, Part }
import ../rules/night { Cover, Night }
import ../rules/play { ActorId, Play, RoleId }
import ./worlds { every_choice }

data Stay { part: Part, on: Int, off: Int, has_spare: Bool }

// The number of readings, then the upheaval, and then the time on stage with a book.
pub type Price = (Int, Int, Int)

// `price` mustn't fall as a casting is filled in. The roles in `spares` have a costume for
// everyone.
pub fn lowest_price(
  play: Play,
  night: Night,
  price: fn(Casting) -> Price,
  spares: [RoleId] = [],
) -> Price? {
  var lowest: Price? = none
  for flags in every_choice(play.scenes.size, 2) {
    var casting = Casting {}
    for at, scene in play.scenes {
      if flags[at] == 1 { casting.cuts.add(scene.id) }
    }

    if may_cut(play, night, casting) {
      fill(play, night, stays(play, casting, spares), 0, edit casting, edit lowest, price)
    }
  }

  lowest
}

fn may_cut(play: Play, night: Night, casting: Casting) -> Bool {
  if stays(play, casting, []).is_empty() { return false }
  play.scenes.all(scene => if casting.cuts.has(scene.id) {
    scene.is_optional and not night.kept.has(scene.id)
  } else {
    not night.cut.has(scene.id) and scene.needs.all(needed => not casting.cuts.has(needed))
  })
}

fn stays(play: Play, casting: Casting, spares: [RoleId]) -> List<Stay> {
  var found = List<Stay>(), clock = 0
  for scene in play.scenes {
    if casting.cuts.has(scene.id) { continue }
    for it in scene.entrances {
      part = Part { scene: scene.id, role: it.role }
      found.push(Stay {
        part,
        on: clock + it.on,
        off: clock + it.off,
        has_spare: spares.has(it.role),
      })
    }

    clock += scene.length
  }

  found
}

fn fill(
  play: Play,
  night: Night,
  all: [Stay],
  done: Int,
  edit casting: Casting,
  edit lowest: Price?,
  price: fn(Casting) -> Price,
) {
  so_far = price(casting)
  if lowest is some(best) and so_far >= best { return }
  next = all.get(done) else {
    lowest = so_far
    return
  }

  given = casting.cast.get(next.part)
  for actor, _ in play.actors {
    if (given is not none and given != actor) or not can_play(play, night, actor, next.part) {
      continue
    }

    if all[..done].any(it => conflict(play, night, it, casting.cast[it.part], next, actor)) {
      continue
    }

    casting.cast[next.part] = actor
    fill(play, night, all, done + 1, edit casting, edit lowest, price)
  }

  if given is none { casting.cast.swap_remove(next.part) }
}

fn can_play(play: Play, night: Night, actor: ActorId, part: Part) -> Bool {
  said = night.knows.get(Cover { actor, role: part.role })
  not night.out.has(actor)
    and (play.roles[part.role].usual_actor == actor
      or (said is some(:by_scene(scenes)) and scenes.get(part.scene) == true)
      or (would_read(play, night, actor, part)
        and night.reads.get(Cover { actor, role: part.role }) == true
        and play.scenes.any(scene => scene.id == part.scene and not scene.bans_books)))
}

pub fn would_read(play: Play, night: Night, actor: ActorId, part: Part) -> Bool {
  play.roles[part.role].usual_actor != actor
    and match night.knows.get(Cover { actor, role: part.role }) {
      some(:nothing) => true
      some(:by_scene(scenes)) => scenes.get(part.scene) == false
      none => false
    }
}

fn conflict(
  play: Play,
  night: Night,
  one: Stay,
  who: ActorId,
  other: Stay,
  actor: ActorId,
) -> Bool {
  (first, second) = if one.on <= other.on { (one, other) } else { (other, one) }
  is_too_soon = second.on - first.off < play.roles[second.part.role].change
  if one.part.role == other.part.role {
    return who != actor
      and (night.splits.get(one.part.role) != true or (is_too_soon and not one.has_spare))
  }

  who == actor and is_too_soon
}
