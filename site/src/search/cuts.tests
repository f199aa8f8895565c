import ../rules/night { Cover }
import ../rules/plan { Plan }
import ../rules/sketch { actor, add_scene, role, scene }
import ./worlds { every_choice, small_world }

fn with_every_yes(play: Play, night: Night) -> Night {
  var hoped = copy night
  for role, _ in play.roles {
    _ = hoped.splits.get_or_insert(role, true)
    for actor, _ in play.actors {
      _ = hoped.knows.get_or_insert(Cover { actor, role }, :whole_part)
    }
  }

  hoped
}

// Adds up a casting's price from its finished form, which the search never does.
fn total_price(play: Play, night: Night, casting: Casting) -> Int {
  var total = play.scenes.filter(it => casting.cuts.has(it.id)).sum(prices.cut)
  for id, details in play.roles {
    players = Set.of(casting.cast.filter((part, _) => part.role == id).values())
    total += max(players.size - 1, 0) * (prices.split + unless(night.splits.has(id)))
    for player in players {
      if player == details.usual_actor { continue }
      total += prices.cover(play, id) + unless(night.knows.has(Cover { actor: player, role: id }))
    }
  }

  total
}

fn unless(is_answered: Bool) -> Int {
  if is_answered { 0 } else { prices.question }
}

// Tries every set of cuts with every casting, and lets the proved check judge them.
fn every_valid_casting(play: Play, night: Night) -> List<Casting> {
  here = play.actors.keys().filter(it => not night.out.has(it))
  var valid = List<Casting>()
  for flags in every_choice(play.scenes.size, 2) {
    var casting = Casting {}
    for at, it in play.scenes {
      if flags[at] == 1 { casting.cuts.add(it.id) }
    }

    parts = Set.of(appearances(play, casting.cuts).map(it => it.part)).keys()
    for choice in every_choice(parts.size, here.size) {
      for at, part in parts { casting.cast[part] = here[choice[at]] }
      if Plan.check(play, night, casting) is not none { valid.push(casting) }
    }
  }

  valid
}

fn search(play: Play, night: Night, outlook: Outlook) -> Casting? {
  var effort = Effort { steps_left: 100_000 }
  best_casting(play, night, outlook, edit effort)
}

test "the search finds as cheap a night as trying everything does" (seed: u32, outlook: Outlook) {
  (play, night) = small_world(seed)
  assumed = if outlook is :hopeful { with_every_yes(play, night) } else { night }
  found = search(play, night, outlook)
  lowest = every_valid_casting(play, assumed).map(it => total_price(play, night, it)).min()
  expect found.map(it => total_price(play, night, it)) == lowest
  if found is some(casting) { expect Plan.check(play, assumed, casting) is not none }
  if outlook is :hopeful and found is not none {
    expect unavoidable_bottleneck(play, night) is none
  }
}

fn serial() -> Play {
  var play = sketch.company("Serial", [("Ann", [("Spy", 0)]), ("Bo", [("King", 0), ("Ghost", 90)])])
  add_scene(edit play, "Court", "2", ["King"])
  add_scene(edit play, "Theft", "1", ["Spy"], is_optional: true)
  add_scene(edit play, "Chase", "1", ["King"], is_optional: true, needs: ["Theft"])
  add_scene(edit play, "Trial", "1", ["King"], is_optional: true, needs: ["Chase"])
  add_scene(edit play, "Interval", "2", [])
  add_scene(edit play, "Crypt", "2", ["Ghost"])
  play
}

test "a cut takes every scene that depends on it, unless one of those has to stay" {
  play = serial()
  var night = Night { out: Set.of([actor(play, "Ann")]) }
  night.knows[Cover { actor: actor(play, "Bo"), role: role(play, "Spy") }] = :nothing
  expect search(play, night, :hopeful)?.cuts
    == Set.of(["Theft", "Chase", "Trial"].map(it => scene(play, it)))

  night.kept.add(scene(play, "Trial"))
  expect search(play, night, :hopeful) is none
  expect unavoidable_bottleneck(play, night)?.scene == scene(play, "Theft")
}

test "a scene isn't cut if somebody needs its length to change in" {
  var play =
    sketch.company("Filler", [("Ann", [("Singer", 0)]), ("Bo", [("King", 0), ("Ghost", 30)])])
  add_scene(edit play, "Court", "2", ["King"])
  add_scene(edit play, "Song", "1", ["Singer"], is_optional: true)
  add_scene(edit play, "Crypt", "2", ["Ghost"])
  expect search(play, Night { out: Set.of([actor(play, "Ann")]) }, :confirmed_only) is none
}
