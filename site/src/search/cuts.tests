import ../rules/casting { Part }
import ../rules/night { Cover }
import ../rules/plan { Plan }
import ../rules/play { Role }
import ../rules/sketch { actor, add_scene, role, scene }
import ../test_support/plain_search { Price, would_read }
import ../test_support/worlds {
  cutting_world, every_choice, reading_world, serial_world, shared_world, small_world,
  with_every_yes,
}

// Adds up a casting's price from its finished form, which the search never does.
fn total_price(play: Play, night: Night, casting: Casting) -> Price {
  var total = play.scenes.filter(it => casting.cuts.has(it.id)).sum(prices.cut)
  for id, details in play.roles {
    players = Set.of(casting.cast.filter((part, _) => part.role == id).values())
    total += max(players.size - 1, 0) * (prices.split + unless(night.splits.has(id)))
    for player in players {
      if player == details.usual_actor { continue }
      total += prices.cover(play, id) + unless(night.knows.has(Cover { actor: player, role: id }))
    }
  }

  for part, player in casting.cast {
    if player != play.roles[part.role].usual_actor
        and night.knows.get(Cover { actor: player, role: part.role }) is some(:by_scene(said))
        and not said.has(part.scene) {
      total += prices.new_scene
    }
  }

  read = casting.cast.filter((part, player) => would_read(play, night, player, part))
  readers = Set.of(read.map((part, player) => Cover { actor: player, role: part.role }))
  total += readers.keys().sum(cover => unless(night.reads.has(cover)))
  read_time = play.scenes.sum(it => it.entrances.sum(entrance => {
    if read.has(Part { scene: it.id, role: entrance.role }) {
      Int(entrance.off) - entrance.on
    } else {
      0
    }
  }))

  (readers.size, total, read_time)
}

fn unless(is_answered: Bool) -> Int {
  if is_answered { 0 } else { prices.question }
}

// Tries every set of cuts with every casting, and lets the proved check judge them.
fn every_valid_casting(play: Play, night: Night) -> List<Casting> {
  here = play.actors.keys().filter(it => not night.out.has(it))
  var valid = List<Casting>()
  for flags in every_choice(play.scenes.size, 2) {
    var casting = Casting {}
    for at, it in play.scenes {
      if flags[at] == 1 { casting.cuts.add(it.id) }
    }

    parts = Set.of(appearances(play, casting.cuts).map(it => it.part)).keys()
    for choice in every_choice(parts.size, here.size) {
      for at, part in parts { casting.cast[part] = here[choice[at]] }
      if Plan.check(play, night, casting) is not none { valid.push(casting) }
    }
  }

  valid
}

fn search(play: Play, night: Night, outlook: Outlook) -> Casting? {
  var effort = Effort { steps_left: 100_000 }
  best_casting(play, night, outlook, edit effort)
    else best_with_books(play, night, outlook, any_number, edit effort)
}

test "the search finds as cheap a night as trying everything does" (seed: u32, outlook: Outlook) {
  (play, night) = small_world(seed)
  assumed = if outlook is :hopeful { with_every_yes(play, night) } else { night }
  found = search(play, night, outlook)
  lowest = every_valid_casting(play, assumed).map(it => total_price(play, night, it)).min()
  expect found.map(it => total_price(play, night, it)) == lowest
  expect lowest_price(play, night, assumed) == lowest
  if found is some(casting) { expect Plan.check(play, assumed, casting) is not none }
  if outlook is :hopeful and found is not none {
    expect unavoidable_bottleneck(play, night) is none
  }
}

fn lowest_price(play: Play, night: Night, assumed: Night) -> Price? {
  plain_search.lowest_price(play, assumed, casting => total_price(play, night, casting))
}

fn expect_cheapest(play: Play, night: Night, outlook: Outlook) {
  assumed = if outlook is :hopeful { with_every_yes(play, night) } else { night }
  found = search(play, night, outlook)
  expect found.map(it => total_price(play, night, it)) == lowest_price(play, night, assumed)
  expect found is none or found.map(it => Plan.check(play, assumed, it) is not none) == true
  expect found is none or unavoidable_bottleneck(play, night) is none
}

test "the search finds the cheapest night with close changes and chains of cuts" (
  seed: u32,
  outlook: Outlook,
) {
  (play, night) = serial_world(seed)
  expect_cheapest(play, night, outlook)
}

test "the search finds the cheapest night with costumes that have to change hands" (
  seed: u32,
  outlook: Outlook,
) {
  (play, night) = shared_world(seed)
  expect_cheapest(play, night, outlook)
}

test "the search finds the cheapest night with the fewest readings, and then the shortest" (
  seed: u32,
  outlook: Outlook,
) {
  (play, night) = reading_world(seed)
  expect_cheapest(play, night, outlook)
}

test "the search finds the cheapest night with several readings, and with a reading and a cut" {
  set_time_limit(120s)
  var several = 0, with_cuts = 0, partly_known = 0
  for seed in 0..900 {
    (play, night) = reading_world(u32(seed))
    for outlook in Outlook.all { expect_cheapest(play, night, outlook) }

    found = search(play, night, :hopeful) else continue
    read = readings.all(play, night, found)
    if read.size > 1 { several += 1 }
    if read.size > 0 and found.cuts.size > 0 { with_cuts += 1 }
    if read.any(it => not found.covers(play).has(it)) { partly_known += 1 }
  }

  expect min(several, min(with_cuts, partly_known)) >= 20
}

test "the search finds the cheapest night with the stage manager's own cuts" (
  seed: u32,
  outlook: Outlook,
) {
  (play, night) = cutting_world(seed)
  expect_cheapest(play, night, outlook)
}

test "the search is right about own cuts of intervals, that stop the show or that take others along" {
  set_time_limit(120s)
  var intervals = 0, stopped = 0, chains = 0
  for seed in 0..800 {
    (play, night) = cutting_world(u32(seed))
    for outlook in Outlook.all { expect_cheapest(play, night, outlook) }

    if search(play, night, :hopeful) is none {
      if search(play, Night { ..night, cut: Set() }, :hopeful) is not none { stopped += 1 }
      continue
    }

    if night.cut.any(id => play.scene(id)?.is_interval() == true) { intervals += 1 }
    if lost_to_own_cuts(play, night).size > night.cut.size { chains += 1 }
  }

  expect min(intervals, min(stopped, chains)) >= 20
}

// The play with a second more, or less, for every change.
fn eased(play: Play, seconds: Int) -> Play {
  var changed = copy play
  for id, it in play.roles {
    changed.save_role(id, Role { ..it, change: max(it.change - seconds, 0) })
  }

  changed
}

test "the search finds the cheapest night in plays that turn on one second or lose a long chain" {
  set_time_limit(120s)
  var one_short = 0, exact = 0, long_chains = 0
  for seed in 0..1600 {
    (play, night) = serial_world(u32(seed))
    for outlook in Outlook.all { expect_cheapest(play, night, outlook) }

    found = search(play, night, :hopeful)
    if search(eased(play, 1), night, :hopeful) != found { one_short += 1 }
    if search(eased(play, -1), night, :hopeful) != found { exact += 1 }
    cuts = found?.cuts else continue
    if cuts.any(cut => with_dependents(play, cut).size >= 5) { long_chains += 1 }
  }

  expect min(one_short, exact) >= 100 and long_chains >= 20
}

fn serial() -> Play {
  var play = sketch.company("Serial", [("Ann", [("Spy", 0)]), ("Bo", [("King", 0), ("Ghost", 90)])])
  add_scene(edit play, "Court", "2", ["King"])
  add_scene(edit play, "Theft", "1", ["Spy"], is_optional: true)
  add_scene(edit play, "Chase", "1", ["King"], is_optional: true, needs: ["Theft"])
  add_scene(edit play, "Trial", "1", ["King"], is_optional: true, needs: ["Chase"])
  add_scene(edit play, "Interval", "2", [])
  add_scene(edit play, "Crypt", "2", ["Ghost"])
  play
}

test "a cut takes every scene that depends on it, unless one of those has to stay" {
  play = serial()
  var night = Night { out: Set.of([actor(play, "Ann")]) }
  night.knows[Cover { actor: actor(play, "Bo"), role: role(play, "Spy") }] = :nothing
  night.rule_out_other_readers(play, role(play, "Spy"))
  expect search(play, night, :hopeful)?.cuts
    == Set.of(["Theft", "Chase", "Trial"].map(it => scene(play, it)))

  night.kept.add(scene(play, "Trial"))
  expect search(play, night, :hopeful) is none
  expect unavoidable_bottleneck(play, night)?.scene == scene(play, "Theft")
}

test "a scene isn't cut if somebody needs its length to change in" {
  var play =
    sketch.company("Filler", [("Ann", [("Singer", 0)]), ("Bo", [("King", 0), ("Ghost", 30)])])
  add_scene(edit play, "Court", "2", ["King"])
  add_scene(edit play, "Song", "1", ["Singer"], is_optional: true)
  add_scene(edit play, "Crypt", "2", ["Ghost"])
  expect search(play, Night { out: Set.of([actor(play, "Ann")]) }, :confirmed_only) is none
}

test "a chain of thirty scenes is cut from the missing role onward, in whichever order it runs" {
  var play = sketch.company("Saga", [("Ann", [("Spy", 0)]), ("Bo", [("King", 0)])])
  for at in 0..30 {
    needs: List<Text> = if at == 0 { [] } else { ["Part {at - 1}"] }
    cast: List<Str> = if at == 3 { ["Spy", "King"] } else { ["King"] }
    add_scene(edit play, "Part {at}", "1", cast, is_optional: true, needs: needs.map(it => it[..]))
  }

  lost = play.scenes[3..].map(it => it.id)
  if each(false, true) {
    for it in play.scenes[1..].list() { play.move_scene(it.id, play.scenes[0].id) }
  }

  var night = Night { out: Set.of([actor(play, "Ann")]) }
  expect search(play, night, :hopeful)?.cuts == Set.of(lost)
  night.kept.add(scene(play, "Part 29"))
  expect search(play, night, :hopeful) is none
}
