import test_tabs { css }
import ../rules/book { Book }
import ../rules/clock { stopwatch }
import ../rules/night { Night }
import ../rules/sketch
import ../search/interview { next_step }
import ../test_support/prompter
import ../test_support/steps
import ../test_support/worlds {
  cutting_world, reading_world, serial_world, shared_world, small_world,
}
import ./messages

// Where the interview ends if every question that's left gets a yes.
fn finished(play: Play, take night: Night) -> Plan? {
  loop {
    match next_step(play, night).step {
      :asking(asking) => night.answer(play, asking.question, true)
      :ready(plan) => return plan
      :stuck(_) => return none
    }
  }
}

fn some_plan(seed: u32) -> Plan? {
  (play, night) = if seed % 4 == 0 { small_world(seed) } else { serial_world(seed) }
  finished(play, Book(play, night).night)
}

fn shared_plan(seed: u32) -> Plan? {
  (play, night) = shared_world(seed)
  finished(play, Book(play, night).night)
}

fn plans_with_readers(seeds: Int) -> List<Plan> {
  plans = List.filled_by(seeds, seed => {
    (play, night) = reading_world(u32(seed))
    finished(play, Book(play, night).night)
  })

  plans.filter_map(plan => plan).filter(plan => prompter.credits(plan).any(it => it.read.size > 0))
}

fn plans_with_own_cuts(seeds: Int) -> List<Plan> {
  plans = List.filled_by(seeds, seed => {
    (play, night) = cutting_world(u32(seed))
    finished(play, Book(play, night).night)
  })

  plans.filter_map(plan => plan).filter(plan => not plan.night.cut.is_empty())
}

fn expect_prompters_sheet(plan: Plan) {
  expect cast(plan).map(it => it.read) == prompter.table_rows(plan).map(it => it.read.join(", "))
  expect cast(plan).map(it => (it.role, it.actor, it.usually, it.scenes, it.is_cover, it.is_split))
    == prompter.table_rows(plan)
      .map(it => (it.role, it.actor, it.usually, it.scenes.join(", "), it.is_cover, it.is_split))
  expect tight_changes(plan).map(it => (it.at, it.actor, it.change, it.needs, it.has))
    == prompter.tight(plan).map(it => {
      (
        it.off,
        plan.play.actors[it.actor],
        prompter.name_of(plan.play, it),
        it.needs,
        it.on - it.off,
      )
    })

  expect handover_rows(plan)
      .map(it => (it.role, it.from, it.to, it.at, it.needs, it.has, it.is_tight))
    == prompter.handovers(plan)
      .map(it => (it.role, it.giver, it.taker, it.off, it.needs, it.on - it.off, it.is_tight()))
  expect messages.announcement(plan) == prompter.speech(plan)
  expect messages.as_text(plan) == prompter.message(plan)
}

test "the sheet says what a prompter would see" (seed: u32) {
  expect_prompters_sheet(some_plan(seed) else return)
}

test "the sheet agrees with a prompter on splits, on cuts, and with 0, 59 and 60 seconds to spare" {
  set_time_limit(120s)
  plans = List.filled_by(500, seed => some_plan(u32(seed))).filter_map(plan => plan)
  for plan in plans { expect_prompters_sheet(plan) }

  spares = plans.flat_map(prompter.changes).map(it => it.on - it.off - it.needs)
  for spare in [0, 59, 60] { expect spares.count(it => it == spare) >= 10 }
  expect plans.count(plan => cast(plan).any(row => row.is_split)) >= 10
  expect plans.count(plan => plan.casting.cuts.size > 0 and tight_changes(plan).size > 0) >= 10
}

test "the sheet agrees with a prompter on handovers that have 0, 59 and 60 seconds to spare" {
  set_time_limit(120s)
  plans = List.filled_by(1000, seed => shared_plan(u32(seed))).filter_map(plan => plan)
  for plan in plans { expect_prompters_sheet(plan) }

  spares = plans.flat_map(prompter.handovers).map(it => it.on - it.off - it.needs)
  for spare in [0, 59, 60] { expect spares.count(it => it == spare) >= 10 }
}

test "the sheet agrees with a prompter on readings of a whole part, of some of it, and of half a split" {
  set_time_limit(120s)
  plans = plans_with_readers(600)
  for plan in plans { expect_prompters_sheet(plan) }

  read = plans.flat_map(prompter.credits).filter(it => it.read.size > 0)
  expect read.count(it => it.read == it.scenes) >= 10
    and read.count(it => it.read != it.scenes) >= 10
  expect read.count(it => it.is_split) >= 10
}

test "the sheet agrees with a prompter on the stage manager's own cuts" {
  set_time_limit(120s)
  plans = plans_with_own_cuts(300)
  for plan in plans { expect_prompters_sheet(plan) }

  expect plans.count(plan => plan.casting.cuts.size > plan.night.cut.size) >= 10
}

test "a tight change is new unless it's made on an ordinary night, in no more time" {
  set_time_limit(120s)
  var answers = List<Bool>()
  for seed in 0..1000 {
    plan = some_plan(u32(seed)) else continue
    ordinary = Plan.check(plan.play, Night {}, Casting.usual(plan.play)) else continue
    expected = prompter.tight(plan).map(it => prompter.changes(ordinary).all(usual => {
      (usual.actor, usual.from, usual.to) != (it.actor, it.from, it.to)
        or usual.on - usual.off > it.on - it.off
    }))

    expect tight_changes(plan).map(row => row.is_new) == expected
    answers.append(expected)
  }

  expect answers.has(true) and answers.has(false)
}

fn expect_prompters_page(plan: Plan) {
  tab = steps.open_stored(plan.play, plan.night)
  expect steps.figures(tab) == prompter.figures(plan)
  expect tab.texts(css("blockquote")).first() == prompter.speech(plan).map(it => "“{it}”")
  expect tab.texts(css(".cue-card h3, .cue-card li")) == prompter.cards(plan)

  cuts = steps.cuts(tab)
  expect cuts.size == prompter.cuts(plan).size
  for at, heading in prompter.cuts(plan) { expect cuts[at].starts_with("{heading} ") }

  gone = plan.play.scenes.filter(it => plan.casting.cuts.has(it.id))
  expect cuts.map(it => it.contains("Your cut")) == gone.map(it => plan.night.cut.has(it.id))

  offered = tab.texts(css(".optional li div"))
  expect offered.size == prompter.could_go(plan).size
  for at, heading in prompter.could_go(plan) { expect offered[at].starts_with("{heading} ") }

  if prompter.credits(plan).size > 0 {
    expect steps.rows(tab, ".cast") == prompter.table_rows(plan).map(it => {
      role = if it.is_split { "{it.role} Split" } else { it.role }
      actor = if it.is_cover { "{it.actor} for {it.usually}" } else { it.actor }
      read = if it.read.is_empty() { "" } else { " Reads {it.read.join(", ")} from the book" }
      "{role} | {actor} | {it.scenes.join(", ")}{read}"
    })
  }

  expect steps.rows(tab, ".handovers") == prompter.handovers(plan).map(it => {
    role = if it.is_tight() { "{it.role} Tight" } else { it.role }
    times = [it.off, it.needs, it.on - it.off].map(stopwatch).join(" | ")
    "{role} | {it.giver} | {it.taker} | {times}"
  })

  hurried = steps.rows(tab, ".tight-changes")
  expect hurried.map(row => row.replace(" New |", " |")) == prompter.tight(plan).map(it => {
    (actor, change) = (plan.play.actors[it.actor], prompter.name_of(plan.play, it))
    "{actor} | {stopwatch(it.off)} | {change} | {stopwatch(it.needs)} | {stopwatch(it.on - it.off)}"
  })

  tab.click("Copy for the company")
  expect tab.copied() == prompter.message(plan)
}

test "the page shows and copies what a prompter would see" with test_tabs {
  set_time_limit(120s)
  expect_prompters_page(some_plan(u32(each(0..60))) else return)
}

test "the page agrees with a prompter when costumes change hands" with test_tabs {
  set_time_limit(120s)
  plans = List.filled_by(150, seed => shared_plan(u32(seed))).filter_map(plan => plan)
  expect_prompters_page(plans.filter(plan => prompter.handovers(plan).size > 1)[each(0..12)])
}

test "the page agrees with a prompter when somebody reads" with test_tabs {
  set_time_limit(120s)
  expect_prompters_page(plans_with_readers(80)[each(0..12)])
}

test "the page agrees with a prompter when the stage manager has cut a scene" with test_tabs {
  set_time_limit(120s)
  expect_prompters_page(plans_with_own_cuts(60)[each(0..12)])
}

test "an entrance that's written down twice has one change before it" with test_tabs {
  var play = sketch.company("Twice", [("Ann", [("Ghost", 10)]), ("Bo", [("King", 0)])])
  sketch.add_scene(edit play, "Court", "1", ["King"])
  sketch.add_scene(edit play, "Crypt", "1", ["Ghost 0:30-1:00", "Ghost 0:30-1:00"])
  night = Night { out: Set.of([sketch.actor(play, "Ann")]) }
  expect_prompters_page(finished(play, night) else panic("no plan"))
}
