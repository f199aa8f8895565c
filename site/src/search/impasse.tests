import ../rules/night { Cover }
import ../rules/sketch { actor, add_scene, role, scene }
import ../test_support/plain_search
import ../test_support/worlds {
  cutting_world, every_choice, reading_world, shared_world, with_every_yes,
}
import ./interview { next_step }

table Impasse.handovers(self) -> List<Handover> {
  :would_be_empty(found, _) or :near_miss(found, _) => found
  else => []
}

table Impasse.barred(self) -> List<SceneId> {
  :all_cut(barred) or :barred_cuts(barred) => barred
  else                                     => []
}

fn could_go_on(play: Play, night: Night, spares: [RoleId]) -> Bool {
  plain_search.lowest_price(play, with_every_yes(play, night), _ => (0, 0, 0), spares: spares)
    is not none
}

test "a dead end blames costumes just when spares would do it, and blames none that it needn't" {
  set_time_limit(120s)
  var blamed = 0
  for seed in 0..1500 {
    var (play, night) = shared_world(u32(seed))
    for role, _ in play.roles { night.rule_out_other_readers(play, role) }
    :stuck(impasse) = next_step(play, night).step else continue
    roles = roles_in(impasse.handovers())
    expect roles.is_empty() == not could_go_on(play, night, play.roles.keys())
    if roles.is_empty() { continue }
    blamed += 1
    expect could_go_on(play, night, roles)
    for one in roles {
      expect not could_go_on(play, night, roles.filter(it => it != one))
    }
  }

  expect blamed >= 100
}

fn allowing_books(play: Play, scenes: [SceneId]) -> Play {
  var lenient = copy play
  for it in play.scenes.filter(it => scenes.has(it.id)) {
    lenient.save_scene(Scene { ..it, bans_books: false })
  }

  lenient
}

test "a dead end blames scenes just when books there would do it, and comes only when no book can" {
  set_time_limit(120s)
  var blamed = 0, several = 0, with_costumes = 0
  for seed in 0..2000 {
    (play, night) = reading_world(u32(seed))
    :stuck(impasse) = next_step(play, night).step else continue
    expect not could_go_on(play, night, [])
    expect impasse.handovers().is_empty() == not could_go_on(play, night, play.roles.keys())

    (bans, all) = (impasse.bans(), play.scenes.map(it => it.id))
    expect bans.is_empty() == not could_go_on(allowing_books(play, all), night, [])
    if bans.is_empty() { continue }
    blamed += 1
    if bans.size > 1 { several += 1 }
    if not impasse.handovers().is_empty() { with_costumes += 1 }
    expect could_go_on(allowing_books(play, bans), night, [])
    for one in bans {
      expect not could_go_on(allowing_books(play, bans.filter(it => it != one)), night, [])
    }
  }

  expect blamed >= 50 and min(several, with_costumes) >= 3
}

// Whether some set of cuts that has this scene keeps the rules about cuts, whoever plays what.
fn could_lose(play: Play, night: Night, id: SceneId) -> Bool {
  every_choice(play.scenes.size, 2).any(flags => {
    var gone = Set<SceneId>()
    for at, it in play.scenes {
      if flags[at] == 1 { gone.add(it.id) }
    }

    gone.has(id) and play.scenes.all(it => if gone.has(it.id) {
      it.is_optional and not night.kept.has(it.id)
    } else {
      it.needs.all(needed => not gone.has(needed))
    })
  })
}

test "a dead end blames just the cuts that can't be made, and gives the usual reasons after others" {
  set_time_limit(120s)
  var barred = 0, with_costumes = 0
  for seed in 0..1000 {
    var (play, night) = cutting_world(u32(seed))

    // A costume is seldom in the way while somebody could still read the whole part.
    if seed % 3 > 0 {
      for role, _ in play.roles { night.rule_out_other_readers(play, role) }
    }

    :stuck(impasse) = next_step(play, night).step else continue
    expect not could_go_on(play, night, [])
    expect impasse.barred() == night.cut.keys().filter(id => not could_lose(play, night, id))
    expect impasse.handovers().is_empty() == not could_go_on(play, night, play.roles.keys())
    if not impasse.barred().is_empty() { barred += 1 }
    if not impasse.handovers().is_empty() { with_costumes += 1 }
  }

  expect barred >= 50 and with_costumes >= 3
}

// Both roles could be shared with no time between. Only the Maid could go to one actor instead, who
// would have to hand the Cook on.
test "a costume that's only rushed to save trouble isn't blamed" {
  var play = sketch.company("Two costumes", [
    ("Ann", [("Ghost", 10), ("Maid", 10)]),
    ("Bo", []),
    ("Cy", []),
    ("Di", []),
    ("Ed", []),
    ("Flo", [("Cook", 0)]),
    ("Gus", []),
  ])

  add_scene(edit play, "One", "1", ["Ghost", "Maid"])
  add_scene(edit play, "Two", "1", ["Ghost", "Maid"])
  add_scene(edit play, "Three", "1", ["Maid 0:30-1:00", "Cook"])
  add_scene(edit play, "Kitchen", "90", ["Cook"])
  var night = Night { out: Set.of([actor(play, "Ann")]) }
  for (name, part, titles) in [
    ("Bo", "Ghost", ["One"].list()),
    ("Cy", "Ghost", ["Two"].list()),
    ("Di", "Maid", ["One"].list()),
    ("Ed", "Maid", ["Two", "Three"].list()),
    ("Flo", "Maid", ["One", "Two", "Three"].list()),
  ] {
    cover = Cover { actor: actor(play, name), role: role(play, part) }
    night.answer_scenes(
      play,
      cover,
      play.scenes_with(cover.role),
      titles.map(title => scene(play, title)),
    )
  }

  for part in ["Ghost", "Maid"] {
    night.rule_out_the_rest(play, role(play, part))
    night.rule_out_other_readers(play, role(play, part))
  }

  var effort = Effort { steps_left: 10_000 }
  expect rushed(play, night, play.roles.keys(), edit effort)?.size == 2
  expect roles_in(explain(play, night, false, 10_000).handovers()) == [role(play, "Ghost")]
}

test "a long play with many optional pauses is found to have nothing left, and isn't given up on" {
  var play = sketch.company("Revue", [("Ann", [("Host", 0)]), ("Bo", [])])
  for at in 0..20 {
    add_scene(edit play, "Sketch {at}", "2", ["Host"], is_optional: true)
    add_scene(edit play, "Pause {at}", "3", [], is_optional: true)
  }

  var night = Night { out: Set.of([actor(play, "Ann")]) }
  night.rule_out_the_rest(play, role(play, "Host"))
  night.rule_out_other_readers(play, role(play, "Host"))
  expect next_step(play, night).step == :stuck(:would_be_empty([], []))
}
