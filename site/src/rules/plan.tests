import ./casting { Part }
import ./sketch { actor, add_scene, role, scene }

// Ann has just the 60 seconds of Song to get from the King into the Ghost.
fn haunting(ghost_change: Int = 60) -> Play {
  var play = sketch.company("Haunting", [
    ("Ann", [("King", 20), ("Ghost", ghost_change)]),
    ("Bo", [("Fool", 10)]),
    ("Cy", []),
  ])

  add_scene(edit play, "Court", "2", ["King", "Fool 0:30-1:00"])
  add_scene(edit play, "Song", "1", ["Fool"], is_optional: true)
  add_scene(edit play, "Crypt", "2", ["Ghost"])
  add_scene(edit play, "Letter", "1", ["Fool"], is_optional: true)
  add_scene(edit play, "Reply", "1", ["Fool"], is_optional: true, needs: ["Letter"])
  play
}

fn passes(play: Play, night: Night, casting: Casting) -> Bool {
  Plan.check(play, night, casting) is not none
}

fn cutting(play: Play, titles: [Str]) -> Casting {
  Casting { ..Casting.usual(play), cuts: Set.of(titles.map(title => scene(play, title))) }
}

fn recast(edit casting: Casting, play: Play, title: Str, role_name: Str, name: Str) {
  casting.cast[Part { scene: scene(play, title), role: role(play, role_name) }] = actor(play, name)
}

// The actor knows the role in just the scene of this title, or else in all of them.
fn teach(edit night: Night, play: Play, name: Str, role_name: Str, only: Str? = none) {
  cover = Cover { actor: actor(play, name), role: role(play, role_name) }
  all = play.scenes_with(cover.role)
  night.answer_scenes(
    play,
    cover,
    all,
    all.filter(id => only is none or play.scene(id)?.title == only),
  )
}

test "a change may take exactly the time there is, and not a second more" {
  expect passes(haunting(), Night {}, Casting.usual(haunting()))
  expect not passes(haunting(ghost_change: 61), Night {}, Casting.usual(haunting()))
}

test "a cut can't take away the time that a change needs" {
  expect not passes(haunting(), Night {}, cutting(haunting(), ["Song"]))
  expect passes(haunting(ghost_change: 0), Night {}, cutting(haunting(), ["Song"]))
}

test "a scene is cut only if it's optional, not kept and not needed" {
  play = haunting()
  expect passes(play, Night {}, cutting(play, ["Reply"]))
  expect passes(play, Night {}, cutting(play, ["Letter", "Reply"]))
  expect not passes(play, Night {}, cutting(play, ["Letter"]))
  expect not passes(play, Night {}, cutting(play, ["Crypt"]))
  expect not passes(play, Night { kept: Set.of([scene(play, "Reply")]) }, cutting(play, ["Reply"]))
}

test "the stage manager's cut has to be made, and by the same rules as any other" {
  play = haunting()
  (title, also, is_allowed) = each<(Str, List<Str>, Bool)>(
    ("Reply", [], true),
    ("Letter", ["Reply"], true),
    ("Letter", [], false),
    ("Song", [], false),
    ("Crypt", [], false),
  )

  night = Night { cut: Set.of([scene(play, title)]) }
  expect not passes(play, night, cutting(play, also))
  expect passes(play, night, cutting(play, also + [title])) == is_allowed
}

test "a cover has to be here, know the scene and be offstage" {
  play = haunting()
  var night = Night { out: Set.of([actor(play, "Ann")]) }, casting = Casting.usual(play)
  expect not passes(play, night, casting)

  recast(edit casting, play, "Court", "King", "Cy")
  recast(edit casting, play, "Crypt", "Ghost", "Cy")
  teach(edit night, play, "Cy", "King")
  expect not passes(play, night, casting)
  teach(edit night, play, "Cy", "Ghost", only: "Court")
  expect not passes(play, night, casting)
  teach(edit night, play, "Cy", "Ghost", only: "Crypt")
  expect passes(play, night, casting)

  recast(edit casting, play, "Court", "King", "Bo")
  teach(edit night, play, "Bo", "King")
  expect not passes(play, night, casting)
}

test "a reader has to be approved, and said not to know a scene that allows books" {
  var play = haunting()
  var night = Night { out: Set.of([actor(play, "Bo")]) }, casting = Casting.usual(play)
  for title in ["Court", "Song", "Letter", "Reply"] {
    recast(edit casting, play, title, "Fool", "Cy")
  }

  cover = Cover { actor: actor(play, "Cy"), role: role(play, "Fool") }
  night.reads[cover] = true
  expect not passes(play, night, casting)
  teach(edit night, play, "Cy", "Fool", only: "Court")
  expect passes(play, night, casting)
  expect not passes(play, Night { ..night, reads: Map() }, casting)
  expect not passes(play, Night { ..night, reads: Map.of_pairs([(cover, false)]) }, casting)

  play.save_scene(Scene { ..play.scenes[0], bans_books: true })
  expect passes(play, night, casting)
  play.save_scene(Scene { ..play.scenes[1], bans_books: true })
  expect not passes(play, night, casting)
}

test "a role is split only with approval" {
  play = haunting()
  var night = Night {}, casting = Casting.usual(play)
  recast(edit casting, play, "Song", "Fool", "Cy")
  teach(edit night, play, "Cy", "Fool")
  expect not passes(play, night, casting)
  night.splits[role(play, "Fool")] = false
  expect not passes(play, night, casting)
  night.splits[role(play, "Fool")] = true
  expect passes(play, night, casting)
}

// Cy has the King until the Song, and Ann takes him over after it.
fn handing_over(change: Int, cuts: [Str]) -> Bool {
  var play = sketch.company("Relay", [("Ann", [("King", change)]), ("Cy", [])])
  add_scene(edit play, "Court", "2", ["King 0:00-1:50", "King 0:10-0:20"])
  add_scene(edit play, "Song", "1", [], is_optional: true)
  add_scene(edit play, "Crypt", "2", ["King 0:05-2:00"])
  var night = Night {}, casting = cutting(play, cuts)
  recast(edit casting, play, "Court", "King", "Cy")
  teach(edit night, play, "Cy", "King")
  night.splits[role(play, "King")] = true
  passes(play, night, casting)
}

test "a handover may take exactly the time there is tonight, and not a second more" {
  expect handing_over(75, []) and not handing_over(76, [])
  expect handing_over(15, ["Song"]) and not handing_over(16, ["Song"])
}
