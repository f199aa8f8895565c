import ../rules/casting { appearances }
import ../rules/sketch { actor, add_scene, role, scene }
import ./bottleneck { Bottleneck }

fn duel(interval: Str = "0:30") -> Play {
  var play = sketch.company("Duel", [
    ("Ann", [("Hero", 30)]),
    ("Bo", [("Rival", 30)]),
    ("Cy", [("Priest", 30)]),
  ])

  add_scene(edit play, "Insult", "2", ["Hero", "Rival"])
  add_scene(edit play, "Interval", interval, [])
  add_scene(edit play, "Duel", "4", ["Hero 0:00-3:00", "Rival 0:00-2:00", "Priest 3:30-4:00"])
  play
}

fn puzzle_for(night: Night, outlook: Outlook) -> Puzzle {
  Puzzle(duel(), night, outlook, appearances(duel(), Set()))
}

fn without(names: [Str]) -> Night {
  Night { out: Set.of(names.map(name => actor(duel(), name))) }
}

test "a role is one slot, unless it may be split" {
  expect puzzle_for(Night {}, :confirmed_only).slots.map(it => it.rivals) == [[1], [0], []]
  expect puzzle_for(Night {}, :hopeful).slots.map(it => it.role) == [0, 0, 1, 1, 2]

  refused = Night { splits: Map.of_pairs([(role(duel(), "Hero"), false)]) }
  expect puzzle_for(refused, :hopeful).slots.map(it => it.role) == [0, 1, 1, 2]
}

test "scenes stay in one slot if the costume couldn't change hands between them" {
  play = duel(interval: "0:29")
  slots = Puzzle(play, Night {}, :hopeful, appearances(play, Set())).slots
  expect slots.map(it => it.appearances.size) == [2, 2, 1]
}

test "a cover costs less once it's confirmed, and is ruled out by a no" {
  cover = Cover { actor: actor(duel(), "Cy"), role: role(duel(), "Hero") }
  var night = without(["Bo"])
  expect puzzle_for(night, :hopeful).slots[0].prices == [some(41), some(0)]
  expect puzzle_for(night, :confirmed_only).slots[0].prices == [none, some(0)]
  night.answer(duel(), :knows(cover), true)
  expect puzzle_for(night, :confirmed_only).slots[0].prices == [some(35), some(0)]
  night.knows[cover] = :nothing
  expect puzzle_for(night, :hopeful).slots[0].prices == [none, some(0)]
}

test "a bottleneck names the roles that compete, and the actors that they compete for" {
  play = duel()
  var night = without(["Ann"])
  expect bottleneck.find(puzzle_for(night, :hopeful)) is none

  for name in ["Hero", "Rival"] {
    night.knows[Cover { actor: actor(play, "Cy"), role: role(play, name) }] = :nothing
  }

  expect bottleneck.find(puzzle_for(night, :hopeful)) == Bottleneck {
    scene: scene(play, "Insult"),
    roles: [role(play, "Hero"), role(play, "Rival")],
    actors: [actor(play, "Bo")],
  }
}
