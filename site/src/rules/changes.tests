import ./sample
import ./sketch { add_scene, scene }

fn doubling() -> Play {
  var play = sketch.company("Doubling", [("Ann", [("King", 20), ("Ghost", 45)])])
  add_scene(edit play, "Court", "3", ["King 0:00-2:30", "King 0:10-0:20"])
  add_scene(edit play, "Song", "1", [], is_optional: true)
  add_scene(edit play, "Crypt", "4", ["King 3:00-4:00", "Ghost 0:15-1:00", "Ghost 1:10-1:41"])
  play
}

fn figures(change: Change) -> (Int, Int, Bool) {
  (change.available(), change.spare(), change.is_tight())
}

test "a change runs from the last exit in one role to the first entrance in the next" {
  expect all(doubling(), Casting.usual(doubling())).map(figures)
    == [(105, 60, false), (79, 59, true)]
}

test "a cut shortens the change that ran through it, which then counts as new" {
  play = doubling()
  usual = all(play, Casting.usual(play))
  tonight = all(play, Casting { ..Casting.usual(play), cuts: Set.of([scene(play, "Song")]) })
  expect tonight.map(figures) == [(45, 0, true), (79, 59, true)]
  expect tonight.map(it => it.is_rehearsed(usual)) == [false, true]
}

test "the sample's usual casting has time for every change" {
  expect all(sample.play(), Casting.usual(sample.play())).all(it => it.spare() >= 0)
}
