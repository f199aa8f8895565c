import ./casting { Part }
import ./sketch { actor, add_scene, role, scene }

// Bo takes the King for the Crypt alone, and keeps the Fool's costume until after the King's is
// free.
fn relay(cuts: [Str]) -> List<(Text, Text, Int, Int, Bool)> {
  var play = sketch.company("Relay", [("Ann", [("King", 20)]), ("Bo", [("Fool", 0)]), ("Cy", [])])
  add_scene(edit play, "Court", "3", ["King 0:00-2:30", "King 0:10-0:20", "Fool 0:00-2:40"])
  add_scene(edit play, "Song", "0:45", [], is_optional: true)
  add_scene(edit play, "Crypt", "2", ["Fool", "King 0:05-1:00", "King 0:05-1:00"])
  add_scene(edit play, "Tower", "1", ["King 0:19-1:00"])
  var casting = Casting { ..Casting.usual(play), cuts: Set.of(cuts.map(it => scene(play, it))) }
  for (part, name) in [("King", "Bo"), ("Fool", "Cy")] {
    casting.cast[Part { scene: scene(play, "Crypt"), role: role(play, part) }] = actor(play, name)
  }

  all(play, casting).map(it => {
    (play.actors[it.giver], play.actors[it.taker], it.from.off, it.available(), it.is_tight())
  })
}

test "a handover runs from a role's last exit to its next entrance, on tonight's clock" {
  expect relay([])
    == [("Ann", "Bo", 150, 80, false), ("Bo", "Cy", 160, 65, false), ("Bo", "Ann", 285, 79, true)]
  expect relay(["Song"])
    == [("Ann", "Bo", 150, 35, true), ("Bo", "Cy", 160, 20, true), ("Bo", "Ann", 240, 79, true)]
  expect relay(["Crypt"]) == []
}
