import json

fn two_hander() -> Play {
  var play = Play("Two Hander")
  ann = play.add_actor("Ann")
  king = play.add_role(Role { name: "King", usual_actor: ann, change: 30 })
  entrances: List<Entrance> = [Entrance { role: king, on: 10, off: 50 }]
  play.add_scene(Scene { id: SceneId(0), title: "Court", length: 60, entrances })
  play.add_scene(Scene { id: SceneId(0), title: "Interval", length: 600 })
  play
}

test "each scene gets an id of its own, and a role is found in just its scenes" {
  play = two_hander()
  expect play.scenes.map(scene => Int(scene.id)) == [3, 4]
  expect play.scenes_with(RoleId(2)) == [SceneId(3)]
  expect play.scenes.map(scene => scene.is_interval()) == [false, true]
}

test "a play reads back from JSON, unless it has been damaged" {
  text = json.encode(two_hander())
  expect json.try_decode<Play>(text) == two_hander()

  (good, bad) = each(
    (`"role":2`, `"role":9`),
    (`"off":50`, `"off":61`),
    (`"off":50`, `"off":10`),
    (`"id":4`, `"id":3`),
    (`"next_id":5`, `"next_id":4`),
  )

  expect text.contains(good) and json.try_decode<Play>(text.replace(good, bad)) is none
}
