import json
import ./sample
import ./sketch

fn two_hander() -> Play {
  var play = Play("Two Hander")
  ann = play.add_actor("Ann")
  king = play.add_role(Role { name: "King", usual_actor: ann, change: 30 })
  entrances: List<Entrance> = [Entrance { role: king, on: 10, off: 50 }]
  play.add_scene(Scene { id: SceneId(0), title: "Court", length: 60, entrances })
  play.add_scene(Scene { id: SceneId(0), title: "Interval", length: 600 })
  play
}

test "each scene gets an id of its own, and a role is found in just its scenes" {
  play = two_hander()
  expect play.scenes.map(scene => Int(scene.id)) == [3, 4]
  expect play.scenes_with(RoleId(2)) == [SceneId(3)]
  expect play.scenes.map(scene => scene.is_interval()) == [false, true]
}

test "a play reads back from JSON, unless it has been damaged" {
  text = json.encode(two_hander())
  expect json.try_decode<Play>(text) == two_hander()

  (good, bad) = each(
    (`"role":2`, `"role":9`),
    (`"off":50`, `"off":61`),
    (`"off":50`, `"off":10`),
    (`"id":4`, `"id":3`),
    (`"needs":[]`, `"needs":[9]`),
    (`"needs":[]`, `"needs":[2]`),
    (`"next_id":5`, `"next_id":4`),
  )

  expect text.contains(good) and json.try_decode<Play>(text.replace(good, bad)) is none
}

test "removing something takes every mention of it along" {
  var play = sample.play()
  (ghost, swagman) = (sketch.role(play, "Ghost"), sketch.role(play, "Swagman"))
  play.remove_role(ghost)
  play.remove_actor(sketch.actor(play, "Tom"))
  play.remove_scene(sketch.scene(play, "The Swagman's Yarn"))
  billabong = play.scenes[7]
  expect billabong.needs.is_empty() and billabong.entrances.map(it => it.role) == [swagman]
  expect play.roles[swagman].usual_actor is none and play.actors.size == 6
}

test "a scene moves before another, or to the end" {
  var play = two_hander()
  play.move_scene(SceneId(4), SceneId(3))
  expect play.scenes.map(it => it.title) == ["Interval", "Court"]
  play.move_scene(SceneId(4), none)
  expect play == two_hander()
}

test "saving a scene replaces it, or adds it again if it has gone" {
  var play = two_hander()
  renamed = Scene { ..play.scenes[0], title: "Throne" }
  play.save_scene(renamed)
  expect play.scenes.map(it => it.title) == ["Throne", "Interval"]
  play.remove_scene(renamed.id)
  play.save_scene(renamed)
  expect play.scenes.map(it => (it.title, Int(it.id))) == [("Interval", 4), ("Throne", 5)]
}

test "a scene is saved without its need of one that has gone" {
  var play = two_hander()
  needs = [4, 9].map(id => SceneId(id)).list()
  play.save_scene(Scene { ..play.scenes[0], needs })
  play.add_scene(Scene { ..play.scenes[0], needs })
  expect play.scenes.map(it => it.needs.map(id => Int(id))) == [[4], [], [4]]
}

test "a play that has run out of ids gives out the lowest that are free" {
  var play = Play { ..two_hander(), next_id: Int.max_value() }
  play.remove_scene(SceneId(3))
  actor = play.add_actor("Bo")
  role = play.add_role(Role { name: "Fool", usual_actor: actor, change: 0 })
  scene = play.add_scene(play.scenes[0])
  expect [Int(actor), Int(role), Int(scene)] == [3, 5, 6]
  expect json.try_decode<Play>(json.encode(play)) == play
}
