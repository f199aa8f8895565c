import ../rules/casting { Part }
import ../rules/play { SceneId }

// It lasts a minute, in a role that takes 30 seconds to change into.
fn entrance(role: Int, on: Int) -> Appearance {
  Appearance { part: Part { scene: SceneId(1), role: RoleId(role) }, on, off: on + 60, change: 30 }
}

test "entrances need two actors just if they're in two roles, with too little time between" {
  (role, on) = (each(1, 2), each(89, 90))
  (first, second) = (entrance(1, 0), entrance(role, on))
  expect need_two_actors(first, second) == (role == 2 and on == 89)
  expect need_two_actors(second, first) == need_two_actors(first, second)
}

test "close entrances are a rush if they share an actor or a costume, but not both" {
  (actor, role, is_rush) = each((1, 1, false), (1, 2, true), (2, 1, true), (2, 2, false))
  on = each(89, 90)
  first = Stint.of(entrance(1, 0), ActorId(1))
  second = Stint.of(entrance(role, on), ActorId(actor))
  expect rush_actor_or_costume(first, second) == (is_rush and on == 89)
  expect rush_actor_or_costume(second, first) == rush_actor_or_costume(first, second)
}
