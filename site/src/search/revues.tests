// Light shows with many optional scenes, and so too many sets of cuts to try. Ann is out of each.
import ../rules/night { Night }
import ../rules/play { Play }
import ../rules/sketch { actor, add_scene }

pub fn without_ann(play: Play) -> Night { Night { out: Set.of([actor(play, "Ann")]) } }

// Each scene has the one role that it's named for. Only the first `required` of them have to stay.
pub fn turns(roles: [Str], required: Int = 1) -> Play {
  var play = sketch.company("Turns", [
    ("Ann", [("Singer", 60)]),
    ("Bob", [("King", 60), ("Ghost", 60)]),
    ("Cy", [("Clown", 60)]),
    ("Di", []),
  ])

  for at, role in roles {
    length = match role {
      "Singer" => "2"
      "Ghost" => "5"
      else => "3"
    }

    add_scene(edit play, "{role} {at + 1}", length, [role], is_optional: at >= required)
  }

  play
}

// Without the Singer's scene, Bob has no time to change from the King into the Ghost.
pub fn singer(scenes: Size = 16) -> Play {
  turns(List.filled_by(scenes, at => ["King", "Singer", "Ghost", "Clown"][min(at, 3)]))
}

pub fn rounds() -> Play {
  turns(List.filled_by(20, at => ["King", "Singer", "Ghost", "Clown"][at % 4]))
}
