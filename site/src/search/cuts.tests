import ../rules/casting { Part, running_time }
import ../rules/night { Cover }
import ../rules/plan { Plan }
import ../rules/play { ActorId }
import ../rules/sketch { actor, add_scene, role, scene }
import ./worlds { every_choice, small_world }

fn with_every_yes(play: Play, night: Night) -> Night {
  var hoped = copy night
  for role, _ in play.roles {
    _ = hoped.splits.get_or_insert(role, true)
    for actor, _ in play.actors {
      _ = hoped.knows.get_or_insert(Cover { actor, role }, :whole_part)
    }
  }

  hoped
}

// Tries every set of cuts with every casting, and lets the proved check judge them.
fn longest_show(play: Play, night: Night) -> Int? {
  here = play.actors.keys().filter(it => not night.out.has(it))
  every_choice(play.scenes.size, 2)
    .filter_map(flags => {
      var cuts = Set<SceneId>()
      for at, it in play.scenes {
        if flags[at] == 1 { cuts.add(it.id) }
      }

      parts = Set.of(appearances(play, cuts).map(it => it.part)).keys()
      can_be_cast = every_choice(parts.size, here.size).any(choice => {
        var cast = Map<Part, ActorId>()
        for at, part in parts { cast[part] = here[choice[at]] }
        Plan.check(play, night, Casting { cuts, cast }) is not none
      })

      if can_be_cast { running_time(play.scenes, cuts) } else { none }
    })
    .max()
}

fn search(play: Play, night: Night, outlook: Outlook) -> Casting? {
  var effort = Effort { steps_left: 100_000 }
  best_casting(play, night, outlook, edit effort)
}

test "the search keeps as much of the show as trying everything does" (
  seed: u32,
  outlook: Outlook,
) {
  (play, night) = small_world(seed)
  assumed = if outlook is :hopeful { with_every_yes(play, night) } else { night }
  found = search(play, night, outlook)
  expect found.map(it => running_time(play.scenes, it.cuts)) == longest_show(play, assumed)
  if found is some(casting) { expect Plan.check(play, assumed, casting) is not none }
  if outlook is :hopeful and found is not none {
    expect unavoidable_bottleneck(play, night) is none
  }
}

fn serial() -> Play {
  var play = sketch.company("Serial", [("Ann", [("Spy", 0)]), ("Bo", [("King", 0), ("Ghost", 90)])])
  add_scene(edit play, "Court", "2", ["King"])
  add_scene(edit play, "Theft", "1", ["Spy"], is_optional: true)
  add_scene(edit play, "Chase", "1", ["King"], is_optional: true, needs: ["Theft"])
  add_scene(edit play, "Trial", "1", ["King"], is_optional: true, needs: ["Chase"])
  add_scene(edit play, "Interval", "2", [])
  add_scene(edit play, "Crypt", "2", ["Ghost"])
  play
}

test "a cut takes every scene that depends on it, unless one of those has to stay" {
  play = serial()
  var night = Night { out: Set.of([actor(play, "Ann")]) }
  night.knows[Cover { actor: actor(play, "Bo"), role: role(play, "Spy") }] = :nothing
  expect search(play, night, :hopeful)?.cuts
    == Set.of(["Theft", "Chase", "Trial"].map(it => scene(play, it)))

  night.kept.add(scene(play, "Trial"))
  expect search(play, night, :hopeful) is none
  expect unavoidable_bottleneck(play, night)?.scene == scene(play, "Theft")
}

test "a scene isn't cut if somebody needs its length to change in" {
  var play =
    sketch.company("Filler", [("Ann", [("Singer", 0)]), ("Bo", [("King", 0), ("Ghost", 30)])])
  add_scene(edit play, "Court", "2", ["King"])
  add_scene(edit play, "Song", "1", ["Singer"], is_optional: true)
  add_scene(edit play, "Crypt", "2", ["Ghost"])
  expect search(play, Night { out: Set.of([actor(play, "Ann")]) }, :confirmed_only) is none
}
