// How things are named in a sentence.
import ./rules/casting { Casting, Share }
import ./rules/clock { in_words }
import ./rules/plan { Plan }
import ./rules/play { ActorId, Play, RoleId, SceneId }
import ./rules/readings

// Joins names as in "Ann, Bo and Cy".
pub fn listed(names: [Text]) -> Text {
  match names {
    [] => ""
    [only] => only
    [.., last] => "{names[..names.size - 1].join(", ")} and {last}"
  }
}

pub fn actors(play: Play, ids: [ActorId]) -> Text { listed(ids.map(id => play.actors[id])) }

pub fn roles(play: Play, ids: [RoleId]) -> Text { listed(ids.map(id => play.roles[id].name)) }

// Scenes are numbered from 1. An interval has no number, and a cut changes nobody's.
pub fn number_of(play: Play, id: SceneId) -> Int? {
  claim every at, scene in play.scenes {
    if scene.id == id and scene.entrances.size > 0 {
      result == 1 + play.scenes[..at].count(earlier => earlier.entrances.size > 0)
    }
  }

  claim (result is none) == play.scenes.all(scene => scene.id != id or scene.entrances.size == 0)

  at = try play.scenes.find_where(scene => scene.id == id and not scene.is_interval())
  play.scenes[..at].count(scene => not scene.is_interval()) + 1
}

pub fn numbers(play: Play, ids: [SceneId]) -> List<Text> {
  numbers_of(play, ids).map(number => "{number}")
}

pub fn numbers_of(play: Play, ids: [SceneId]) -> List<Int> {
  claim every number: Int {
    result.has(number) == any id in ids { number_of(play, id) == number }
  }

  claim every at in 1..result.size { result[at - 1] < result[at] }

  Set.of(ids.filter_map(id => number_of(play, id))).keys().sorted()
}

// Names scenes by their numbers, or else by their titles, as in "scenes 2, 4 and “Interval”".
pub fn scenes(play: Play, ids: [SceneId]) -> Text {
  numbered = numbers(play, ids)
  titled = play.scenes.filter(it => it.is_interval() and ids.has(it.id)).map(it => "“{it.title}”")
  all = listed(numbered + titled)
  match numbered.size {
    0 => all
    1 => "scene {all}"
    else => "scenes {all}"
  }
}

// Names acted scenes by number and title, as in "scenes 2 and 3, “Crypt” and “Tower”".
pub fn titled_scenes(play: Play, ids: [SceneId]) -> Text {
  titles = play.scenes.filter(it => ids.has(it.id)).map(it => "“{it.title}”")
  "{scenes(play, ids)}, {listed(titles)}"
}

// Names one scene in full, as in "5. The Woolshed Dance".
pub fn heading(play: Play, id: SceneId) -> Text {
  title = play.scene(id)?.title else panic("no such scene")
  if number_of(play, id) is some(number) { "{number}. {title}" } else { title }
}

// Names the role in a share, along with its scenes if it's split, as in "Dot in scenes 2 and 5".
pub fn share(play: Play, casting: Casting, it: Share) -> Text {
  name = play.roles[it.role].name
  if casting.shares(play, it.role).size > 1 { "{name} in {scenes(play, it.scenes)}" } else { name }
}

// What a share asks of its actor, as in "plays Dot, and reads from the book in scene 5".
pub fn duty(plan: Plan, it: Share) -> Text {
  play = plan.play
  read = readings.scenes_read(play, plan.night, it)
  if read.size == it.scenes.size { return "reads {reading(play, it)}" }
  part = "plays {share(play, plan.casting, it)}"
  if read.is_empty() { part } else { "{part}, and reads from the book in {scenes(play, read)}" }
}

// Names a reading, as in "Dot from the book in scenes 2 and 5".
pub fn reading(play: Play, it: Share) -> Text {
  "{play.roles[it.role].name} from the book in {scenes(play, it.scenes)}"
}

// The headings of the scenes that are cut, in order.
pub fn cuts(play: Play, casting: Casting) -> List<Text> {
  play.scenes.filter(scene => casting.cuts.has(scene.id)).map(scene => heading(play, scene.id))
}

// The seconds for a change or a handover, as in "needs 45 s, has 1 min".
pub fn needs_and_has(needs: Int, has: Int) -> Text {
  "needs {in_words(needs)}, has {in_words(has)}"
}
