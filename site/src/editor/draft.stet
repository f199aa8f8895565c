// A scene as it's being typed, and the reading of that into a Scene.
import unicode
import ../rules/clock
import ../rules/clock { Seconds, stopwatch }
import ../rules/play { Entrance, Play, Scene, SceneId }

// A blank `on` is the top of the scene, and a blank `off` is its end, however long it becomes.
// `role` is a plain number, since a select is tied to it.
pub data Line { key key: Int, role: Int? = none, on: Text = "", off: Text = "" }

// A new scene has the id 0, which the play never gives out. `sought` is what has been typed to find
// a scene for `needs`, until one is chosen.
pub data Draft {
  id: SceneId = SceneId(0),
  title: Text = "",
  length: Text = "",
  is_optional: Bool = false,
  bans_books: Bool = false,
  needs: List<SceneId> = [],
  sought: Text = "",
  lines: List<Line> = [],
}

pub data Problem { message: Text }

pub fn Draft.of(scene: Scene) -> Draft {
  claim result.id == scene.id and result.needs == scene.needs
  claim result.is_optional == scene.is_optional and result.bans_books == scene.bans_books

  lines = List.filled_by(scene.entrances.size, at => {
    entrance = scene.entrances[at]
    on = if entrance.on == 0 { "" } else { stopwatch(entrance.on) }
    off = if entrance.off == scene.length { "" } else { stopwatch(entrance.off) }
    Line { key: at, role: Int(entrance.role), on, off }
  })

  Draft {
    id: scene.id,
    title: scene.title,
    length: stopwatch(scene.length),
    is_optional: scene.is_optional,
    bans_books: scene.bans_books,
    needs: scene.needs,
    lines,
  }
}

pub fn Draft.is_new(self) -> Bool { @id == SceneId(0) }

pub fn Draft.add_line(edit self) {
  @lines.push(Line { key: (@lines.map(line => line.key).max() else 0) + 1 })
}

pub fn Draft.read(self, play: Play) -> Scene {
  claim if succeeds { result.id == @id and result.is_optional == @is_optional }
  claim if succeeds { result.bans_books == @bans_books }
  claim if succeeds {
    every scene in play.scenes { result.needs.has(scene.id) == @needs.has(scene.id) }
  }

  title = unicode.trim(@title)
  if title.is_empty() { fail Problem { message: "Give the scene a title." } }
  length = clock.read(@length) else 0
  if length == 0 {
    fail Problem { message: "Give its length in minutes and seconds, such as 7:30." }
  }

  entrances = @lines.filter(line => not line.is_blank()).map(line => line.read(play, length))

  if not @sought.is_blank() {
    fail Problem {
      message: "Under “Depends on”, choose a scene from the list, or clear “{@sought.trim()}”.",
    }
  }

  needs = @needs.filter(needed => play.scene(needed) is not none)

  // allow(slow-guard): A scene has only a few entrances.
  Scene {
    id: @id,
    title,
    length,
    is_optional: @is_optional,
    bans_books: @bans_books,
    needs,
    entrances,
  }
}

fn Line.is_blank(self) -> Bool { @role is none and @on.is_blank() and @off.is_blank() }

fn Line.read(self, play: Play, length: Seconds) -> Entrance {
  role = play.roles.keys().first_where(id => Int(id) == @role)
    else fail Problem { message: "Choose a role for each entrance." }
  name = play.roles[role].name
  (on, off) = (time_or(@on, 0, name), time_or(@off, length, name))
  if max(on, off) > length {
    fail Problem { message: "{name} is timed past the end of the scene, at {stopwatch(length)}." }
  }

  if off <= on {
    fail Problem { message: "{name} has to come on before going off." }
  }

  Entrance { role, on, off }
}

fn time_or(typed: Str, if_blank: Seconds, name: Str) -> Seconds {
  if typed.is_blank() { return if_blank }
  clock.read(typed) else fail Problem {
    message: "Write the times for {name} in minutes and seconds, such as 2:30.",
  }
}
