// Writes a play by names rather than ids, for the sample and for tests. A name that isn't in the
// play is a bug in the caller.
import ./clock
import ./clock { Seconds }
import ./play { ActorId, Entrance, Play, Role, RoleId, Scene, SceneId }

// Each actor has a list of their roles, with the seconds that it takes to change into each.
pub fn company(title: Str, actors: List<(Str, List<(Str, Seconds)>)>) -> Play {
  var play = Play(title)
  for (actor_name, roles) in actors {
    usual_actor = play.add_actor(actor_name)
    for (name, change) in roles { play.add_role(Role { name, usual_actor, change }) }
  }

  play
}

// An entrance is written as "Ghost 0:30-2:00", or as just "Ghost" for the whole scene.
pub fn add_scene(
  edit play: Play,
  title: Str,
  time: Str,
  entrances: [Str],
  is_optional: Bool = false,
  bans_books: Bool = false,
  needs: List<Str> = [],
) {
  length = seconds(time)

  // allow(slow-guard): This checks what was written, once.
  play.add_scene(Scene {
    id: SceneId(0),
    title,
    length,
    is_optional,
    bans_books,
    needs: needs.map(needed => scene(play, needed)),
    entrances: entrances.map(written => entrance(play, written, length)),
  })
}

fn entrance(play: Play, written: Str, length: Seconds) -> Entrance {
  if written.cut_last(' ') is (name, some(times)) and times.cut('-') is (on, some(off)) {
    return Entrance { role: role(play, name), on: seconds(on), off: seconds(off) }
  }

  Entrance { role: role(play, written), on: 0, off: length }
}

fn seconds(time: Str) -> Seconds { clock.read(time) else panic("not a time") }

pub fn actor(play: Play, name: Str) -> ActorId {
  play.actors.keys().first_where(id => play.actors[id] == name) else panic("no such actor")
}

pub fn role(play: Play, name: Str) -> RoleId {
  play.roles.keys().first_where(id => play.roles[id].name == name) else panic("no such role")
}

pub fn scene(play: Play, title: Str) -> SceneId {
  play.scenes.first_where(it => it.title == title)?.id else panic("no such scene")
}
