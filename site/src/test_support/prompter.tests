// What a prompter would write down, watching a plan's evening one second at a time. It calls none
// of the code that makes the call sheet, apart from writing out a time.
import ../rules/casting { Casting, Part }
import ../rules/clock { in_words, stopwatch }
import ../rules/night { Cover }
import ../rules/plan { Plan }
import ../rules/play { ActorId, Play, RoleId, Scene }

data Stay { actor: ActorId, scene: Scene, role: RoleId, on: Int, off: Int }

fn stays(plan: Plan) -> List<Stay> {
  var found = List<Stay>(), clock = 0
  for scene in played(plan) {
    for second in 0..scene.length {
      for it in scene.entrances.filter(it => it.on == second) {
        actor = plan.casting.cast[Part { scene: scene.id, role: it.role }]
        found.push(Stay { actor, scene, role: it.role, on: clock + it.on, off: clock + it.off })
      }
    }

    clock += scene.length
  }

  found
}

// It's not their role, and nobody said that they knew the scene.
fn has_book(plan: Plan, it: Stay) -> Bool {
  said = plan.night.knows.get(Cover { actor: it.actor, role: it.role })
  plan.play.roles[it.role].usual_actor != it.actor
    and not (said is some(:by_scene(scenes)) and scenes.get(it.scene.id) == true)
}

fn played(plan: Plan) -> List<Scene> {
  plan.play.scenes.filter(scene => not plan.casting.cuts.has(scene.id))
}

fn length(plan: Plan) -> Int { played(plan).sum(scene => Int(scene.length)) }

// The actor is seen as `from` until `off`, and is next seen at `on`, as `to`.
pub data Seen { actor: ActorId, from: Part, to: Part, off: Int, on: Int, needs: Int }

fn Seen.is_tight(self) -> Bool { @on - @off < @needs + 60 }

pub fn changes(plan: Plan) -> List<Seen> {
  all = stays(plan)
  var found = List<Seen>()
  for actor, _ in plan.play.actors {
    var last: (Part, Int)? = none
    own = all.filter(it => it.actor == actor)
    for second in 0..length(plan) {
      now = own.first_where(it => it.on <= second < it.off) else continue
      to = Part { scene: now.scene.id, role: now.role }
      if last is some((from, off)) and from.role != to.role {
        needs = plan.play.roles[to.role].change
        found.push(Seen { actor, from, to, off, on: second, needs })
      }

      last = (to, second + 1)
    }
  }

  found.sorted_by(it => it.off)
}

pub fn tight(plan: Plan) -> List<Seen> { changes(plan).filter(Seen.is_tight) }

pub fn name_of(play: Play, it: Seen) -> Text {
  "{play.roles[it.from.role].name} into {play.roles[it.to.role].name}"
}

// The role is seen on `giver` until `off`, and is next seen at `on`, on `taker`.
pub data Passed { role: Text, giver: Text, taker: Text, off: Int, on: Int, needs: Int }

pub fn Passed.is_tight(self) -> Bool { @on - @off < @needs + 60 }

// Costumes that come free together are in the order that they're next seen.
pub fn handovers(plan: Plan) -> List<Passed> {
  (play, all) = (plan.play, stays(plan))
  var found = List<Passed>(), last_seen = Map<RoleId, (ActorId, Int)>()
  for second in 0..length(plan) {
    for now in all {
      if not (now.on <= second < now.off) { continue }
      if last_seen.get(now.role) is some((wearer, off)) and wearer != now.actor {
        (role, giver, taker) = (play.roles[now.role], play.actors[wearer], play.actors[now.actor])
        found.push(Passed { role: role.name, giver, taker, off, on: second, needs: role.change })
      }

      last_seen[now.role] = (now.actor, second + 1)
    }
  }

  found.sorted_by(it => it.off)
}

fn note(it: Passed) -> Text {
  times = "free at {stopwatch(it.off)}, needs {in_words(it.needs)}, has {in_words(it.on - it.off)}"
  "{it.role}, {it.giver} to {it.taker}: {times}{if it.is_tight() { " (tight)" } else { "" }}"
}

fn number(play: Play, scene: Scene) -> Int {
  at = play.scenes.find(scene) else panic("no such scene")
  play.scenes[..at + 1].count(it => it.entrances.size > 0)
}

fn heading(play: Play, scene: Scene) -> Text {
  if scene.entrances.size > 0 { "{number(play, scene)}. {scene.title}" } else { scene.title }
}

pub data Credit {
  role: Text,
  actor: Text,
  usually: Text,
  scenes: List<Text>,
  read: List<Text>,
  is_cover: Bool,
  is_split: Bool,
}

// These are in the order of the play's roles, and then of coming on.
pub fn credits(plan: Plan) -> List<Credit> {
  (play, all) = (plan.play, stays(plan))
  var found = List<Credit>()
  for id, role in play.roles {
    own = all.filter(it => it.role == id)
    players = Set.of(own.map(it => it.actor))
    for actor in players {
      scenes = play.scenes.filter(scene => own.any(it => it.actor == actor and it.scene == scene))
      read = scenes.filter(scene => own.any(it => it.scene == scene and has_book(plan, it)))
      found.push(Credit {
        role: role.name,
        actor: play.actors[actor],
        usually: if role.usual_actor is some(usual) { play.actors[usual] } else { "Nobody" },
        scenes: scenes.map(scene => "{number(play, scene)}"),
        read: read.map(scene => "{number(play, scene)}"),
        is_cover: role.usual_actor != actor,
        is_split: players.size > 1,
      })
    }
  }

  found
}

// The casting table has the roles that changed hands first.
pub fn table_rows(plan: Plan) -> List<Credit> {
  all = credits(plan)
  recast = all.filter(it => it.is_cover).map(it => it.role)
  all.filter(it => recast.has(it.role)) + all.filter(it => not recast.has(it.role))
}

pub fn cuts(plan: Plan) -> List<Text> {
  plan.play.scenes.filter(it => not played(plan).has(it)).map(it => heading(plan.play, it))
}

pub fn could_go(plan: Plan) -> List<Text> {
  played(plan).filter(it => it.is_optional).map(it => heading(plan.play, it))
}

// Each cover's card, as its heading and then its lines.
pub fn cards(plan: Plan) -> List<Text> {
  var lines = List<Text>()
  for name in Set.of(credits(plan).filter(it => it.is_cover).map(it => it.actor)) {
    lines.push("{name}'s evening")
    var to_come = changes(plan).filter(it => plan.play.actors[it.actor] == name)
    var costumes = handovers(plan).filter(it => it.giver == name or it.taker == name)
    costumes.sort_by(it => if it.giver == name { (it.off, 0) } else { (it.on, 1) })
    for it in stays(plan).filter(it => plan.play.actors[it.actor] == name) {
      while costumes.first() is some(next)
          and (if next.giver == name { next.off } else { next.on }) <= it.on {
        lines.push("Handover of {note(costumes.remove(0))}")
      }

      if to_come.first()?.on == it.on {
        change = to_come.remove(0)
        kind = if change.is_tight() { "Tight change" } else { "Change" }
        lines.push("{kind}: {allowance(change)}")
      }

      role = plan.play.roles[it.role].name
      line = "{stopwatch(it.on)} – {stopwatch(it.off)} {role} {heading(plan.play, it.scene)}"
      lines.push(if has_book(plan, it) { "{line} With the book" } else { line })
    }

    lines.append(costumes.map(it => "Handover of {note(it)}"))
  }

  lines
}

fn allowance(it: Seen) -> Text { "needs {in_words(it.needs)}, has {in_words(it.on - it.off)}" }

// The running time, and the numbers of covers, tight changes and cuts.
pub fn figures(plan: Plan) -> List<Text> {
  covers = credits(plan).count(it => it.is_cover)
  [stopwatch(length(plan)), "{covers}", "{tight(plan).size}", "{cuts(plan).size}"]
}

fn with_and(names: [Text]) -> Text {
  var text = ""
  for at, name in names {
    text += if at == 0 { name } else if at == names.size - 1 { " and {name}" } else { ", {name}" }
  }

  text
}

pub fn speech(plan: Plan) -> Text? {
  rows = credits(plan)
  var text = ""
  for role in Set.of(rows.filter(it => it.is_cover).map(it => it.role)) {
    text += if text == "" { "At this performance, {role} will be played" } else { "; {role}" }
    text += " by {with_and(rows.filter(it => it.role == role).map(it => it.actor))}"
  }

  if text == "" { return none }
  text += "."
  for it in rows.filter(it => it.read.size > 0) {
    what = if it.read == it.scenes { it.role } else { "some of {it.role}'s lines" }
    text += " {it.actor} will be reading {what} from the book."
  }

  text
}

fn in_scenes(numbers: [Text]) -> Text {
  " in {if numbers.size == 1 { "scene" } else { "scenes" }} {with_and(numbers)}"
}

pub fn message(plan: Plan) -> Text {
  play = plan.play
  out = play.actors.filter((id, _) => plan.night.out.has(id)).values()
  covers = credits(plan).filter(it => it.is_cover).map(it => {
    if it.read == it.scenes {
      return "{it.actor} reads {it.role} from the book{in_scenes(it.read)}"
    }

    line = "{it.actor} plays {it.role}{if it.is_split { in_scenes(it.scenes) } else { "" }}"
    if it.read.is_empty() { line } else { "{line}, and reads from the book{in_scenes(it.read)}" }
  })

  hurried = tight(plan).map(it => {
    "{stopwatch(it.off)} {play.actors[it.actor]}, {name_of(play, it)}: {allowance(it)}"
  })

  var text = "{play.title}, without {with_and(out)}\nRunning time {stopwatch(length(plan))}"
  for (title, lines) in [
    ("Covers", covers),
    ("Cuts", cuts(plan)),
    ("Tight changes", hurried),
    ("Handovers", handovers(plan).map(note)),
  ] {
    text += "\n\n{title}:{if lines.is_empty() { " none" } else { "" }}"
    for line in lines { text += "\n- {line}" }
  }

  text
}
