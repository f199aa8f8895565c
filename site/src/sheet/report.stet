// What the call sheet says about a finished plan, for both the screen and the clipboard.
import fields
import ../rules/casting { Casting, running_time }
import ../rules/changes
import ../rules/changes { Change, Cue }
import ../rules/clock { in_words, stopwatch }
import ../rules/plan { Plan }
import ../rules/play { ActorId, Play, RoleId }
import ../words

// A split role has a row for each of its actors.
pub data CastRow {
  id: Text,
  role: Text,
  actor: Text,
  usually: Text,
  scenes: Text,
  is_cover: Bool,
  is_split: Bool,
}

pub CastRow is fields.Fields

// The roles that have changed hands come first. One whose scenes are all cut has no row.
pub fn cast(plan: Plan) -> List<CastRow> {
  by_role = plan.play.roles.keys().map(role => cast_of(plan.play, plan.casting, role))
  by_role.sorted_by(rows => not rows.any(row => row.is_cover)).flatten()
}

fn cast_of(play: Play, casting: Casting, role: RoleId) -> List<CastRow> {
  usual = play.roles[role].usual_actor
  shares = casting.shares(play, role)
  shares.map(share => CastRow {
    id: "{Int(role)}/{Int(share.actor)}",
    role: play.roles[role].name,
    actor: play.actors[share.actor],
    usually: usual.map(actor => play.actors[actor]) else "Nobody",
    scenes: words.numbers(play, share.scenes).join(", "),
    is_cover: share.actor != usual,
    is_split: shares.size > 1,
  })
}

// All the times are in seconds, and `at` is the exit that starts the change.
pub data TightRow {
  at: Int,
  actor: Text,
  change: Text,
  needs: Int,
  has: Int,
  is_new: Bool,
  id: Text,
}

pub TightRow is fields.Fields

spec fn tells_of(row: TightRow, play: Play, change: Change) -> Bool {
  play.roles.get(change.from.part.role) is some(from)
    and play.roles.get(change.to.part.role) is some(to)
    and play.actors.get(change.actor) == row.actor
    and row.change == "{from.name} into {to.name}"
    and (row.at, row.needs, row.has) == (change.from.off, to.change, change.to.on - change.from.off)
}

pub fn tight_changes(plan: Plan) -> List<TightRow> {
  claim result.size == changes.tight(plan).size
  claim every at, change in changes.tight(plan) { tells_of(result[at], plan.play, change) }

  play = plan.play
  usual = changes.all(play, Casting.usual(play))
  changes.tight(plan).map(change => TightRow {
    at: change.from.off,
    actor: play.actors[change.actor],
    change: "{play.roles[change.from.part.role].name} into {play.roles[change.to.part.role].name}",
    needs: change.to.change,
    has: change.available(),
    is_new: not change.is_rehearsed(usual),
    id: "{Int(change.actor)}/{change.to.on}",
  })
}

// `cues` is the actor's whole evening, their own roles included.
pub data Card { actor: ActorId, cues: List<Cue> }

// There's a card for each actor who is covering.
pub fn cards(plan: Plan) -> List<Card> {
  covering = Set.of(plan.casting.covers(plan.play).map(share => share.actor))
  covering.keys().map(actor => Card { actor, cues: changes.cues(plan.play, plan.casting, actor) })
}

pub fn length(plan: Plan) -> Text { stopwatch(running_time(plan.play.scenes, plan.casting.cuts)) }

// What's said to the audience before the lights go down. It's none if every role has its own actor.
pub fn announcement(plan: Plan) -> Text? {
  play = plan.play
  recast = Set.of(plan.casting.covers(play).map(share => share.role))
  var credits = List<Text>()
  for role in recast {
    actors = words.actors(play, plan.casting.shares(play, role).map(share => share.actor))
    verb = if credits.is_empty() { "will be played by" } else { "by" }
    credits.push("{play.roles[role].name} {verb} {actors}")
  }

  if credits.is_empty() { return none }
  "At this performance, {credits.join("; ")}."
}

// The changes from an ordinary night, to send to the company.
pub fn as_text(plan: Plan) -> Text {
  play = plan.play
  out = words.actors(play, play.actors.keys().filter(actor => plan.night.out.has(actor)))
  covers = plan.casting.covers(play)
    .map(it => "{play.actors[it.actor]} plays {words.share(play, plan.casting, it)}")
  tight = tight_changes(plan).map(row => {
    "{stopwatch(row.at)} {row.actor}, {row.change}: needs {in_words(row.needs)}, has {in_words(row.has)}"
  })

  [
    "{play.title}, without {out}\nRunning time {length(plan)}",
    section("Covers", covers),
    section("Cuts", words.cuts(play, plan.casting)),
    section("Tight changes", tight),
  ].join("\n\n")
}

fn section(title: Str, lines: [Text]) -> Text {
  if lines.is_empty() { "{title}: none" } else { "{title}:\n- {lines.join("\n- ")}" }
}
