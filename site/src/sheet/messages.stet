// What the audience and the company are told about a finished plan. This is only tested.
import ../rules/casting { Share, running_time }
import ../rules/clock { stopwatch }
import ../rules/handovers
import ../rules/handovers { Handover }
import ../rules/plan { Plan }
import ../rules/play { Play }
import ../rules/readings
import ../words
import ./report

pub fn length(plan: Plan) -> Text { stopwatch(running_time(plan.play.scenes, plan.casting.cuts)) }

// What's said to the audience before the lights go down. It's none if every role has its own actor.
pub fn announcement(plan: Plan) -> Text? {
  play = plan.play
  recast = Set.of(plan.casting.covers(play).map(share => share.role))
  var credits = List<Text>()
  for role in recast {
    actors = words.actors(play, plan.casting.shares(play, role).map(share => share.actor))
    verb = if credits.is_empty() { "will be played by" } else { "by" }
    credits.push("{play.roles[role].name} {verb} {actors}")
  }

  if credits.is_empty() { return none }
  warnings = plan.casting.covers(play).filter_map(share => warning(plan, share))
  "At this performance, {credits.join("; ")}.{warnings.join("")}"
}

// The audience doesn't know the scenes by number.
fn warning(plan: Plan, share: Share) -> Text? {
  (actor, role) = (plan.play.actors[share.actor], plan.play.roles[share.role].name)
  read = readings.scenes_read(plan.play, plan.night, share)
  if read.is_empty() { return none }
  what = if read.size == share.scenes.size { role } else { "some of {role}'s lines" }
  " {actor} will be reading {what} from the book."
}

// The changes from an ordinary night, to send to the company.
pub fn as_text(plan: Plan) -> Text {
  play = plan.play
  out = words.actors(play, play.actors.keys().filter(actor => plan.night.out.has(actor)))
  covers = plan.casting.covers(play).map(it => "{play.actors[it.actor]} {words.duty(plan, it)}")
  tight = report.tight_changes(plan).map(row => {
    "{stopwatch(row.at)} {row.actor}, {row.change}: {words.needs_and_has(row.needs, row.has)}"
  })

  [
    "{play.title}, without {out}\nRunning time {length(plan)}",
    section("Covers", covers),
    section("Cuts", words.cuts(play, plan.casting)),
    section("Tight changes", tight),
    section("Handovers", handovers.all(play, plan.casting).map(it => handover_line(play, it))),
  ].join("\n\n")
}

// A handover as the message and the cue cards put it.
pub fn handover_line(play: Play, it: Handover) -> Text {
  who = "{play.roles[it.to.part.role].name}, {play.actors[it.giver]} to {play.actors[it.taker]}"
  times = words.needs_and_has(it.to.change, it.available())
  "{who}: free at {stopwatch(it.from.off)}, {times}{if it.is_tight() { " (tight)" } else { "" }}"
}

fn section(title: Str, lines: [Text]) -> Text {
  if lines.is_empty() { "{title}: none" } else { "{title}:\n- {lines.join("\n- ")}" }
}
