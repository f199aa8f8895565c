// Decides what to ask next. It finds the best casting that the answers so far leave possible, and
// asks about one thing that this takes on trust. Once it takes nothing on trust, it's tonight's.
import ../rules/casting { Casting, Share, appearances }
import ../rules/night { Cover, Night, Question }
import ../rules/plan { Plan }
import ../rules/play { ActorId, Play, RoleId }
import ../rules/readings
import ./cuts
import ./impasse { Impasse }
import ./makeshift
import ./puzzle { Outlook }
import ./recast { Effort }
import ./restore

// `draft` is how the evening goes if `question` and all of `later` get a yes. `fallback` is the
// best that could go on without asking anything more.
pub data Asking { question: Question, later: List<Question>, draft: Plan, fallback: Plan? }

pub type Step = asking(Asking) | ready(Plan) | stuck(Impasse)

// If the search `was_cut_short`, it may have missed a better casting or offer, or the only one.
pub data Progress { step: Step, was_cut_short: Bool }

const usual_steps = 80_000

// A makeshift gets one step for this many of the search's.
const makeshift_share = 16

pub fn next_step(play: Play, night: Night, steps: Int = usual_steps) -> Progress {
  // Tonight's casting is judged by the real answers, and never by the hoped-for ones.
  claim if result.step is :ready(plan) { plan.play == play and plan.night == night }
  claim if result.step is :asking(asking) { not night.has_answered(asking.question) }
  claim if result.step is :asking(asking) and asking.fallback is some(plan) {
    plan.play == play and plan.night == night
  }

  confirmed = best_confirmed(play, night, steps)
  fallback = confirmed.casting.map(casting => checked(play, night, casting))
  if night.is_settled and fallback is some(plan) {
    return Progress { step: :ready(plan), was_cut_short: confirmed.was_cut_short }
  }

  hoped = best_hoped(play, night, confirmed, steps)
  step: Step = match (hoped.casting, fallback) {
    (some(casting), _) => ask_about(play, night, casting, fallback)
    (none, some(plan)) => :ready(plan)
    (none, none) => :stuck(impasse.explain(play, night, hoped.was_cut_short, steps))
  }

  // Only a question comes with an offer to settle.
  is_offer_in_doubt = confirmed.was_cut_short and step is :asking(_)
  Progress { step, was_cut_short: hoped.was_cut_short or is_offer_in_doubt }
}

// What a search came to. It `is_makeshift` if it reached its limit with nothing, and had to make
// do.
data Found { casting: Casting?, was_cut_short: Bool, is_makeshift: Bool = false }

fn best_confirmed(play: Play, night: Night, steps: Int) -> Found {
  var effort = Effort { steps_left: steps }
  var found = cuts.best_casting(play, night, :confirmed_only, edit effort)
  is_makeshift = found is none and effort.has_run_out
  if is_makeshift {
    found = makeshift.casting(play, night, :confirmed_only, steps / makeshift_share)
  }

  if found is none {
    found = with_books(play, night, :confirmed_only, cuts.any_number, steps, edit effort)
  }

  Found { ..finished(play, night, :confirmed_only, found, effort), is_makeshift }
}

// Looking for the best casting can use up the effort before it has found any. A poor one is better
// than a reading, or than no show, so it then looks again in haste, and after that makes do.
fn best_hoped(play: Play, night: Night, confirmed: Found, steps: Int) -> Found {
  most_readings =
    confirmed.casting.map(it => readings.all(play, night, it).size) else cuts.any_number
  var effort = Effort { steps_left: steps }, haste = Effort { steps_left: steps, is_hasty: true }
  var found = cuts.best_casting(play, night, :hopeful, edit effort)
  if found is none and effort.has_run_out and (most_readings > 0 or confirmed.is_makeshift) {
    found = cuts.best_casting(play, night, :hopeful, edit haste)
  }

  if found is none and effort.has_run_out {
    found = if most_readings == 0 {
      confirmed.casting
    } else {
      makeshift.casting(play, night, :hopeful, steps / makeshift_share)
    }
  }

  if found is none {
    found = with_books(play, night, :hopeful, most_readings, steps, edit effort)
  }

  if found is none and effort.has_run_out and confirmed.casting is none {
    found = with_books(play, night, :hopeful, most_readings, steps, edit haste)
  }

  finished(play, night, :hopeful, found, effort)
}

fn finished(play: Play, night: Night, outlook: Outlook, found: Casting?, effort: Effort) -> Found {
  if not effort.has_run_out { return Found { casting: found, was_cut_short: false } }
  casting = found.map(it => restore.needless_cuts(play, night, outlook, it))
  Found { casting, was_cut_short: true }
}

// The book gets the effort that's left, but always enough to find an easy way through.
fn with_books(
  play: Play,
  night: Night,
  outlook: Outlook,
  most_readings: Int,
  steps: Int,
  edit effort: Effort,
) -> Casting? {
  effort.steps_left = max(effort.steps_left, steps / 4)
  cuts.best_with_books(play, night, outlook, most_readings, edit effort)
}

fn checked(play: Play, night: Night, casting: Casting) -> Plan {
  Plan.check(play, night, casting) else panic("the search suggested a casting that breaks a rule")
}

fn ask_about(play: Play, night: Night, casting: Casting, fallback: Plan?) -> Step {
  open = assumptions(play, night, casting).filter(question => not night.has_answered(question))
  question = open.first() else return :ready(checked(play, night, casting))

  var hoped = copy night
  for each in open { hoped.answer(play, each, true) }
  :asking(Asking {
    question,
    later: open[1..].list(),
    draft: checked(play, hoped, casting),
    fallback,
  })
}

// All that has to be true for this casting to work. The roles that have lost their actor come
// first, the largest of them foremost, since a no there makes the rest pointless.
fn assumptions(play: Play, night: Night, casting: Casting) -> List<Question> {
  roles = Set.of(appearances(play, casting.cuts).map(it => it.part.role))
    .keys()
    .sorted_by(role => (has_usual_actor(play, night, role), -play.stage_time(role)))

  var found = List<Question>()
  for role in roles {
    shares = casting.shares(play, role)
    if shares.size > 1 { found.push(:may_split(role)) }
    for Share { actor, scenes, .. } in shares {
      if actor == play.roles[role].usual_actor { continue }
      cover = Cover { actor, role }
      found.push(
        if night.knows.has(cover) {
          :knows_scenes(cover, night.unasked(cover, scenes))
        } else {
          :knows(cover)
        }
      )

      if scenes.any(scene => readings.needs_book(play, night, cover, scene)) {
        found.push(:may_read(cover))
      }
    }
  }

  found
}

fn has_usual_actor(play: Play, night: Night, role: RoleId) -> Bool {
  play.roles[role].usual_actor is some(actor) and not night.out.has(actor)
}
