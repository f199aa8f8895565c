// Decides what to ask next. It takes the best casting that the answers so far leave possible, and
// asks about one thing that this takes on trust. Once it takes nothing on trust, it's tonight's.
import ../rules/casting { Casting, Share, appearances }
import ../rules/night { Cover, Night, Question }
import ../rules/plan { Plan }
import ../rules/play { ActorId, Play, RoleId }
import ../rules/readings
import ./attempts { usual_steps }
import ./impasse { Impasse }

// `draft` is how the evening goes if `question` and all of `later` get a yes. `fallback` is the
// best that could go on without asking anything more.
pub data Asking { question: Question, later: List<Question>, draft: Plan, fallback: Plan? }

pub type Step = asking(Asking) | ready(Plan) | stuck(Impasse)

// If the search `was_cut_short`, it may have missed a better casting or offer, or the only one.
pub data Progress { step: Step, was_cut_short: Bool }

pub fn next_step(play: Play, night: Night, steps: Int = usual_steps) -> Progress {
  // Tonight's casting is judged by the real answers, and never by the hoped-for ones.
  claim if result.step is :ready(plan) { plan.play == play and plan.night == night }
  claim if result.step is :asking(asking) { not night.has_answered(asking.question) }
  claim if result.step is :asking(asking) and asking.fallback is some(plan) {
    plan.play == play and plan.night == night
  }

  offer = attempts.best_offer(play, night, steps)
  fallback = offer.casting.map(casting => checked(play, night, casting))
  if night.is_settled and fallback is some(plan) {
    return Progress { step: :ready(plan), was_cut_short: offer.was_cut_short }
  }

  draft = attempts.best_draft(play, night, offer, steps)
  step: Step = match (draft.casting, fallback) {
    (some(casting), _) => ask_about(play, night, casting, fallback)
    (none, some(plan)) => :ready(plan)
    (none, none) => :stuck(impasse.explain(play, night, draft.was_cut_short, steps))
  }

  // Only a question comes with an offer to settle.
  is_offer_in_doubt = offer.was_cut_short and step is :asking(_)
  Progress { step, was_cut_short: draft.was_cut_short or is_offer_in_doubt }
}

fn checked(play: Play, night: Night, casting: Casting) -> Plan {
  Plan.check(play, night, casting) else panic("the search suggested a casting that breaks a rule")
}

fn ask_about(play: Play, night: Night, casting: Casting, fallback: Plan?) -> Step {
  open = assumptions(play, night, casting).filter(question => not night.has_answered(question))
  question = open.first() else return :ready(checked(play, night, casting))

  var hoped = copy night
  for each in open { hoped.answer(play, each, true) }
  :asking(Asking {
    question,
    later: open[1..].list(),
    draft: checked(play, hoped, casting),
    fallback,
  })
}

// All that has to be true for this casting to work. The roles that have lost their actor come
// first, the largest of them foremost, since a no there makes the rest pointless.
fn assumptions(play: Play, night: Night, casting: Casting) -> List<Question> {
  roles = Set.of(appearances(play, casting.cuts).map(it => it.part.role))
    .keys()
    .sorted_by(role => (has_usual_actor(play, night, role), -play.stage_time(role)))

  var found = List<Question>()
  for role in roles {
    shares = casting.shares(play, role)
    if shares.size > 1 { found.push(:may_split(role)) }
    for Share { actor, scenes, .. } in shares {
      if actor == play.roles[role].usual_actor { continue }
      cover = Cover { actor, role }
      found.push(
        if night.knows.has(cover) {
          :knows_scenes(cover, night.unasked(cover, scenes))
        } else {
          :knows(cover)
        }
      )

      if scenes.any(scene => readings.needs_book(play, night, cover, scene)) {
        found.push(:may_read(cover))
      }
    }
  }

  found
}

fn has_usual_actor(play: Play, night: Night, role: RoleId) -> Bool {
  play.roles[role].usual_actor is some(actor) and not night.out.has(actor)
}
