// A card for each actor who is covering, with their whole evening in order, to tape up in the
// wings.
import icons { Icon }
import ../rules/changes
import ../rules/changes { Change }
import ../rules/clock { in_words, stopwatch }
import ../rules/plan { Plan }
import ../rules/play { ActorId }
import ../words

pub view CueCards(plan: Plan) {
  live covering = Set.of(plan.casting.covers(plan.play).map(share => share.actor)).keys()

  if not @covering.is_empty() {
    <div class="cue-cards">
      for actor in @covering key actor { <CueCard plan={plan} actor={actor}/> }
    </div>
  }
}

view CueCard(plan: Plan, actor: ActorId) {
  live play = plan.play
  live own_changes = changes.all(@play, plan.casting).filter(change => change.actor == actor)

  <section class="panel cue-card">
    <h3>"{@play.actors[actor]}'s evening"</h3>
    <ol>
      for at, entrance in changes.track(@play, plan.casting, actor) key at {
        role = @play.roles[entrance.part.role]
        if @own_changes.first_where(change => change.to == entrance) is some(change) {
          <ChangeLine change={change}/>
        }
        <li class.cover={role.usual_actor != actor}>
          <span class="times">"{stopwatch(entrance.on)} – {stopwatch(entrance.off)}"</span>
          <span><b>{role.name}</b><small>{words.heading(@play, entrance.part.scene)}</small></span>
        </li>
      }
    </ol>
  </section>
}

view ChangeLine(change: Change) {
  <li class="change" class.tight={change.is_tight()}>
    <Icon name={icons.shirt}/>
    "{if change.is_tight() { "Tight change" } else { "Change" }}: needs {in_words(change.to.change)}, has {in_words(change.available())}"
  </li>
}
