// For when no casting is left: why, and which answers stand in the way.
import ../desk
import ../rules/night { Decision }
import ../rules/play { Play }
import ../search/bottleneck { Bottleneck }
import ../words
import ./answers { DecisionList }

pub view DeadEnd(bottleneck: Bottleneck?) {
  live obstacles =
    desk.night.decisions().filter(it => desk.night.is_refusal(it) and bears_on(it, bottleneck))
  live has_given_up = bottleneck is none and desk.progress.was_cut_short

  <section class="stage dark dead-end">
    <p class="eyebrow">"Hold the curtain"</p>
    <h2 id="now" tabindex="-1">
      if @has_given_up { "No way through has turned up." } else { "There's no way through yet." }
    </h2>
    if not @has_given_up { <p class="why">{explain(desk.play, bottleneck)}</p> }
    <p>
      "Could one of the crew go on with the book? Add them to the company under “The play”. "
      "You can also make more scenes optional there, or allow less time for a change."
    </p>
  </section>
  <aside class="panel obstacles">
    <h3>"Worth a second thought"</h3>
    if @obstacles.is_empty() {
      <p class="muted">"None of your answers is in the way."</p>
    } else {
      <DecisionList decisions={@obstacles}/>
    }
  </aside>
}

fn bears_on(decision: Decision, bottleneck: Bottleneck?) -> Bool {
  found = bottleneck else return true
  match decision {
    :answer(:knows(cover)) => found.roles.has(cover.role)
    :answer(:may_split(role)) => found.roles.has(role)
    :keep(_) => true
  }
}

fn explain(play: Play, bottleneck: Bottleneck?) -> Text {
  found = bottleneck
    else return "However the roles are shared out, somebody would be in two places at once or short of time to change."

  (roles, scene) = (words.roles(play, found.roles), words.scenes(play, [found.scene]))
  if found.actors.is_empty() {
    return "Nobody is left to play {roles}, who is needed in {scene}."
  }

  "Around {scene}, {roles} are all on stage or changing at once, and only {words.actors(play, found.actors)} could take them."
}
