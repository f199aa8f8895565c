// Everything that has been said so far, any of which can be taken back.
import icons { Icon }
import ../desk
import ../rules/night { Decision, Night }
import ../rules/play { Play }
import ../words

pub view Answers() {
  live decisions = desk.night.decisions()

  if not @decisions.is_empty() {
    <section class="panel answers screen-only">
      <header>
        <h3>"What you've said"</h3>
        <button class="ghost small" on.click={desk.say(:forget_all)}>"Forget it all"</button>
      </header>
      <DecisionList decisions={@decisions}/>
    </section>
  }
}

pub view DecisionList(decisions: List<Decision>) {
  <ul>
    for decision in decisions key decision {
      said = sentence(desk.play, desk.night, decision)
      <li class.refusal={desk.night.is_refusal(decision)}>
        {said}
        <button
          class="ghost icon small"
          aria-label="Take back: {said}"
          data-tip="Take this back"
          on.click={desk.say(:take_back(decision))}
        >
          <Icon name={icons.x}/>
        </button>
      </li>
    }
  </ul>
}

fn sentence(play: Play, night: Night, decision: Decision) -> Text {
  match decision {
    :answer(:knows(cover)) => {
      (actor, role) = (play.actors[cover.actor], play.roles[cover.role].name)
      match night.knows[cover] {
        :whole_part => "{actor} knows {role}"
        :nothing => "{actor} doesn't know {role}"
        :only(scenes) => "{actor} knows {role} only in {words.scenes(play, scenes)}"
      }
    }
    :answer(:may_split(role)) => "{play.roles[role].name} {if night.splits[role] { "may be split" } else { "keeps one actor" }}"
    :keep(scene) => "Keep {words.heading(play, scene)}"
  }
}
