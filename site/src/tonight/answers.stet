// Everything that has been said so far, any of which can be taken back.
import icons { Icon }
import ../desk
import ../rules/night { Cover, Decision, Night }
import ../rules/play { Play }
import ../words

// Those that are `shown_above` aren't listed a second time.
pub view Answers(shown_above: List<Decision>) {
  live decisions = desk.night.decisions().filter(it => not shown_above.has(it))

  if not @decisions.is_empty() or not shown_above.is_empty() {
    <section class="panel answers screen-only">
      <header>
        <h3>
          if shown_above.is_empty() { "What you've said" } else { "What else you've said" }
        </h3>
        <button class="ghost small" on.click={desk.say(:forget_all)}>"Forget it all"</button>
      </header>
      if @decisions.is_empty() {
        <p class="muted">"Nothing else."</p>
      } else {
        <DecisionList decisions={@decisions}/>
      }
    </section>
  }
}

pub view DecisionList(decisions: List<Decision>) {
  <ul>
    for decision in decisions key decision {
      said = sentence(desk.play, desk.night, decision)
      <li class.refusal={desk.night.is_refusal(desk.play, decision)}>
        {said}
        <button
          class="ghost icon small"
          aria-label="Take back: {said}"
          data-tip="Take this back"
          on.click={desk.say(:take_back(decision))}
        >
          <Icon name={icons.x}/>
        </button>
      </li>
    }
  </ul>
}

fn sentence(play: Play, night: Night, decision: Decision) -> Text {
  match decision {
    :knowledge(cover) => knowledge(play, night, cover)
    :split(role) => "{play.roles[role].name} {if night.splits[role] { "may be split" } else { "keeps one actor" }}"
    :reading(cover) => {
      verb = if night.reads[cover] { "may" } else { "may not" }
      "{play.actors[cover.actor]} {verb} read {play.roles[cover.role].name} from the book"
    }
    :keep(scene) => "Keep {words.heading(play, scene)}"
    :cut(scene) => "Cut {words.heading(play, scene)}"
  }
}

fn knowledge(play: Play, night: Night, cover: Cover) -> Text {
  (actor, role) = (play.actors[cover.actor], play.roles[cover.role].name)
  if night.knows[cover] is :nothing { return "{actor} doesn't know {role}" }

  all = play.scenes_with(cover.role)
  known = all.filter(scene => night.knows_scene(cover, scene) == true)
  unknown = all.filter(scene => night.knows_scene(cover, scene) == false)
  (yes, no) = (words.scenes(play, known), words.scenes(play, unknown))
  is_complete = known.size + unknown.size == all.size
  match (known.size, unknown.size) {
    (0, 0) => "{actor} has been asked only about scenes that {role} is no longer in"
    (0, _) => "{actor} doesn't know {role} in {no}"
    (_, 0) if is_complete => "{actor} knows {role}"
    (_, 0) => "{actor} knows {role} in {yes}"
    _ if is_complete => "{actor} knows {role} only in {yes}"
    else => "{actor} knows {role} in {yes}, but not in {no}"
  }
}
