// For when no casting is left: why, and which answers stand in the way.
import ../desk
import ../rules/clock { in_words }
import ../rules/handovers { Handover }
import ../rules/night { Decision, Night }
import ../rules/play { Play, SceneId }
import ../search/bottleneck { Bottleneck }
import ../search/cuts
import ../search/impasse { Impasse }
import ../words
import ./answers { DecisionList }

// The answers that are worth a second thought. There are none unless this is a dead end.
pub live obstacles: List<Decision> = if not desk.night.out.is_empty()
    and desk.progress.step is :stuck(impasse) {
  desk.night.decisions().filter(
    it => desk.night.is_refusal(desk.play, it) and bears_on(desk.play, desk.night, it, impasse)
  )
} else {
  []
}

pub view DeadEnd(impasse: Impasse) {
  live has_given_up = impasse.bottleneck is none and desk.progress.was_cut_short

  <section class="stage dark dead-end">
    <p class="eyebrow">"Hold the curtain"</p>
    <h2 id="now" tabindex="-1">
      if @has_given_up { "No way through has turned up." } else { "There's no way through yet." }
    </h2>
    if not @has_given_up {
      <p class="why">{explain(desk.play, desk.night, impasse)}</p>
    }
    if impasse.is_all_cut {
      <p>"Put a scene back, by taking back one of your cuts."</p>
    } else if impasse.barred_cuts.is_empty() {
      <p>
        if impasse.bans.is_empty() {
          "Could one of the crew go on with the book? Add them to the company under “The play”. "
        } else {
          "If a book would do after all, take off the tick under “The play”. "
        }
        "You can also make more scenes optional there, or allow less time for a change."
      </p>
    } else {
      <p>"Take one of these answers back, or change the scenes under “The play”."</p>
    }
  </section>
  <aside class="panel obstacles">
    <h3>"Worth a second thought"</h3>
    if @obstacles.is_empty() {
      <p class="muted">"None of your answers is in the way."</p>
    } else {
      <DecisionList decisions={@obstacles}/>
    }
  </aside>
}

fn bears_on(play: Play, night: Night, decision: Decision, impasse: Impasse) -> Bool {
  if impasse.is_all_cut { return decision is :cut(_) }
  if not impasse.barred_cuts.is_empty() {
    return match decision {
      :cut(scene) => impasse.barred_cuts.has(scene)
      :keep(scene) => impasse.barred_cuts.any(id => cuts.must_stay(play, night, id).has(scene))
      else => false
    }
  }

  found = impasse.bottleneck else return true
  match decision {
    :knowledge(cover) | :reading(cover) => found.roles.has(cover.role)
    :split(role) => found.roles.has(role)
    :keep(_) | :cut(_) => true
  }
}

fn explain(play: Play, night: Night, impasse: Impasse) -> Text {
  var reasons = impasse.barred_cuts.map(id => objection(play, night, id))
  if impasse.bottleneck is some(found) { reasons.push(shortage(play, found)) }
  if impasse.would_be_empty {
    reasons.push(
      if play.scenes.all(scene => scene.is_interval()) {
        "No scene has anybody in it, so nothing would be left to play."
      } else {
        "Every scene with somebody in it would have to be cut, so nothing would be left to play."
      }
    )
  }

  if not impasse.handovers.is_empty() {
    reasons.push("All that's in the way is a costume handover.")
    reasons.append(impasse.handovers.map(it => rush(play, it)))
  }

  if not impasse.bans.is_empty() {
    lead = if impasse.handovers.is_empty() { "All" } else { "Or else, all" }
    scenes = words.titled_scenes(play, impasse.bans)
    reasons.push("{lead} that's in the way is that {scenes}, can't be done with the book.")
  }

  if reasons.is_empty() {
    return "However the roles are shared out, somebody would be in two places at once or short of time to change."
  }

  reasons.join(" ")
}

fn objection(play: Play, night: Night, id: SceneId) -> Text {
  lead = "You've cut {words.scenes(play, [id])}, but"
  if play.scene(id)?.is_optional == false { return "{lead} it's no longer optional." }
  "{lead} it's needed by {words.scenes(play, cuts.must_stay(play, night, id))}, which must stay."
}

fn rush(play: Play, handover: Handover) -> Text {
  role = play.roles[handover.to.part.role].name
  from = "{play.actors[handover.giver]} in {words.scenes(play, [handover.from.part.scene])}"
  to = "{play.actors[handover.taker]} in {words.scenes(play, [handover.to.part.scene])}"
  (needs, has) = (in_words(handover.to.change), in_words(handover.available()))
  "{role}'s costume needs {needs} to go from {from} to {to}, and has {has}."
}

fn shortage(play: Play, found: Bottleneck) -> Text {
  (roles, scene) = (words.roles(play, found.roles), words.scenes(play, [found.scene]))
  if found.actors.is_empty() {
    return "Nobody is left to play {roles}, who is needed in {scene}."
  }

  "Around {scene}, {roles} are all on stage or changing at once, and only {words.actors(play, found.actors)} could take them."
}
