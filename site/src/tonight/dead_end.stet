// For when no casting is left: why, and which answers stand in the way.
import ../desk
import ../rules/clock { in_words }
import ../rules/cutting
import ../rules/handovers { Handover }
import ../rules/night { Decision, Night }
import ../rules/play { Play, SceneId }
import ../search/bottleneck { Bottleneck }
import ../search/impasse { Impasse }
import ../words
import ./answers { DecisionList }

// The answers that are worth a second thought. There are none unless this is a dead end.
pub live obstacles: List<Decision> = if not desk.night.out.is_empty()
    and desk.progress.step is :stuck(impasse) {
  desk.night.decisions().filter(
    it => desk.night.is_refusal(desk.play, it) and bears_on(desk.play, desk.night, it, impasse)
  )
} else {
  []
}

pub view DeadEnd(impasse: Impasse) {
  live why = reasons(desk.play, desk.night, impasse)

  <section class="stage dark dead-end">
    <p class="eyebrow">"Hold the curtain"</p>
    <h2 id="now" tabindex="-1">
      if impasse is :gave_up {
        "No way through has turned up."
      } else {
        "There's no way through yet."
      }
    </h2>
    if not @why.is_empty() { <p class="why">{@why.join(" ")}</p> }
    <p>{advice(impasse)}</p>
  </section>
  <aside class="panel obstacles">
    <h3>"Worth a second thought"</h3>
    if @obstacles.is_empty() {
      <p class="muted">"None of your answers is in the way."</p>
    } else {
      <DecisionList decisions={@obstacles}/>
    }
  </aside>
}

fn bears_on(play: Play, night: Night, decision: Decision, impasse: Impasse) -> Bool {
  match impasse {
    :all_cut(_) => decision is :cut(_)
    :barred_cuts(barred) => match decision {
      :cut(scene) => barred.has(scene)
      :keep(scene) => barred.any(id => cutting.must_stay(play, night, id).has(scene))
      else => false
    }
    :bottleneck(found, _) => match decision {
      :knowledge(cover) | :reading(cover) => found.roles.has(cover.role)
      :split(role) => found.roles.has(role)
      :keep(_) | :cut(_) => true
    }
    :blank_play | :gave_up | :would_be_empty(..) | :near_miss(..) | :no_simple_reason => true
  }
}

fn advice(impasse: Impasse) -> Text {
  match impasse {
    :all_cut(_) => "Put a scene back, by taking back one of your cuts."
    :barred_cuts(_) => "Take one of these answers back, or change the scenes under “The play”."
    else => {
      about_books = if impasse.bans().is_empty() {
        "Could one of the crew go on with the book? Add them to the company under “The play”."
      } else {
        "If a book would do after all, take off the tick under “The play”."
      }

      "{about_books} You can also make more scenes optional there, or allow less time for a change."
    }
  }
}

const nothing_left: Text =
  "Every scene with somebody in it would have to be cut, so nothing would be left to play."

fn reasons(play: Play, night: Night, impasse: Impasse) -> List<Text> {
  match impasse {
    :all_cut(barred) => barred.map(id => objection(play, night, id)) + [nothing_left]
    :barred_cuts(barred) => barred.map(id => objection(play, night, id))
    :blank_play => ["No scene has anybody in it, so nothing would be left to play."]
    :bottleneck(found, bans) => [shortage(play, found)] + hindrances(play, [], bans)
    :gave_up => []
    :would_be_empty(handovers, bans) => [nothing_left] + hindrances(play, handovers, bans)
    :near_miss(handovers, bans) => hindrances(play, handovers, bans)
    :no_simple_reason => [
      "However the roles are shared out, somebody would be in two places at once or short of time to change.",
    ]
  }
}

fn hindrances(play: Play, handovers: [Handover], bans: [SceneId]) -> List<Text> {
  var said = List<Text>()
  if not handovers.is_empty() {
    said.push("All that's in the way is a costume handover.")
    said.append(handovers.map(it => rush(play, it)))
  }

  if not bans.is_empty() {
    lead = if handovers.is_empty() { "All" } else { "Or else, all" }
    scenes = words.titled_scenes(play, bans)
    said.push("{lead} that's in the way is that {scenes}, can't be done with the book.")
  }

  said
}

fn objection(play: Play, night: Night, id: SceneId) -> Text {
  lead = "You've cut {words.scenes(play, [id])}, but"
  if play.scene(id)?.is_optional == false { return "{lead} it's no longer optional." }
  "{lead} it's needed by {words.scenes(play, cutting.must_stay(play, night, id))}, which must stay."
}

fn rush(play: Play, handover: Handover) -> Text {
  role = play.roles[handover.to.part.role].name
  from = "{play.actors[handover.giver]} in {words.scenes(play, [handover.from.part.scene])}"
  to = "{play.actors[handover.taker]} in {words.scenes(play, [handover.to.part.scene])}"
  (needs, has) = (in_words(handover.to.change), in_words(handover.available()))
  "{role}'s costume needs {needs} to go from {from} to {to}, and has {has}."
}

fn shortage(play: Play, found: Bottleneck) -> Text {
  (roles, scene) = (words.roles(play, found.roles), words.scenes(play, [found.scene]))
  if found.actors.is_empty() {
    return "Nobody is left to play {roles}, who is needed in {scene}."
  }

  "Around {scene}, {roles} are all on stage or changing at once, and only {words.actors(play, found.actors)} could take them."
}
