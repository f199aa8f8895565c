// A card for each actor who is covering, with their whole evening in order, to tape up in the
// wings.
import icons { Icon }
import ../rules/changes { Change }
import ../rules/clock { stopwatch }
import ../rules/handovers { Handover }
import ../rules/play { Play }
import ../words
import ./messages { handover_line }
import ./report { Card }

pub view CueCards(play: Play, cards: List<Card>) {
  if not cards.is_empty() {
    <div class="cue-cards">
      for card in cards key card.actor { <CueCard play={play} card={card}/> }
    </div>
  }
}

view CueCard(play: Play, card: Card) {
  <section class="panel cue-card">
    <h3>"{play.actors[card.actor]}'s evening"</h3>
    <ol>
      for at, cue in card.cues key at {
        entrance = cue.entrance
        role = play.roles[entrance.part.role]
        <HandoverLines play={play} handovers={card.taken_before(at)}/>
        if cue.change is some(change) { <ChangeLine change={change}/> }
        <li class.cover={role.usual_actor != card.actor}>
          <span class="times">"{stopwatch(entrance.on)} – {stopwatch(entrance.off)}"</span>
          <span>
            <b>{role.name}</b>
            <small>{words.heading(play, entrance.part.scene)}</small>
            if card.read.has(entrance.part) {
              <span class="reading"><Icon name={icons.book_open}/>"With the book"</span>
            }
          </span>
        </li>
        <HandoverLines play={play} handovers={card.given_after(at)}/>
      }
    </ol>
  </section>
}

view ChangeLine(change: Change) {
  live times = words.needs_and_has(change.to.change, change.available())

  <li class="change" class.tight={change.is_tight()}>
    <Icon name={icons.shirt}/>
    "{if change.is_tight() { "Tight change" } else { "Change" }}: {@times}"
  </li>
}

view HandoverLines(play: Play, handovers: List<Handover>) {
  for at, handover in handovers key at {
    <li class="change" class.tight={handover.is_tight()}>
      <Icon name={icons.arrow_right_left}/>"Handover of {handover_line(play, handover)}"
    </li>
  }
}
