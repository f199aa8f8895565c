// What's pencilled in while the interview goes on, and the chance to stop early.
import icons { Icon }
import ../desk
import ../rules/night { Cover }
import ../rules/plan { Plan }
import ../search/interview { Asking }
import ../words

pub view Pencil(asking: Asking) {
  live (play, casting) = (asking.draft.play, asking.draft.casting)

  <aside class="panel pencil">
    <header>
      <h3>"In pencil"</h3>
      <small>"{(asking.later.size + 1).with_noun("more yes", "more yeses")} would do it"</small>
    </header>
    <ul>
      for share in @casting.covers(@play) key (share.actor, share.role) {
        cover = Cover { actor: share.actor, role: share.role }
        is_confirmed = desk.night.unasked(cover, share.scenes).is_empty()
        <li class.confirmed={is_confirmed}>
          if is_confirmed {
            <Icon name={icons.check} aria-label="Confirmed"/>
          } else {
            <Icon name={icons.pencil} aria-label="To ask"/>
          }
          <span>
            <b>{@play.actors[share.actor]}</b>" plays {words.share(@play, @casting, share)}"
          </span>
        </li>
      }
      for at, heading in words.cuts(@play, @casting) key at {
        <li class="cut"><Icon name={icons.scissors}/><span>"Cut {heading}"</span></li>
      }
    </ul>
    if asking.fallback is some(plan) { <Settle plan={plan}/> }
  </aside>
}

view Settle(plan: Plan) {
  live covers = plan.casting.covers(plan.play).size.with_noun("cover", "covers")
  live cuts = if plan.casting.cuts.is_empty() {
    "no cuts"
  } else {
    "{words.scenes(plan.play, plan.casting.cuts.keys())} cut"
  }

  <footer>
    <p>"You could already go on, with {@covers} and {@cuts}."</p>
    <button on.click={desk.say(:settle)}>"Settle for that"</button>
  </footer>
}
