// What's pencilled in while the interview goes on, and the chance to stop early.
import icons { Icon }
import ../desk
import ../rules/night { Cover }
import ../rules/plan { Plan }
import ../rules/readings
import ../search/interview { Asking }
import ../words

pub view Pencil(asking: Asking) {
  live (play, casting) = (asking.draft.play, asking.draft.casting)

  <aside class="panel pencil">
    <header>
      <h3>"In pencil"</h3>
      <small>"{(asking.later.size + 1).with_noun("more yes", "more yeses")} would do it"</small>
    </header>
    <ul>
      for share in @casting.covers(@play) key (share.actor, share.role) {
        cover = Cover { actor: share.actor, role: share.role }
        is_read = not readings.scenes_read(@play, desk.night, share).is_empty()
        is_confirmed = desk.night.unasked(cover, share.scenes).is_empty()
          and (not is_read or desk.night.has_answered(:may_read(cover)))
        <li class.confirmed={is_confirmed}>
          if is_confirmed {
            <Icon name={icons.check} aria-label="Confirmed"/>
          } else {
            <Icon name={icons.pencil} aria-label="To ask"/>
          }
          <span>
            <b>{@play.actors[share.actor]}</b>" {words.duty(asking.draft, share)}"
          </span>
          if is_read {
            <span class="reading"><Icon name={icons.book_open}/></span>
          }
        </li>
      }
      for at, heading in words.cuts(@play, @casting) key at {
        <li class="cut"><Icon name={icons.scissors}/><span>"Cut {heading}"</span></li>
      }
    </ul>
    if asking.fallback is some(plan) { <Settle plan={plan}/> }
  </aside>
}

view Settle(plan: Plan) {
  live covers = plan.casting.covers(plan.play).size.with_noun("cover", "covers")
  live cuts = if plan.casting.cuts.is_empty() {
    "no cuts"
  } else {
    "{words.scenes(plan.play, plan.casting.cuts.keys())} cut"
  }

  <footer>
    <p>"You could already go on, with {@covers} and {@cuts}."</p>
    for it in readings.all(plan.play, plan.night, plan.casting) key (it.actor, it.role) {
      <p>"{plan.play.actors[it.actor]} would read {words.reading(plan.play, it)}."</p>
    }
    <button on.click={desk.say(:settle)}>"Settle for that"</button>
  </footer>
}
