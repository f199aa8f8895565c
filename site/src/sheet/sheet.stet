// The end of the interview: tonight's casting, tight changes, handovers and cuts.
import icons { Icon }
import widgets/toasts
import ../chart/chart { Chart }
import ../desk
import ../rules/clock { in_words }
import ../rules/plan { Plan }
import ../rules/play { Scene }
import ../words
import ./cue_cards { CueCards }
import ./report
import ./tables { CastTable, HandoverTable, TightTable }

pub view CallSheet(plan: Plan) {
  <Summary plan={plan}/>
  <Chart title="Tonight" play={plan.play} casting={plan.casting}/>
  <div class="details">
    <section class="panel">
      <h3>"Tonight's casting"</h3><CastTable rows={report.cast(plan)}/>
    </section>
    <div class="beside">
      <section class="panel">
        <h3>"Tight changes"</h3><TightTable rows={report.tight_changes(plan)}/>
      </section>
      <section class="panel">
        <h3>"Handovers"</h3><HandoverTable rows={report.handover_rows(plan)}/>
      </section>
      <Cuts plan={plan}/>
      <CueCards play={plan.play} cards={report.cards(plan)}/>
    </div>
  </div>
}

action copy_text(text: Text) {
  skip if running

  if await Clipboard.write(text) {
    toasts.show("Copied. Paste it into the company's chat.", kind: :success)
  } else {
    toasts.show("This browser wouldn't copy it. You can print it instead.", kind: :error)
  }
}

view Summary(plan: Plan) {
  <section class="stage dark summary">
    <div class="words">
      <p class="eyebrow">"Call sheet · {plan.play.title}"</p>
      <h2 id="now" tabindex="-1">"The show goes on."</h2>
      if report.announcement(plan) is some(speech) { <blockquote>"“{speech}”"</blockquote> }
      <div class="row screen-only">
        <button class="primary" on.click={copy_text(report.as_text(plan))}>
          <Icon name={icons.clipboard}/>"Copy for the company"
        </button>
        <button on.click={Window.print()}><Icon name={icons.printer}/>"Print"</button>
        if plan.night.is_settled {
          <button on.click={desk.say(:keep_asking)}>"Keep asking"</button>
        }
      </div>
    </div>
    <dl>
      <div><dt>"Running time"</dt><dd>{report.length(plan)}</dd></div>
      <div><dt>"Covers"</dt><dd>{plan.casting.covers(plan.play).size}</dd></div>
      <div><dt>"Tight changes"</dt><dd>{report.tight_changes(plan).size}</dd></div>
      <div><dt>"Scenes cut"</dt><dd>{plan.casting.cuts.size}</dd></div>
    </dl>
  </section>
}

view Cuts(plan: Plan) {
  <section class="panel cuts">
    <h3>"Scenes to cut"</h3>
    if plan.casting.cuts.is_empty() {
      <p class="muted">"None. The whole play goes on."</p>
    } else {
      <ul class="list">
        for scene in plan.play.scenes if plan.casting.cuts.has(scene.id) {
          <Cut plan={plan} scene={scene}/>
        }
      </ul>
    }
  </section>
}

view Cut(plan: Plan, scene: Scene) {
  live lost_needs = scene.needs.filter(needed => plan.casting.cuts.has(needed))

  <li>
    <div>
      {words.heading(plan.play, scene.id)}
      <small>
        {in_words(scene.length)}
        if not @lost_needs.is_empty() { ". It depends on {words.scenes(plan.play, @lost_needs)}." }
      </small>
    </div>
    <button
      class="small screen-only"
      aria-label="Try to keep {scene.title}"
      on.click={desk.say(:keep(scene.id))}
    >
      "Try to keep it"
    </button>
  </li>
}
