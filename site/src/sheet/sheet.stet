// The end of the interview: tonight's casting, tight changes, handovers and cuts.
import icons { Icon }
import widgets/toasts
import ../chart/chart { Chart }
import ../desk
import ../rules/clock { in_words }
import ../rules/cutting
import ../rules/plan { Plan }
import ../rules/play { Scene }
import ../words
import ./cue_cards { CueCards }
import ./messages
import ./report
import ./tables { CastTable, HandoverTable, TightTable }

pub view CallSheet(plan: Plan) {
  <Summary plan={plan}/>
  <Chart title="Tonight" play={plan.play} casting={plan.casting}/>
  <div class="details">
    <section class="panel">
      <h3>"Tonight's casting"</h3><CastTable rows={report.cast(plan)}/>
    </section>
    <div class="beside">
      <section class="panel">
        <h3>"Tight changes"</h3><TightTable rows={report.tight_changes(plan)}/>
      </section>
      <section class="panel">
        <h3>"Handovers"</h3><HandoverTable rows={report.handover_rows(plan)}/>
      </section>
      <Cuts plan={plan}/>
      <CueCards play={plan.play} cards={report.cards(plan)}/>
    </div>
  </div>
}

action copy_text(text: Text) {
  skip if running

  if await Clipboard.write(text) {
    toasts.show("Copied. Paste it into the company's chat.", kind: :success)
  } else {
    toasts.show("This browser wouldn't copy it. You can print it instead.", kind: :error)
  }
}

view Summary(plan: Plan) {
  <section class="stage dark summary">
    <div class="words">
      <p class="eyebrow">"Call sheet · {plan.play.title}"</p>
      <h2 id="now" tabindex="-1">"The show goes on."</h2>
      if messages.announcement(plan) is some(speech) { <blockquote>"“{speech}”"</blockquote> }
      <div class="row screen-only">
        <button class="primary" on.click={copy_text(messages.as_text(plan))}>
          <Icon name={icons.clipboard}/>"Copy for the company"
        </button>
        <button on.click={Window.print()}><Icon name={icons.printer}/>"Print"</button>
        if plan.night.is_settled {
          <button on.click={desk.say(:keep_asking)}>"Keep asking"</button>
        }
      </div>
    </div>
    <dl>
      <div><dt>"Running time"</dt><dd>{messages.length(plan)}</dd></div>
      <div><dt>"Covers"</dt><dd>{plan.casting.covers(plan.play).size}</dd></div>
      <div><dt>"Tight changes"</dt><dd>{report.tight_changes(plan).size}</dd></div>
      <div><dt>"Scenes cut"</dt><dd>{plan.casting.cuts.size}</dd></div>
    </dl>
  </section>
}

view Cuts(plan: Plan) {
  live could_go = plan.play.scenes.filter(it => it.is_optional and not plan.casting.cuts.has(it.id))

  <section class="panel">
    <h3>"Scenes to cut"</h3>
    if plan.casting.cuts.is_empty() {
      <p class="muted">"None. The whole play goes on."</p>
    } else {
      <ul class="list cuts">
        for scene in plan.play.scenes if plan.casting.cuts.has(scene.id) {
          <Cut plan={plan} scene={scene}/>
        }
      </ul>
    }
    if not @could_go.is_empty() {
      <div class="optional screen-only">
        <h4>"Optional, and still being played"</h4>
        <ul class="list">
          for scene in @could_go { <OptionalScene plan={plan} scene={scene}/> }
        </ul>
      </div>
    }
  </section>
}

view Cut(plan: Plan, scene: Scene) {
  live lost_needs = scene.needs.filter(needed => plan.casting.cuts.has(needed))
  live is_own = plan.night.cut.has(scene.id)

  <li>
    <div>
      {words.heading(plan.play, scene.id)}
      if @is_own { " " <span class="badge">"Your cut"</span> }
      <small>
        {in_words(scene.length)}
        if not @lost_needs.is_empty() { ". It depends on {words.scenes(plan.play, @lost_needs)}." }
      </small>
    </div>
    if @is_own {
      <button
        class="small screen-only"
        aria-label="Put {scene.title} back"
        on.click={desk.say(:take_back(:cut(scene.id)))}
      >
        "Put it back"
      </button>
    } else {
      <button
        class="small screen-only"
        aria-label="Try to keep {scene.title}"
        on.click={desk.say(:keep(scene.id))}
      >
        "Try to keep it"
      </button>
    }
  </li>
}

view OptionalScene(plan: Plan, scene: Scene) {
  live staying = cutting.must_stay(plan.play, plan.night, scene.id).filter(id => id != scene.id)
  live going_too = cutting.with_dependents(plan.play, scene.id)
    .keys()
    .filter(id => id != scene.id and not plan.casting.cuts.has(id))

  <li>
    <div>
      {words.heading(plan.play, scene.id)}
      <small>
        {in_words(scene.length)}
        if not @staying.is_empty() {
          ". It's needed by {words.scenes(plan.play, @staying)}, which must stay."
        } else if not @going_too.is_empty() {
          ". It would take {words.scenes(plan.play, @going_too)} with it."
        }
      </small>
    </div>
    <button
      class="small"
      aria-label="Cut {scene.title} tonight"
      disabled={not @staying.is_empty()}
      on.click={desk.say(:cut(scene.id))}
    >
      "Cut it tonight"
    </button>
  </li>
}
