// The question that's being asked, and the ways to answer it.
import icons { Icon }
import ../desk
import ../rules/night { Cover, Question }
import ../rules/play { SceneId }
import ../search/interview { Asking }
import ../words
import ./reasons

fn answer(question: Question, is_yes: Bool) { desk.decide(night => night.answer(question, is_yes)) }

fn answer_scenes(cover: Cover, known: List<SceneId>) {
  play = copy desk.play
  desk.decide(night => night.answer_scenes(play, cover, known))
}

fn rule_out_the_rest(cover: Cover) {
  play = copy desk.play
  desk.decide(night => night.rule_out_the_rest(play, cover.role))
}

pub view QuestionCard(asking: Asking) {
  live play = asking.draft.play

  <section class="stage dark question">
    <p class="eyebrow">
      if asking.question is :knows(cover) { "Ask {@play.actors[cover.actor]}" } else { "Your call" }
    </p>
    <h2 id="now" tabindex="-1">
      match asking.question {
        :knows(cover) => {
          "Does {@play.actors[cover.actor]} know the part of "
          <em>{@play.roles[cover.role].name}</em> "?"
        }
        :may_split(role) => {
          "May " <em>{@play.roles[role].name}</em> " be split between actors?"
        }
      }
    </h2>
    <ul class="reasons">
      for at, reason in reasons.behind(asking.question, asking.draft) key at { <li>{reason}</li> }
    </ul>
    match asking.question {
      :knows(cover) => <CoverReplies key={cover} cover={cover}/>
      :may_split(_) => <div class="replies">
        <Reply is_primary={true} shortcut="Y" on.press={answer(asking.question, true)}>
          "Yes, split it"
        </Reply>
        <Reply shortcut="N" on.press={answer(asking.question, false)}>"No, one actor only"</Reply>
      </div>
    }
  </section>
}

view CoverReplies(cover: Cover) {
  var is_picking_scenes = false

  if @is_picking_scenes {
    <ScenePicker cover={cover} on.cancel={@is_picking_scenes = false}/>
  } else {
    <div class="replies">
      <Reply is_primary={true} shortcut="Y" on.press={answer(:knows(cover), true)}>
        <Icon name={icons.check}/>"Yes, all of it"
      </Reply>
      <Reply shortcut="N" on.press={answer(:knows(cover), false)}><Icon name={icons.x}/>"No"</Reply>
      if desk.play.scenes_with(cover.role).size > 1 {
        <Reply on.press={@is_picking_scenes = true}>"Only some scenes"</Reply>
      }
      <Reply on.press={rule_out_the_rest(cover)}>"No, nor anyone else"</Reply>
    </div>
  }
}

// The second half of a double click would answer the next question unseen, so it's ignored.
view Reply(is_primary: Bool = false, shortcut: Str? = none, on.press, children: view()) {
  <button
    class.primary={is_primary}
    aria-keyshortcuts={shortcut}
    on.click={if event.click_count <= 1 { on.press() }}
  >
    children()
  </button>
}

view ScenePicker(cover: Cover, on.cancel) {
  var known = Set<SceneId>()

  <form on.submit={answer_scenes(cover, @known.keys())}>
    <fieldset>
      <legend>"Which scenes does {desk.play.actors[cover.actor]} know?"</legend>
      for at, scene in desk.play.scenes_with(cover.role) key scene {
        <label>
          <input
            type="checkbox"
            autofocus={at == 0}
            checked={@known.has(scene)}
            on.change={if checked { @known.add(scene) } else { @known.swap_remove(scene) }}
          />
          {words.heading(desk.play, scene)}
        </label>
      }
    </fieldset>
    <div class="replies">
      <button class="primary" disabled={@known.is_empty()}>"Just those"</button>
      <button type="button" on.click={on.cancel()}>"Back"</button>
    </div>
  </form>
}
