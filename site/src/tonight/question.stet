// The question that's being asked, and the ways to answer it.
import icons { Icon }
import ../desk
import ../rules/night { Cover, Question }
import ../rules/play { SceneId }
import ../search/interview { Asking }
import ../words
import ./reasons

fn answer(question: Question, is_yes: Bool) { desk.say(:answer(question, is_yes)) }

pub view QuestionCard(asking: Asking) {
  live play = asking.draft.play

  <section class="stage dark question">
    <p class="eyebrow">
      if asking.question is :knows(cover) { "Ask {@play.actors[cover.actor]}" } else { "Your call" }
    </p>
    <h2 id="now" tabindex="-1">
      match asking.question {
        :knows(cover) => {
          "Does {@play.actors[cover.actor]} know the part of "
          <em>{@play.roles[cover.role].name}</em> "?"
        }
        :may_split(role) => {
          "May " <em>{@play.roles[role].name}</em> " be split between actors?"
        }
      }
    </h2>
    <ul class="reasons">
      for at, reason in reasons.behind(asking.question, asking.draft) key at { <li>{reason}</li> }
    </ul>
    // Each question gets new buttons, so that the second half of a double click is ignored.
    match asking.question {
      :knows(cover) => <CoverReplies key={cover} cover={cover}/>
      :may_split(role) => <div class="replies" key={role}>
        <button class="primary" aria-keyshortcuts="Y" on.click={answer(asking.question, true)}>
          "Yes, split it"
        </button>
        <button aria-keyshortcuts="N" on.click={answer(asking.question, false)}>
          "No, one actor only"
        </button>
      </div>
    }
  </section>
}

view CoverReplies(cover: Cover) {
  var is_picking_scenes = false

  if @is_picking_scenes {
    <ScenePicker cover={cover} on.cancel={@is_picking_scenes = false}/>
  } else {
    <div class="replies">
      <button class="primary" aria-keyshortcuts="Y" on.click={answer(:knows(cover), true)}>
        <Icon name={icons.check}/>"Yes, all of it"
      </button>
      <button aria-keyshortcuts="N" on.click={answer(:knows(cover), false)}>
        <Icon name={icons.x}/>"No"
      </button>
      if desk.play.scenes_with(cover.role).size > 1 {
        <button on.click={@is_picking_scenes = true}>"Only some scenes"</button>
      }
      <button on.click={desk.say(:nobody_else(cover.role))}>"No, nor anyone else"</button>
    </div>
  }
}

view ScenePicker(cover: Cover, on.cancel) {
  var known = Set<SceneId>()

  <form on.submit={desk.say(:only_scenes(cover, @known.keys()))}>
    <fieldset>
      <legend>"Which scenes does {desk.play.actors[cover.actor]} know?"</legend>
      for at, scene in desk.play.scenes_with(cover.role) key scene {
        <label>
          <input
            type="checkbox"
            autofocus={at == 0}
            checked={@known.has(scene)}
            on.change={if checked { @known.add(scene) } else { @known.swap_remove(scene) }}
          />
          {words.heading(desk.play, scene)}
        </label>
      }
    </fieldset>
    <div class="replies">
      <button class="primary" disabled={@known.is_empty()}>"Just those"</button>
      <button type="button" on.click={on.cancel()}>"Back"</button>
    </div>
  </form>
}
