// The question that's being asked, and the ways to answer it.
import icons { Icon }
import ../desk
import ../rules/night { Cover, Question }
import ../rules/play { SceneId }
import ../rules/remark { Remark }
import ../search/interview { Asking }
import ../words
import ./reasons

fn answer(question: Question, is_yes: Bool) { desk.say(:answer(question, is_yes)) }

pub view QuestionCard(asking: Asking) {
  live play = asking.draft.play

  <section class="stage dark question">
    <p class="eyebrow">
      if asking.question.cover() is some(cover) {
        "Ask {@play.actors[cover.actor]}"
      } else {
        "Your call"
      }
    </p>
    <h2 id="now" tabindex="-1">
      match asking.question {
        :knows(cover) | :knows_scenes(cover, _) => {
          "Does {@play.actors[cover.actor]} know the part of "
          <em>{@play.roles[cover.role].name}</em>
          if asking.question is :knows_scenes(_, scenes) {
            " in {words.titled_scenes(@play, scenes)}"
          }
          "?"
        }
        :may_split(role) => {
          "May " <em>{@play.roles[role].name}</em> " be split between actors?"
        }
        :may_read(cover) => {
          "Could {@play.actors[cover.actor]} read "
          <em>{@play.roles[cover.role].name}</em>
          " from the book tonight?"
        }
      }
    </h2>
    <ul class="reasons">
      for at, reason in reasons.behind(asking.question, asking.draft) key at { <li>{reason}</li> }
    </ul>
    // Each question gets new buttons, so that the second half of a double click is ignored.
    match asking.question {
      :knows(cover) => <CoverReplies
        key={cover}
        question={asking.question}
        cover={cover}
        scenes={@play.scenes_with(cover.role)}
        could_read={:could_read(cover)}
        nobody_else={:nobody_else(cover.role)}
      />
      :knows_scenes(cover, scenes) => <CoverReplies
        key={asking.question}
        question={asking.question}
        cover={cover}
        scenes={scenes}
        could_read={:could_read_in(cover, scenes)}
        nobody_else={:nobody_else_in(cover.role, scenes)}
      />
      :may_split(role) => <div class="replies" key={role}>
        <button class="primary" aria-keyshortcuts="Y" on.click={answer(asking.question, true)}>
          "Yes, split it"
        </button>
        <button aria-keyshortcuts="N" on.click={answer(asking.question, false)}>
          "No, one actor only"
        </button>
      </div>
      :may_read(cover) => <div class="replies" key={cover}>
        <button class="primary" aria-keyshortcuts="Y" on.click={answer(asking.question, true)}>
          <Icon name={icons.book_open}/>"Yes"
        </button>
        <button aria-keyshortcuts="N" on.click={answer(asking.question, false)}>
          <Icon name={icons.x}/>"No"
        </button>
        <button on.click={desk.say(:nobody_else_reads(cover.role))}>"No, nor anyone else"</button>
      </div>
    }
  </section>
}

// `scenes` are the ones that the question is about.
view CoverReplies(
  question: Question,
  cover: Cover,
  scenes: List<SceneId>,
  could_read: Remark,
  nobody_else: Remark,
) {
  var is_picking_scenes = false

  if @is_picking_scenes {
    <ScenePicker cover={cover} scenes={scenes} on.cancel={@is_picking_scenes = false}/>
  } else {
    <div class="replies">
      <button class="primary" aria-keyshortcuts="Y" on.click={answer(question, true)}>
        <Icon name={icons.check}/>"Yes, all of it"
      </button>
      <button aria-keyshortcuts="N" on.click={answer(question, false)}>
        <Icon name={icons.x}/>"No"
      </button>
      if scenes.size > 1 {
        <button on.click={@is_picking_scenes = true}>"Only some scenes"</button>
      }
      <button on.click={desk.say(could_read)}>"No, but could read it"</button>
      <button on.click={desk.say(nobody_else)}>"No, nor anyone else"</button>
    </div>
  }
}

view ScenePicker(cover: Cover, scenes: List<SceneId>, on.cancel) {
  var known = Set<SceneId>()

  <form on.submit={desk.say(:only_scenes(cover, scenes, @known.keys()))}>
    <fieldset>
      <legend>"Which scenes does {desk.play.actors[cover.actor]} know?"</legend>
      for at, scene in scenes key scene {
        <label>
          <input
            type="checkbox"
            autofocus={at == 0}
            checked={@known.has(scene)}
            on.change={if checked { @known.add(scene) } else { @known.swap_remove(scene) }}
          />
          {words.heading(desk.play, scene)}
        </label>
      }
    </fieldset>
    <div class="replies">
      <button class="primary" disabled={@known.is_empty()}>"Just those"</button>
      <button type="button" on.click={on.cancel()}>"Back"</button>
    </div>
  </form>
}
