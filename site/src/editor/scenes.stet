// The running order, which is rearranged by dragging.
import icons { Icon }
import extra/sortable { Sortable }
import ../desk
import ../rules/clock { stopwatch }
import ../rules/play { Scene, SceneId }
import ../words
import ./draft { Draft }
import ./scene_form { SceneForm }

pub view Scenes() {
  var editing: Draft? = none

  <section class="panel scene-list">
    <header>
      <h3>"Scenes"</h3>
      <button on.click={@editing = Draft {}}><Icon name={icons.plus}/>"Add a scene"</button>
    </header>
    if desk.play.scenes.is_empty() {
      <p class="muted">
        "No scenes yet. Add the company and the roles first, and then say who is on when."
      </p>
    } else {
      <Sortable
        items={desk.play.scenes}
        id={scene => scene.id}
        name={scene => scene.title}
        label="Scenes"
        by_handle_only
        on.move={move(value.id, value.before)}
      >
        view row(scene) {
          <SceneRow scene={scene} on.edit={@editing = Draft.of(scene)}/>
        }
      </Sortable>
    }
    if @editing is some(draft) { <SceneForm initial={draft} on.close={@editing = none}/> }
  </section>
}

fn move(id: SceneId, before: SceneId?) { desk.change_play(play => play.move_scene(id, before)) }

view SceneRow(scene: Scene, on.edit) {
  live roles = Set.of(scene.entrances.map(entrance => entrance.role)).keys()

  <div class="scene-row">
    <div>
      <p>
        <b>{words.heading(desk.play, scene.id)}</b>
        if scene.is_optional { <span class="badge">"Optional"</span> }
        if scene.bans_books { <span class="badge">"No books"</span> }
      </p>
      if not @roles.is_empty() { <small>{words.roles(desk.play, @roles)}</small> }
      if not scene.needs.is_empty() {
        <small class="depends">"Depends on {words.scenes(desk.play, scene.needs)}"</small>
      }
    </div>
    <span class="number">{stopwatch(scene.length)}</span>
    <button class="ghost icon" aria-label="Edit {scene.title}" data-tip="Edit" on.click={on.edit()}>
      <Icon name={icons.pencil}/>
    </button>
  </div>
}
