// The form for one scene: its length, its entrances and what it depends on.
import icons { Icon }
import text_search
import widgets/combobox { MultiSelect, Option }
import ../desk
import ../rules/play { Scene, SceneId }
import ../words
import ./draft { Draft, Line }
import ./form { FormDialog }

pub view SceneForm(initial: Draft, on.close) {
  var draft = initial
  var problem: Text? = none
  live stored: Scene? = desk.play.scene(initial.id)

  fn save() {
    scene = @draft.read(desk.play) catch found {
      @problem = found.message
      return
    }

    desk.change_play(play => play.save_scene(scene))
    on.close()
  }

  fn remove() {
    id = @draft.id
    desk.change_play(play => play.remove_scene(id))
    on.close()
  }

  <FormDialog
    title={if initial.is_new() { "New scene" } else { "Edit scene" }}
    typed={@draft}
    stored={@stored}
    problem={@problem}
    can_remove={not initial.is_new()}
    is_wide={true}
    on.save={save()}
    on.remove={remove()}
    on.close={on.close()}
  >
    <div class="heading">
      <label>"Title" <input autofocus value={edit @draft.title}/></label>
      <label>"Length" <input placeholder="7:30" value={edit @draft.length}/></label>
    </div>
    <fieldset>
      <legend>"Entrances"</legend>
      <small class="muted">
        if @draft.lines.is_empty() {
          "A scene with nobody in it counts as an interval."
        } else {
          "In minutes and seconds from the top of the scene."
        }
      </small>
      for at, line in @draft.lines {
        <EntranceLine
          number={at + 1}
          line={edit @draft.lines[at]}
          on.remove={@draft.lines.retain(other => other.key != line.key)}
        />
      }
      <button type="button" class="add" on.click={@draft.add_line()}>
        <Icon name={icons.plus}/>"Add an entrance"
      </button>
    </fieldset>
    <Needs own_id={initial.id} needs={edit @draft.needs} sought={edit @draft.sought}/>
    <label>
      <input type="checkbox" checked={edit @draft.is_optional}/>"Optional: it may be cut"
    </label>
    <label>
      <input type="checkbox" checked={edit @draft.bans_books}/>"No books in this scene"
    </label>
  </FormDialog>
}

view EntranceLine(number: Int, edit line: Line, on.remove) {
  <div class="line">
    <select aria-label="Role {number}" autofocus={@line.role is none} value={edit @line.role}>
      <option value="">"Choose a role"</option>
      for id, role in desk.play.roles key id { <option value={Int(id)}>{role.name}</option> }
    </select>
    <span>"on"</span>
    <input aria-label="On {number}" placeholder="start" value={edit @line.on}/>
    <span>"off"</span>
    <input aria-label="Off {number}" placeholder="end" value={edit @line.off}/>
    <button
      type="button"
      class="ghost icon"
      aria-label="Remove entrance {number}"
      on.click={on.remove()}
    >
      <Icon name={icons.x}/>
    </button>
  </div>
}

view Needs(own_id: SceneId, edit needs: List<SceneId>, edit sought: Text) {
  live others = desk.play.scenes.map(scene => scene.id).filter(id => id != own_id)

  <div class="needs">
    <label for="needs">"Depends on"</label>
    <MultiSelect
      id="needs"
      chosen={@others.filter(id => @needs.has(id)).map(option_for)}
      options={@others.map(option_for)
        .filter(option => text_search.contains(option.label, @sought))}
      on.search={@sought = value}
      on.change={@needs = value.filter_map(option => SceneId(try option.value.to_int()))}
    />
    <small class="muted">"Those scenes are never cut while this one is played."</small>
  </div>
}

fn option_for(id: SceneId) -> Option {
  Option { value: "{Int(id)}", label: words.heading(desk.play, id) }
}
