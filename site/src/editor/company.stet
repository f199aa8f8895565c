// The actors who are on the tour.
import avatar { Avatar }
import icons { Icon }
import unicode
import ../desk
import ../rules/play { ActorId }
import ./form { FormDialog, problem_with_name }

type Editing = nobody | newcomer | actor(ActorId)

pub view Company() {
  var editing = Editing.nobody

  <section class="panel company">
    <header>
      <h3>"Company"</h3>
      <button on.click={@editing = :newcomer}><Icon name={icons.plus}/>"Add an actor"</button>
    </header>
    if desk.play.actors.is_empty() {
      <p class="muted">"Start here. Add everyone who could go on, even if they have no role."</p>
    } else {
      <div class="people">
        for actor, name in desk.play.actors key actor {
          <button class="ghost" aria-label="Edit {name}" on.click={@editing = :actor(actor)}>
            <Avatar name={name}/><span>{name}</span>
          </button>
        }
      </div>
    }
    match @editing {
      :nobody => {}
      :newcomer => <ActorForm id={none} on.close={@editing = :nobody}/>
      :actor(actor) => <ActorForm id={actor} on.close={@editing = :nobody}/>
    }
  </section>
}

view ActorForm(id: ActorId?, on.close) {
  var name = if id is some(actor) { desk.play.actors[actor] } else { "" }
  var problem: Text? = none

  fn save() {
    (actor, trimmed) = (copy id, Text(unicode.trim(@name)))
    @problem =
      problem_with_name(trimmed, desk.play.actors.filter((other, _) => other != actor).values())
    if @problem is not none { return }
    desk.change_play(play => play.save_actor(actor, trimmed))
    on.close()
  }

  fn remove() {
    actor = copy (id else return)
    desk.change_play(play => play.remove_actor(actor))
    on.close()
  }

  <FormDialog
    title={if id is none { "New actor" } else { "Edit actor" }}
    typed={@name}
    stored={if id is some(actor) { desk.play.actors.get(actor) } else { none }}
    problem={@problem}
    can_remove={id is not none}
    on.save={save()}
    on.remove={remove()}
    on.close={on.close()}
  >
    <label>"Name" <input autofocus value={edit @name}/></label>
  </FormDialog>
}
