// The play's roles, who usually plays each, and how long its costume takes.
import fields
import icons { Icon }
import unicode
import extra/data_table
import extra/data_table { Query, column }
import ../desk
import ../rules/clock { Seconds, in_words }
import ../rules/play { ActorId, Role, RoleId }
import ./form { FormDialog, problem_with_name }

data Row { id: Int, name: Text, actor: Text, change: Int }
Row is fields.Fields

type Editing = nothing | new_role | role(RoleId, Role)

pub view Roles() {
  var editing = Editing.nothing
  var query = Query { page_size: 100_000 }
  live rows = desk.play.roles.map((id, role) => Row {
    id: Int(id),
    name: role.name,
    actor: role.usual_actor.map(actor => desk.play.actors[actor]) else "Nobody",
    change: role.change,
  })

  live columns = [
    column("name", "Role", cell_class: "wrap"),
    column("actor", "Played by"),
    column("change", "Change"),
  ]
  live table =
    data_table.table(@rows, row => "{row.id}", @columns, @query, on.query: @query = value)

  <section class="panel">
    <header>
      <h3>"Roles"</h3>
      <button on.click={@editing = :new_role}><Icon name={icons.plus}/>"Add a role"</button>
    </header>
    <data_table.Table
      table={@table}
      label="Roles"
      empty="No roles yet."
      cards={false}
      class="roles"
    >
      view cell(row, field) {
        match field {
          "name" => <button
            class="link"
            aria-label="Edit {row.name}"
            on.click={@editing = :role(RoleId(row.id), desk.play.roles[RoleId(row.id)])}
          >
            {row.name}
          </button>
          "change" => "{in_words(row.change)}"
          else => "{row.actor}"
        }
      }
    </data_table.Table>
    match @editing {
      :nothing => {}
      :new_role => <RoleForm
        id={none}
        role={Role { name: "", usual_actor: none, change: 60 }}
        on.close={@editing = :nothing}
      />
      :role(id, role) => <RoleForm id={id} role={role} on.close={@editing = :nothing}/>
    }
  </section>
}

view RoleForm(id: RoleId?, role: Role, on.close) {
  var name = role.name
  var actor: Int? = role.usual_actor.map(it => Int(it))
  var change = "{role.change}"
  var problem: Text? = none

  fn save() {
    others = desk.play.roles.filter((other, _) => other != id).map((_, other) => other.name)
    @problem = problem_with_name(@name, others)
    if @problem is not none { return }
    seconds = Seconds.of(@change.trim().to_int() else -1) else {
      @problem = "Give the change in whole seconds, such as 45."
      return
    }

    (target, edited) = (
      copy id,
      Role {
        name: unicode.trim(@name),
        usual_actor: @actor.map(it => ActorId(it)),
        change: seconds,
      },
    )
    desk.change_play(play => play.save_role(target, edited))
    on.close()
  }

  fn remove() {
    target = copy (id else return)
    on.close()
    desk.change_play(play => play.remove_role(target))
  }

  <FormDialog
    title={if id is none { "New role" } else { "Edit role" }}
    typed={(@name, @actor, @change)}
    stored={if id is some(known) { desk.play.roles.get(known) } else { none }}
    problem={@problem}
    can_remove={id is not none}
    on.save={save()}
    on.remove={remove()}
    on.close={on.close()}
  >
    <label>"Name" <input autofocus value={edit @name}/></label>
    <label>
      "Usually played by"
      <select value={edit @actor}>
        <option value="">"Nobody"</option>
        for each, each_name in desk.play.actors key each {
          <option value={Int(each)}>{each_name}</option>
        }
      </select>
    </label>
    <label>
      "Seconds to change into it"
      <input aria-label="Seconds to change into it" inputmode="numeric" value={edit @change}/>
      <small>"From walking off as anyone else, to being ready in the wings."</small>
    </label>
  </FormDialog>
}
