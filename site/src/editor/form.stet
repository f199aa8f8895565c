// The dialog that an actor, a role or a scene is edited in.
import router
import unicode
import widgets/dialog

// `typed` is all that its fields hold. So that this isn't lost by accident, a click outside does
// nothing, and Escape or a reload asks first. `stored` is what the play now has under the form's
// id, which another tab may change or remove while the form is open.
pub view FormDialog<F: Copy + Equal + Owned, T: Copy + Equal + Owned>(
  title: Str,
  typed: F,
  stored: T?,
  problem: Str?,
  can_remove: Bool,
  is_wide: Bool = false,
  on.save,
  on.remove,
  on.close,
  children: view(),
) {
  var seen = stored
  var at_first = typed
  live is_stale = stored != @seen
  live is_changed = typed != @at_first

  task guard_changes {
    run while @is_changed

    await router.ask_before_leaving("Leave without saving?")
  }

  action escape() {
    skip if running

    is_sure = not @is_changed
      or await dialog.confirm(
        "Discard your changes?",
        accept: "Discard",
        decline: "Keep editing",
        is_destructive: true,
      )
    if is_sure { await on.close() }
  }

  <dialog.AlertDialog
    class="form-dialog"
    class.wide={is_wide}
    aria-label={title}
    on.close={escape()}
  >
    <form on.submit={if @is_stale { Window.focus("stale") } else { on.save() }}>
      <h2>{title}</h2>
      children()
      if @is_stale {
        <div id="stale" class="alert warning" role="alert" tabindex="-1">
          <p>
            if stored is none {
              "Another tab has removed this since you opened it, so saving would add it as a new one. "
              "Cancel to keep it removed."
            } else {
              "Another tab has changed this since you opened it. Cancel to keep that change."
            }
          </p>
          <button type="button" on.click={@seen = stored}>"Go on with mine"</button>
        </div>
      }
      if problem is some(message) { <p class="alert danger" role="alert">{message}</p> }
      <footer>
        if can_remove {
          <button
            type="button"
            class="ghost danger remove"
            on.click={
              if @is_stale and stored is not none { Window.focus("stale") } else { on.remove() }
            }
          >
            "Remove"
          </button>
        }
        <button type="button" on.click={on.close()}>"Cancel"</button>
        <button class="primary">"Save"</button>
      </footer>
    </form>
  </dialog.AlertDialog>
}

// A question has to make clear who it's about, so no two names may look alike.
pub fn problem_with_name(name: Str, others: [Text]) -> Text? {
  if unicode.trim(name).is_empty() { return "Give a name." }
  twin = try twin_of(name, others)
  "There's already a {twin}. Give a name that tells them apart."
}

pub fn twin_of(name: Str, others: [Text]) -> Text? {
  key = unicode.name_key(name)
  others.first_where(other => unicode.name_key(other) == key)
}
