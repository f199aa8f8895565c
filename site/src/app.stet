// The page's frame.
import icons { Icon }
import site
import widgets/toasts
import widgets/tooltips
import ./desk
import ./tonight/tonight { Tonight }

const config = site.Config { base: "./" }

view Page() {
  <div class="frame">
    <header class="screen-only">
      <hgroup>
        <h1>"Going On One Actor Short"</h1>
        <p>{desk.play.title}</p>
      </hgroup>
      <div class="history">
        <button class="ghost" disabled={not desk.can_undo} on.click={desk.undo()}>
          <Icon name={icons.undo_2}/>"Undo"
        </button>
        <button
          class="ghost icon"
          aria-label="Redo"
          data-tip="Redo"
          disabled={not desk.can_redo}
          on.click={desk.redo()}
        >
          <Icon name={icons.redo_2}/>
        </button>
      </div>
    </header>
    <main><Tonight/></main>
    <toasts.ToastList/>
    <tooltips.Tooltips/>
  </div>
}
