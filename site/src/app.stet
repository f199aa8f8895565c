// The page's frame.
import icons { Icon }
import site
import extra/undo
import widgets/dialog
import widgets/shortcuts
import widgets/tabs
import widgets/toasts
import widgets/tooltips
import ./desk
import ./editor/editor { Editor }
import ./keys
import ./presses
import ./rules/book { Book }
import ./tonight/tonight { Tonight }

const config = site.Config { base: "./" }

// No screen can store an answer or an edit without going through the desk.
claim never uses Storage.set except [desk.change, desk.undo, desk.redo]

// Nothing is said, undone or redone by a press that was made before the screen had caught up.
claim before Book.hear(_) { presses.accept returned true }
claim before undo.History.undo(_) { presses.accept returned true }
claim before undo.History.redo(_) { presses.accept returned true }

table Screen | label: Str {
  tonight    | "Tonight"
  play       | "The play"
}

view Page() {
  var screen = Screen.tonight
  var listener = shortcuts.Listener()

  task watch_the_screen {
    restart on desk.play, desk.night, @screen

    await presses.watch_the_screen()
  }

  // A key that's held down would answer questions that nobody had read.
  fn press(key: KeyEvent) {
    if key.repeat { return }
    presses.begin(key.time_stamp)
    keys.run(@listener.press(key, keys.commands()) else return)
  }

  <div
    class="frame"
    on.keydown={press(event)}
    on.pointerdown={presses.begin(event.time_stamp)}
    on.mousedown={presses.continue_with(event.time_stamp)}
  >
    <header class="screen-only">
      <hgroup>
        <h1>"Going On One Actor Short"</h1>
        <p>{desk.play.title}</p>
      </hgroup>
      <tabs.Tabs
        id="screens"
        class="screens"
        aria-label="Screens"
        items={Screen.all}
        selected={@screen}
        on.select={@screen = value}
      >
        view label(screen) { {screen.label} }
      </tabs.Tabs>
      <div class="history">
        <button class="ghost" disabled={not desk.can_undo} on.click={desk.undo()}>
          <Icon name={icons.undo_2}/>"Undo"
        </button>
        <button
          class="ghost icon"
          aria-label="Redo"
          data-tip="Redo"
          disabled={not desk.can_redo}
          on.click={desk.redo()}
        >
          <Icon name={icons.redo_2}/>
        </button>
      </div>
    </header>
    <main>
      if desk.is_unreadable {
        <p class="alert warning" role="alert">
          "The play that was saved here couldn't be read, so this is the sample."
        </p>
      }
      <tabs.Panel id="screens" class="screen">
        match @screen {
          :tonight => <Tonight/>
          :play => <Editor/>
        }
      </tabs.Panel>
    </main>
    <dialog.ConfirmDialog/>
    <toasts.ToastList/>
    <tooltips.Tooltips/>
  </div>
}
