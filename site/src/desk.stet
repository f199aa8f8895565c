// The page's state: the play and tonight's answers, which are saved in the browser. Other files
// change them only through the functions here, and each change can be undone.
import json { Json }
import storage
import extra/undo
import ./presses
import ./rules/book { Book }
import ./rules/night { Night }
import ./rules/night_v1 { NightV1 }
import ./rules/play { Play }
import ./rules/remark { Remark }
import ./rules/sample
import ./search/interview

// What's stored may have been changed by hand, so the page only ever uses the Book that's made of
// it. That loses a stray answer, where refusing to read it would lose the play too.
// Earlier releases wrote `night`. `answers` has a name of its own, so that they can still read the
// play.
data Stored { play: Play, answers: Night? = none, night: NightV1 = NightV1 {} }
Stored is Json { is_saved = true }

fn Stored.book(self) -> Book { Book(@play, @answers else @night.upgraded(@play)) }

var history = undo.History<Stored>.new(max_steps: 200)

// Undo mustn't erase what another tab has done.
live store =
  storage.slot("prompt-book", Stored { play: sample.play() }, on.outside_change: @history.clear())

live book = @store.value.book()
pub live play = @book.play
pub live night = @book.night
pub live progress = interview.next_step(@play, @night)
pub live is_unreadable = @store.is_unreadable
pub live can_undo = @history.can_undo()
pub live can_redo = @history.can_redo()

fn change(make_change: pure fn(edit Book)) {
  before = copy @store.value
  @store.change(stored => {
    var changed = stored.book()
    make_change(edit changed)
    stored = Stored { play: changed.play, answers: changed.night }
  })

  if @store.value != before { @history.record(before) }
}

// The focus goes to the heading of whatever comes next, so that it's in sight and is read out.
pub fn say(remark: Remark) {
  if not presses.accept() { return }
  change(it => it.hear(remark))
  Window.focus("now")
}

pub fn change_play(make_change: pure fn(edit Play)) { change(it => it.change_play(make_change)) }

// The answers go too, since the new play's ids mean other things.
pub fn replace_play(play: Play) { change(it => it = Book(play, Night {})) }

pub fn undo() {
  if not presses.accept() { return }
  var stored = copy @store.value
  if @history.undo(edit stored) { @store.set(stored) }
}

pub fn redo() {
  if not presses.accept() { return }
  var stored = copy @store.value
  if @history.redo(edit stored) { @store.set(stored) }
}
