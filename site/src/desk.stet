// The page's state: the play and tonight's answers, which are saved in the browser. Other files
// change them only through the functions here, and each change can be undone.
import json { Json }
import storage
import extra/undo
import ./rules/night { Night }
import ./rules/play { Play }
import ./rules/sample
import ./search/interview

data Book { play: Play, night: Night = Night {} }
Book is Json { is_saved = true }

var history = undo.History<Book>.new(max_steps: 200)

// Undo mustn't erase what another tab has done.
live store =
  storage.slot("prompt-book", Book { play: sample.play() }, on.outside_change: @history.clear())

pub live play = @store.value.play
pub live night = @store.value.night
pub live progress = interview.next_step(@play, @night)
pub live is_unreadable = @store.is_unreadable
pub live can_undo = @history.can_undo()
pub live can_redo = @history.can_redo()

fn change(make_change: pure fn(edit Book)) {
  before = copy @store.value
  @store.change(book => make_change(edit book))
  if @store.value != before { @history.record(before) }
}

// A decision to settle was about things as they stood, so any other change reopens the interview.
// The focus goes to the heading of whatever comes next, so that it's in sight and is read out.
pub fn decide(make_change: pure fn(edit Night)) {
  change(book => {
    book.night.is_settled = false
    make_change(edit book.night)
  })

  Window.focus("now")
}

pub fn change_play(make_change: pure fn(edit Play)) {
  change(book => {
    before = copy book.play
    make_change(edit book.play)
    if book.play == before { return }
    book.night.is_settled = false
    book.night.tidy(book.play)
  })
}

// The answers go too, since the new play's ids mean other things.
pub fn replace_play(play: Play) { change(book => book = Book { play }) }

pub fn undo() {
  var book = copy @store.value
  if @history.undo(edit book) { @store.set(book) }
}

pub fn redo() {
  var book = copy @store.value
  if @history.redo(edit book) { @store.set(book) }
}
