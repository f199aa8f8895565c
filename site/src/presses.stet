// Tells a press that was made in sight of the screen from one that was made while the page was
// still working. The browser keeps those for later, and hands them to whatever has come up since.

// When the screen caught up with the last change. It's none until then.
var shown_at: F64? = none
var began_too_soon = false

// This has to start again with each change to what's shown.
pub fn watch_the_screen() {
  @shown_at = none
  await next_draw()

  // The first frame has still to be laid out and painted, which can be slow too.
  _ = await Window.next_frame()
  @shown_at = await Window.next_frame()
}

// A press is judged by when the key or the pointer went down, and not by when the page hears of it.
pub fn begin(time_stamp: F64) { @began_too_soon = is_too_soon(time_stamp) }

// The fingers of several taps can all come before any of their clicks. Each click comes straight
// after a mousedown, which has that tap's time.
pub fn continue_with(time_stamp: F64) {
  if is_too_soon(time_stamp) { @began_too_soon = true }
}

fn is_too_soon(time_stamp: F64) -> Bool { not (@shown_at is some(time) and time <= time_stamp) }

// Whether the press that's being handled counts. That uses it up, since the next may come from a
// screen reader, with no key or pointer to begin it.
pub fn accept() -> Bool {
  is_in_time = @shown_at is not none and not @began_too_soon
  @began_too_soon = false
  is_in_time
}
