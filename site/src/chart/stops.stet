// The keyboard's way round the chart, which is one stop for Tab. Left and Right go through all that
// has a tip, and Up and Down go to the start of a row.
import widgets/list_keys
import widgets/list_keys { Move }

// Whatever has a tip also has an id, which names its row and then, after a dash, its place there.
fn row_of(id: Str) -> Str { id.cut_last('-').0 }

pub fn press(key: KeyEvent) {
  if key.alt or key.ctrl or key.meta { return }
  across = list_keys.move_for(key.key, :row)
  move = across else list_keys.move_for(key.key, :column) else return
  key.prevent_default()
  go(move, is_by_row: across is none)
}

action go(move: Move, is_by_row: Bool = false) {
  queue if running

  stops = Window.find(".chart [data-tip]", "id")
  current = stops.find_where(((_, is_focused)) => is_focused)
  next = list_keys.item_after(move, current, stops.size, :stop, at => {
    not is_by_row or at == 0 or row_of(stops[at].0) != row_of(stops[at - 1].0)
  }) else return

  // A scroll hides the tip, so it has to be over before the focus comes.
  Window.scroll_into_view(stops[next].0)
  for _ in 0..2 { _ = await Window.next_frame() }
  Window.focus(stops[next].0)
}
