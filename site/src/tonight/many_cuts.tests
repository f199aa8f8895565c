// Shows that have too many sets of cuts for the search to try.
import test_tabs { BrowserTab }
import ../rules/play { Play }
import ../search/revues
import ../steps { headline, open_stored }

with test_tabs

const warning =
  "There are too many possibilities to try them all, so there may be a better way than this."

fn without_ann(play: Play) -> BrowserTab { open_stored(play, revues.without_ann(play)) }

test "a question has the warning if the search for an offer reached its limit, and not otherwise" {
  set_time_limit(120s)
  scenes = each(4, 16)
  tab = without_ann(revues.singer(scenes))
  expect headline(tab) == "Does Di know the part of Singer?"
  expect tab.is_visible(warning) == (scenes == 16)
}
