// What the page shows when the search reaches its limit, as it does with too many sets of cuts to
// try. If it then finds nothing, see dead_end.tests.
import test_tabs { BrowserTab }
import ../rules/play { Play }
import ../test_support/revues
import ../test_support/steps {
  click_each, cuts, figures, headline, open_stored, rows, say_yes, without,
}

with test_tabs

const warning =
  "There are too many possibilities to try them all, so there may be a better way than this."

fn without_ann(play: Play) -> BrowserTab { open_stored(play, revues.without_ann(play)) }

test "a question has the warning if the search for an offer reached its limit, and not otherwise" {
  set_time_limit(120s)
  scenes = each(4, 16)
  tab = without_ann(revues.singer(scenes))
  expect headline(tab) == "Does Di know the part of Singer?"
  expect tab.is_visible(warning) == (scenes == 16)
}

fn refuse_everything(tab: BrowserTab) {
  while tab.is_visible("No, nor anyone else") {
    expect not headline(tab).contains("from the book")
    click_each(tab, ["No, nor anyone else"])
  }
}

test "the Singer goes on with two cuts and no reading, however many scenes the Clown has" {
  set_time_limit(120s)
  (scenes, length) = each((16, "42:00"), (60, "2:54:00"))
  tab = without_ann(revues.singer(scenes))
  refuse_everything(tab)
  expect figures(tab) == [length, "0", "0", "2"]
  expect cuts(tab) == ["2. Singer 2 2 min", "3. Ghost 3 5 min"]
}

test "the Singer's first question offers to settle for the two cuts" {
  set_time_limit(120s)
  tab = without_ann(revues.singer())
  expect tab.is_visible("You could already go on, with 0 covers and scenes 2 and 3 cut.")
  tab.click("Settle for that")
  expect figures(tab) == ["42:00", "0", "0", "2"]
}

test "the Rounds lose the Singer, and in each round the shorter of Bob's scenes that can go" {
  set_time_limit(120s)
  tab = without_ann(revues.rounds())
  refuse_everything(tab)
  expect figures(tab) == ["38:00", "0", "0", "10"]
  expect cuts(tab).map(it => it.cut('.').0).join(" ") == "2 3 5 6 9 10 13 14 17 18"
}

test "the sample is within the limit, and has no warning at any point" {
  tab = without("Tom")
  for _ in 0..3 {
    expect not tab.is_visible(warning)
    say_yes(tab, 1)
  }

  expect not tab.is_visible(warning) and figures(tab)[0] == "1:20:00"
  expect rows(tab, ".cast").filter(it => it.contains(" for ")).map(it => it.cut_last('|').0.trim())
    == ["Sergeant Doyle | Wen for Tom", "Swagman | Wen for Tom", "Shearer | Priya for Wen"]
}
