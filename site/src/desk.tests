import json
import test_tabs { BrowserTab, css, open_tab }
import ./rules/sketch { actor, role, scene }
import ./test_support/steps { answers, headline }

with test_tabs

fn open_with(said: Str) -> BrowserTab {
  tab = open_tab("/")
  tab.store(:local, "prompt-book", "\{\"play\":{json.encode(sample.play())},\"night\":{said}}")
  tab.reload()
  tab
}

test "a stored answer that isn't about the play is dropped, and all else is kept" {
  script = sample.play()
  (tom, wen) = (Int(actor(script, "Tom")), Int(actor(script, "Wen")))
  (doyle, dot) = (Int(role(script, "Sergeant Doyle")), Int(role(script, "Dot")))
  (out, knows, rest) = each(
    (",99", "", ""),
    ("", ",[\{\"actor\":99,\"role\":{dot}},\"whole_part\"]", ""),
    ("", ",[\{\"actor\":{wen},\"role\":99},\"nothing\"]", ""),
    ("", ",[\{\"actor\":{wen},\"role\":{dot}},\{\"only\":[99]}]", ""),
    ("", "", `,"splits":[[99,true]]`),
    ("", "", `,"kept":[99]`),
  )

  sound = "[\{\"actor\":{wen},\"role\":{doyle}},\"whole_part\"]"
  said = "\{\"out\":[{tom}{out}],\"knows\":[{sound}{knows}]{rest}}"
  tab = open_with(said)
  expect tab.texts(css(".patient")) == ["Tom"]
  expect answers(tab) == ["Wen knows Sergeant Doyle"]
  expect headline(tab) == "Does Wen know the part of Swagman?"
}

test "a stored sick list of nobody in the company is an ordinary night" {
  billabong = Int(scene(sample.play(), "The Billabong"))
  tab = open_with(json.fill(`{"out":[99],"kept":[?]}`, billabong))
  expect headline(tab) == "Who can't go on tonight?" and tab.count(css(".answers")) == 0
}

test "a play and answers that were stored before anybody could read still load" {
  tab = open_tab("/")
  for control in ["Tom is out", "No, nor anyone else"] { tab.click(control) }
  now = tab.stored(:local, "prompt-book") else panic("nothing was stored")
  older = now.replace(`"bans_books":false,`, "").replace(`"reads":[],`, "")
  expect not older.contains("bans_books") and not older.contains("reads")

  tab.store(:local, "prompt-book", older)
  tab.reload()
  expect headline(tab) == "Could Wen read Sergeant Doyle from the book tonight?"
  expect tab.count(css(".answers li")) == 6
}

test "answers that were stored before a scene could be cut by hand still load" {
  tab = open_tab("/")
  for control in ["Tom is out", "Yes, all of it"] { tab.click(control) }
  now = tab.stored(:local, "prompt-book") else panic("nothing was stored")
  older = now.replace(`"cut":[],`, "")
  expect not older.contains(`"cut"`) and older != now

  tab.store(:local, "prompt-book", older)
  tab.reload()
  expect headline(tab) == "Does Wen know the part of Swagman?"
  expect answers(tab) == ["Wen knows Sergeant Doyle"]
}
