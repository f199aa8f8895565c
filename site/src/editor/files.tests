import test_tabs { BrowserTab, css, open_tab }
import ../test_support/steps { figures, headline, open_editor, say_yes, without }

with test_tabs

fn open_file(tab: BrowserTab, text: Str) {
  tab.add_file("play.json", "application/json", text.bytes)
  tab.type(css("input[type=file]"), "play.json")
}

fn start_blank(tab: BrowserTab) {
  tab.click("Start over")
  tab.click("With a blank play")
  tab.click("Replace it")
}

test "a saved copy brings the play back" {
  tab = open_editor()
  tab.click("Save a copy")
  saved = tab.downloads()[0]
  expect saved.name == "The Last Coach to Gidgee Creek.json"
  start_blank(tab)
  expect tab.count(css(".scene-row")) == 0

  open_file(tab, saved.text())
  tab.click("Replace it")
  expect tab.count(css(".scene-row")) == 11
}

test "a scene's tick against books is listed, outlasts a reload and is kept in a copy" {
  tab = open_editor()
  expect tab.count(css(".badge", text: "No books")) == 0
  for control in ["Edit The Lock-Up", "No books in this scene", "Save"] { tab.click(control) }
  tab.reload()
  for control in ["The play", "Save a copy"] { tab.click(control) }
  start_blank(tab)
  open_file(tab, tab.downloads()[0].text())
  tab.click("Replace it")
  expect tab.texts(css(".scene-row p")).filter(it => it.contains("No books"))
    == ["7. The Lock-UpNo books"]

  tab.click("Edit The Lock-Up")
  expect tab.is_checked("No books in this scene")
  for control in ["No books in this scene", "Save"] { tab.click(control) }
  expect tab.count(css(".badge", text: "No books")) == 0
}

test "a copy from before scenes had that tick opens with none ticked" {
  older = json.encode(sample.play()).replace(`"bans_books":false,`, "")
  expect not older.contains("bans_books") and json.decode<Play>(older) == sample.play()
}

test "a file that isn't a play changes nothing" {
  tab = open_editor()
  open_file(
    tab,
    each("", "Act one", `{"title":"Hamlet","scenes":[{"id":1}]}`, `{"title":"A recipe"}`),
  )
  expect tab.is_visible("That file isn't a play that was saved from this page.")
    and tab.is_disabled("Undo")
}

// The Trial depends on scenes 25 and 29, which are the fourth and the seventh.
fn with_a_missing_scene() -> Text {
  json.encode(sample.play()).replace(`"needs":[25,29]`, `"needs":[25,99]`)
}

test "a copy in which a scene depends on one that doesn't exist is refused" {
  tab = open_editor()
  open_file(tab, with_a_missing_scene())
  expect tab.is_visible("That file isn't a play that was saved from this page.")
    and tab.is_disabled("Undo")
}

test "a stored play that depends on a missing scene still loads, with its other dependencies" {
  tab = open_tab("/")
  tab.store(:local, "prompt-book", "\{\"play\":{with_a_missing_scene()}}")
  tab.reload()
  tab.click("The play")
  expect tab.texts(css(".depends")) == [5, 1, 3, 4, 9].map(number => "Depends on scene {number}")
}

test "a copy with two actors or two roles of one name is refused, and the name is given" {
  (name, twin, kind) = each(("Dev", "Marg", "actors"), ("Dot", "Ghost", "roles"))
  tab = without("Tom")
  say_yes(tab, 1)
  tab.click("The play")
  tab.click("Save a copy")
  before = tab.stored(:local, "prompt-book")
  open_file(tab, tab.downloads()[0].text().replace("\"{name}\"", "\"{twin}\""))
  expect not tab.is_visible("Replace it")
  expect tab.is_visible("That copy wasn't opened, since it has two {kind} called “{twin}”.")
  expect tab.stored(:local, "prompt-book") == before
}

test "a copy opens just when the forms would have taken its names" {
  set_time_limit(120s)
  (was, name) = each(
    ("Wen", "marg"),
    ("Marg", " WEN "),
    ("Dev", "Zoe\u{308}"),
    ("Dev", "Zoe"),
    ("Dev", "Ghost"),
    ("Telegraph Boy", "nell quill"),
    ("Dot", "Ghost\u{a0}"),
    ("Dot", "Ghosts"),
    ("Dot", "Marg"),
  )

  text = json.encode(sample.play()).replace(`"Tom"`, `"Zoë"`)
  tab = open_editor()
  open_file(tab, text)
  tab.click("Replace it")
  tab.click("Edit {was}")
  tab.type("Name", name)
  tab.click("Save")
  is_taken = tab.count(css("dialog")) == 0
  if not is_taken { tab.click("Cancel") }

  open_file(tab, text.replace("\"{was}\"", "\"{name}\""))
  expect tab.is_visible("Replace it") == is_taken
}

test "a play with two of one name that's already in the browser still loads" {
  tab = open_tab("/")
  play = json.encode(sample.play()).replace(`"Dev"`, `"Marg"`)
  tab.store(:local, "prompt-book", "\{\"play\":{play}}")
  tab.reload()
  expect tab.texts(css(".roll-call li strong"))[..3] == ["Marg", "Marg", "Priya"]
}

test "a copy that has run out of ids can still be added to, and outlasts a reload" {
  tab = open_editor()
  next_id = Int.max_value() - each(0, 1)
  text = json.encode(sample.play()).replace(`"next_id":33`, "\"next_id\":{next_id}")
  open_file(tab, text)
  tab.click("Replace it")
  for name in ["Bluey", "Snow"] {
    tab.click("Add an actor")
    tab.type("Name", name)
    tab.click("Save")
  }

  tab.reload()
  expect tab.texts(css(".roll-call li strong"))
    == ["Marg", "Dev", "Priya", "Tom", "Kirra", "Lachie", "Wen", "Bluey", "Snow"]
  expect tab.stored(:local, "prompt-book")?.contains("{Int.max_value()}") == true
}

test "starting over asks first, forgets the answers, and can be undone" {
  tab = without("Tom")
  say_yes(tab, 1)
  tab.click("The play")
  tab.click("Start over")
  tab.click("With a blank play")
  tab.click("Cancel")
  expect tab.count(css(".scene-row")) == 11

  start_blank(tab)
  tab.click("Tonight")
  expect tab.is_visible("There's nobody in the company yet. Add them under “The play”.")
  tab.click("Undo")
  expect headline(tab) == "Does Wen know the part of Swagman?"
}

test "a play is typed up from nothing, and then cast without one of its actors" {
  tab = open_editor()
  start_blank(tab)
  for name in ["Ann", "Bo"] {
    tab.click("Add an actor")
    tab.type("Name", name)
    tab.click("Save")
  }

  tab.click("Add a role")
  tab.type("Name", "Hermit")
  tab.type("Usually played by", "Ann")
  tab.click("Save")
  tab.click("Add a scene")
  tab.type("Title", "Cave")
  tab.type("Length", "12")
  tab.click("Add an entrance")
  tab.type("Role 1", "Hermit")
  tab.click("Save")

  tab.click("Tonight")
  tab.click("Ann is out")
  say_yes(tab, 1)
  expect tab.texts(css("blockquote")) == ["“At this performance, Hermit will be played by Bo.”"]
  expect figures(tab) == ["12:00", "1", "0", "0"]
}

test "damaged storage is owned up to" {
  tab = open_tab("/")
  tab.store(:local, "prompt-book", "not a play")
  tab.reload()
  expect tab.is_visible("The play that was saved here couldn't be read, so this is the sample.")
}
