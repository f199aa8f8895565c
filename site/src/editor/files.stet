// Takes the play to another device as a file, or swaps it for a different one.
import browser
import icons { Icon }
import json
import uploads
import widgets/dialog
import widgets/menus
import widgets/toasts
import ../desk
import ../rules/play { Play }
import ../rules/sample
import ./form { twin_of }

pub view FileButtons() {
  <button on.click={download()}><Icon name={icons.download}/>"Save a copy"</button>
  <uploads.FileButton
    accept=".json,application/json"
    multiple={false}
    on.files={for file in value { open(file) }}
  >
    <Icon name={icons.folder_open}/>"Open"
  </uploads.FileButton>
  <menus.Menu>
    view label() { <Icon name={icons.file_plus}/>"Start over" }
    <menus.MenuItem on.click={offer(Play("Untitled play"))}>"With a blank play"</menus.MenuItem>
    <menus.MenuItem on.click={offer(sample.play())}>"With the sample play"</menus.MenuItem>
  </menus.Menu>
}

fn download() {
  Files.download(File([json.encode(desk.play)], "{desk.play.title}.json"))
}

action open(file: File) {
  queue if running

  play = json.try_decode<Play>(await Files.read_text(file) else "") else {
    toasts.show("That file isn't a play that was saved from this page.", kind: :error)
    return
  }

  if twins_in(play) is some(twins) {
    toasts.show("That copy wasn't opened, since it has {twins}.", kind: :error)
  } else {
    offer(play)
  }
}

// Only editing the file can give two actors, or two roles, one name.
fn twins_in(play: Play) -> Text? {
  roles = play.roles.map((_, role) => role.name)
  for (kind, names) in [("actors", play.actors.values()), ("roles", roles)] {
    for at, name in names {
      if twin_of(name, names[..at]) is some(twin) { return "two {kind} called “{twin}”" }
    }
  }

  none
}

action offer(play: Play) {
  restart if running

  detail = "“{play.title}” will take its place, and your answers will be forgotten."
  if await dialog.confirm("Replace “{desk.play.title}”?", detail: detail, accept: "Replace it") {
    desk.replace_play(play)
  }
}
