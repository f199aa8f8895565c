// The screen where the play is written down.
import ../desk
import ./company { Company }
import ./files { FileButtons }
import ./roles { Roles }
import ./scenes { Scenes }
import ./snags { Snags }

pub view Editor() {
  <div class="editor">
    <div class="top">
      <input
        class="title"
        aria-label="Title of the play"
        value={desk.play.title}
        on.change={rename(value)}
      />
      <FileButtons/>
    </div>
    <Snags play={desk.play}/>
    <div class="sides">
      <Scenes/>
      <div class="side"><Company/><Roles/></div>
    </div>
  </div>
}

fn rename(title: Str) {
  if not title.is_blank() { desk.change_play(play => play.rename(title.trim())) }
}
