// The screen where the play is written down.
import router
import ../desk
import ./company { Company }
import ./files { FileButtons }
import ./roles { Roles }
import ./scenes { Scenes }
import ./snags { Snags }

pub view Editor() {
  <div class="editor">
    <div class="top">
      <Title/>
      <FileButtons/>
    </div>
    <Snags play={desk.play}/>
    <div class="sides">
      <Scenes/>
      <div class="side"><Company/><Roles/></div>
    </div>
  </div>
}

view Title() {
  var typed: Text? = none

  task guard_typing {
    run while @typed is not none

    await router.ask_before_leaving("Leave without saving?")
  }

  <input
    class="title"
    aria-label="Title of the play"
    value={@typed else desk.play.title}
    on.input={@typed = value}
    on.blur={@typed = none}
    on.change={
      @typed = none
      rename(value)
    }
  />
}

fn rename(title: Str) {
  if not title.is_blank() { desk.change_play(play => play.rename(title.trim())) }
}
