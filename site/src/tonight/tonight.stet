// Tonight's screen, from choosing who is out to the finished call sheet.
import ../desk
import ./roll_call { RollCall, WhoIsOut }

pub view Tonight() {
  <div class="tonight">
    if desk.night.out.is_empty() {
      <RollCall/>
    } else {
      <WhoIsOut/>
    }
  </div>
}
