// Tonight's screen, from choosing who is out to the finished call sheet.
import ../chart/chart { Chart }
import ../desk
import ../rules/casting { Casting }
import ./roll_call { RollCall, WhoIsOut }

pub view Tonight() {
  <div class="tonight">
    if desk.night.out.is_empty() {
      <RollCall/>
      <Chart title="An ordinary night" play={desk.play} casting={Casting.usual(desk.play)}/>
    } else {
      <WhoIsOut/>
    }
  </div>
}
