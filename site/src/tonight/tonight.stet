// Tonight's screen, from choosing who is out to the finished call sheet.
import ../chart/chart { Chart }
import ../desk
import ../rules/casting { Casting }
import ../sheet/sheet { CallSheet }
import ./pencil { Pencil }
import ./question { QuestionCard }
import ./roll_call { RollCall, WhoIsOut }

pub view Tonight() {
  <div class="tonight">
    if desk.night.out.is_empty() {
      <RollCall/>
      <Chart title="An ordinary night" play={desk.play} casting={Casting.usual(desk.play)}/>
    } else {
      <WhoIsOut/>
      if desk.progress.step is :ready(plan) { <CallSheet plan={plan}/> }
      if desk.progress.step is :asking(asking) {
        <div class="interview"><QuestionCard asking={asking}/><Pencil asking={asking}/></div>
        <Chart
          title="If every answer is yes"
          play={asking.draft.play}
          casting={asking.draft.casting}
          question={asking.question}
        />
      }
    }
  </div>
}
