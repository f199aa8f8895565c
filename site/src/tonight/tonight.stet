// Tonight's screen, from choosing who is out to the finished call sheet.
import ../chart/chart { Chart }
import ../desk
import ../editor/snags { Snags }
import ../rules/casting { Casting }
import ../rules/cutting
import ../sheet/sheet { CallSheet }
import ./answers { Answers }
import ./dead_end { DeadEnd }
import ./pencil { Pencil }
import ./question { QuestionCard }
import ./roll_call { RollCall, WhoIsOut }

pub view Tonight() {
  <div class="tonight">
    if desk.night.out.is_empty() {
      <RollCall/>
      <Snags play={desk.play}/>
      <Chart title="An ordinary night" play={desk.play} casting={Casting.usual(desk.play)}/>
    } else {
      <WhoIsOut/>
      <Step/>
    }
    <Answers shown_above={dead_end.obstacles}/>
  </div>
}

view Step() {
  if desk.progress.was_cut_short {
    <p class="alert warning" role="status">
      "There are too many possibilities to try them all, so there may be a better way than this."
    </p>
  }
  match desk.progress.step {
    :asking(asking) => {
      <div class="interview"><QuestionCard asking={asking}/><Pencil asking={asking}/></div>
      <Chart
        title="If every answer is yes"
        play={asking.draft.play}
        casting={asking.draft.casting}
        question={asking.question}
      />
    }
    :ready(plan) => <CallSheet plan={plan}/>
    :stuck(impasse) => {
      <div class="interview"><DeadEnd impasse={impasse}/></div>
      if impasse is not :all_cut(_) {
        casting = Casting {
          ..Casting.usual(desk.play),
          cuts: cutting.lost_to_unbarred_cuts(desk.play, desk.night),
        }
        <Chart title="The gaps to fill" play={desk.play} casting={casting}/>
      }
    }
  }
}
