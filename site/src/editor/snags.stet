// What's wrong with the play on an ordinary night. The interview works round these, but they're
// more often slips in typing it up.
import ../rules/casting { Casting }
import ../rules/changes
import ../rules/changes { Change }
import ../rules/clock { in_words }
import ../rules/play { Play }
import ../words

pub fn find(play: Play) -> List<Text> {
  uncast = play.roles.keys()
    .filter(role => play.roles[role].usual_actor is none and not play.scenes_with(role).is_empty())
  var found = changes.all(play, Casting.usual(play))
    .filter(it => it.spare() < 0)
    .map(it => describe(play, it))
  if not uncast.is_empty() { found.push("Nobody is cast as {words.roles(play, uncast)}.") }
  found
}

fn describe(play: Play, change: Change) -> Text {
  actor = play.actors[change.actor]
  (from, to) = (play.roles[change.from.part.role].name, play.roles[change.to.part.role].name)
  scene = words.scenes(play, [change.to.part.scene])
  if change.available() < 0 { return "{actor} is on as both {from} and {to} in {scene}." }
  "{actor} has {in_words(change.available())} to change from {from} into {to} for {scene}, and needs {in_words(change.to.change)}."
}

pub view Snags(play: Play) {
  live found = find(play)

  if not @found.is_empty() {
    <div class="alert warning snags" role="status">
      <div>
        <b>"Even with everyone well, this play can't go on as it's written."</b>
        <ul>
          for at, snag in @found key at { <li>{snag}</li> }
        </ul>
      </div>
    </div>
  }
}
