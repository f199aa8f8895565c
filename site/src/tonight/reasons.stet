// Explains why a question is being asked, from the draft that it belongs to.
import ../rules/casting { Casting, appearances }
import ../rules/changes
import ../rules/clock { in_words }
import ../rules/night { Cover, Question }
import ../rules/plan { Plan }
import ../rules/play { ActorId, Play, RoleId }
import ../rules/readings
import ../words

pub fn behind(question: Question, draft: Plan) -> List<Text> {
  match question {
    :knows(cover) | :knows_scenes(cover, _) => [
      "{vacancy(draft, cover.role)} {workload(draft.play, draft.casting, cover)}",
      availability(draft.play, draft.casting, cover.actor),
    ] + closest_change(draft.play, draft.casting, cover)
    :may_split(role) => [
      vacancy(draft, role),
      division(draft.play, draft.casting, role),
      "These names may change. A yes approves the split, whoever ends up sharing the role.",
    ]
    :may_read(cover) => [
      "{vacancy(draft, cover.role)} {reading_load(draft, cover)}",
      availability(draft.play, draft.casting, cover.actor),
    ]
      + closest_change(draft.play, draft.casting, cover)
      + ["These scenes may change. A yes is for tonight, in whichever scenes they end up reading."]
  }
}

fn vacancy(draft: Plan, role: RoleId) -> Text {
  usual = draft.play.roles[role].usual_actor else return "Nobody is cast in it."
  name = draft.play.actors[usual]
  if draft.night.out.has(usual) { return "{name} is out." }
  taken_on = draft.casting.covers(draft.play).filter(it => it.actor == usual).map(it => it.role)
  if taken_on.is_empty() { return "{name} can't make all its entrances in time." }
  "{name} is needed for {words.roles(draft.play, taken_on)}."
}

fn workload(play: Play, casting: Casting, cover: Cover) -> Text {
  entrances = changes.track(play, casting, cover.actor).filter(it => it.part.role == cover.role)
  scenes = words.scenes(play, entrances.map(it => it.part.scene))
  "That leaves {scenes} to cover, with {in_words(entrances.sum(it => it.off - it.on))} on stage."
}

fn reading_load(draft: Plan, cover: Cover) -> Text {
  play = draft.play
  entrances = changes.track(play, draft.casting, cover.actor).filter(
    it => it.part.role == cover.role
      and readings.needs_book(play, draft.night, cover, it.part.scene)
  )
  scenes = words.titled_scenes(play, entrances.map(it => it.part.scene))
  "That leaves {scenes}, to read, with {in_words(entrances.sum(it => it.off - it.on))} on stage."
}

fn availability(play: Play, casting: Casting, actor: ActorId) -> Text {
  name = play.actors[actor]
  handed_on = casting.covers(play).filter(it => play.roles[it.role].usual_actor == actor)
  if handed_on.is_empty() { return "{name} is offstage at all the right moments." }
  handovers = handed_on.map(it => "{words.share(play, casting, it)} to {play.actors[it.actor]}")
  "{name} is free for it by handing {words.listed(handovers)}."
}

fn closest_change(play: Play, casting: Casting, cover: Cover) -> List<Text> {
  involved = changes.all(play, casting).filter(it => {
    it.actor == cover.actor and (it.from.part.role == cover.role or it.to.part.role == cover.role)
  })

  change = involved.min_by(it => it.spare()) else return []
  (from, to) = (play.roles[change.from.part.role].name, play.roles[change.to.part.role].name)
  times = "needs {in_words(change.to.change)} and has {in_words(change.available())}"
  ["The closest change is {from} into {to}, which {times}."]
}

fn division(play: Play, casting: Casting, role: RoleId) -> Text {
  shares = casting.shares(play, role)
    .map(it => "{play.actors[it.actor]} in {words.scenes(play, it.scenes)}")
  "The audience would see {shares.join(", and ")}."
}
