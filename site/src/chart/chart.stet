// The evening at a glance: a row for each actor, with their entrances and changes along it.
import icons { Icon }
import ../desk
import ../rules/casting { Appearance, Casting, running_time }
import ../rules/changes
import ../rules/changes { Change, Cue }
import ../rules/clock { stopwatch }
import ../rules/night { Cover, Question }
import ../rules/play { ActorId, Play }
import ../rules/readings
import ../words
import ./ruler { Column, Ruler }
import ./stops

table Kind  | label: Str {
  own       | "Own role"
  cover     | "Covering"
  pencilled | "Pencilled in"
  asked     | "This question"
  missing   | "Out tonight"
}

// `question` is the one that's being asked, whose entrances stand out.
pub view Chart(title: Str, play: Play, casting: Casting, question: Question? = none) {
  live ruler = Ruler(play, casting.cuts)

  <section class="panel chart">
    <header>
      <h3>"{title} " <small>{stopwatch(running_time(play.scenes, casting.cuts))}</small></h3>
      <Legend
        has_covers={not desk.night.out.is_empty()}
        has_readers={not readings.all(play, desk.night, casting).is_empty()}
        is_asking={question is not none}
      />
    </header>
    <div
      class="scroller"
      tabindex="0"
      role="group"
      aria-label="Who is on stage when"
      on.keydown={stops.press(event)}
    >
      <div class="lanes" style.--minutes={@ruler.width / 60}>
        <div class="lane scenes">
          <span class="name"></span>
          <div class="track">
            for column in @ruler.columns key column.scene.id {
              <SceneHead play={play} ruler={@ruler} column={column}/>
            }
          </div>
        </div>
        for actor in affected_first(play, casting) key actor {
          name = play.actors[actor]
          <div class="lane" class.out={desk.night.out.has(actor)} data-actor={name}>
            <span class="name">{name}</span>
            <div class="track">
              for at, cue in shown_for(play, casting, actor) key at {
                if cue.change is some(change) and change.to.change > 0 {
                  <Changing
                    id="actor{Int(actor)}-change{at}"
                    play={play}
                    ruler={@ruler}
                    change={change}
                  />
                }
                <Bar
                  id="actor{Int(actor)}-entrance{at}"
                  play={play}
                  ruler={@ruler}
                  appearance={cue.entrance}
                  kind={kind_of(play, actor, cue.entrance, question)}
                  has_book={has_book(play, actor, cue.entrance)}
                />
              }
            </div>
          </div>
        }
      </div>
    </div>
    <small class="hint muted screen-only">
      "The arrow keys show each entrance's and change's times."
    </small>
  </section>
}

// Those who are out come first, and then those who cover for somebody.
fn affected_first(play: Play, casting: Casting) -> List<ActorId> {
  covering = casting.covers(play).map(share => share.actor)
  play.actors.keys().sorted_by(actor => (not desk.night.out.has(actor), not covering.has(actor)))
}

// A missing actor's row shows what they would have played.
fn shown_for(play: Play, casting: Casting, actor: ActorId) -> List<Cue> {
  if not desk.night.out.has(actor) { return changes.cues(play, casting, actor) }
  changes.track(play, Casting { ..Casting.usual(play), cuts: casting.cuts }, actor)
    .map(entrance => Cue { change: none, entrance })
}

fn kind_of(play: Play, actor: ActorId, appearance: Appearance, question: Question?) -> Kind {
  cover = Cover { actor, role: appearance.part.role }
  if desk.night.out.has(actor) { return :missing }
  if question == Question.knows(cover) or question == Question.may_split(cover.role) {
    return :asked
  }

  scene = appearance.part.scene
  if question is some(:knows_scenes(which, asked)) and which == cover and asked.has(scene) {
    return :asked
  }

  if has_book(play, actor, appearance) {
    if question == Question.may_read(cover) { return :asked }
    return if desk.night.reads.get(cover) == true { :cover } else { :pencilled }
  }

  if play.roles[cover.role].usual_actor == actor { return :own }
  if desk.night.knows_scene(cover, scene) == true { :cover } else { :pencilled }
}

fn has_book(play: Play, actor: ActorId, appearance: Appearance) -> Bool {
  part = appearance.part
  readings.needs_book(play, desk.night, Cover { actor, role: part.role }, part.scene)
}

view SceneHead(play: Play, ruler: Ruler, column: Column) {
  live span = ruler.span_of(column)
  live heading = words.heading(play, column.scene.id)
  live when = if column.is_cut {
    "cut"
  } else {
    "{stopwatch(column.top)} to {stopwatch(column.top + column.length)}"
  }

  <div
    class="scene"
    class.cut={column.is_cut}
    class.interval={column.scene.is_interval()}
    style.left="{@span.left}%"
    style.width="{@span.width}%"
  >
    <span tabindex="-1" id="scenes-{Int(column.scene.id)}" data-tip="{@heading}, {@when}">
      if column.is_cut {
        if words.number_of(play, column.scene.id) is some(number) { "{number}" }
        <Icon name={icons.scissors} aria-label="cut"/>
      } else {
        {@heading}
      }
    </span>
  </div>
}

view Bar(
  id: HtmlName,
  play: Play,
  ruler: Ruler,
  appearance: Appearance,
  kind: Kind,
  has_book: Bool,
) {
  live span = ruler.span(appearance.on, appearance.off)
  live role = play.roles[appearance.part.role].name
  live times = "{stopwatch(appearance.on)} to {stopwatch(appearance.off)}"

  <div
    class="bar is-{kind.name}"
    class.reading={has_book}
    style.left="{@span.left}%"
    style.width="{@span.width}%"
    tabindex="-1"
    id={id}
    data-tip="{@role} in {words.scenes(play, [appearance.part.scene])}, {@times}{if has_book { ", with the book" } else { "" }}"
  >
    if has_book { <Icon name={icons.book_open} aria-label="With the book"/> }
    <span>{@role}</span>
  </div>
}

// A change is drawn at the last moment that it could be made.
view Changing(id: HtmlName, play: Play, ruler: Ruler, change: Change) {
  live span = ruler.span(change.to.on - change.to.change, change.to.on)
  live times = words.needs_and_has(change.to.change, max(change.available(), 0))

  <div
    class="change"
    class.tight={change.is_tight()}
    style.left="{@span.left}%"
    style.width="{@span.width}%"
    tabindex="-1"
    id={id}
    data-tip="Into {play.roles[change.to.part.role].name}: {@times}"
  ></div>
}

view Legend(has_covers: Bool, has_readers: Bool, is_asking: Bool) {
  live kinds: List<Kind> = if is_asking {
    Kind.all.list()
  } else if has_covers {
    [:own, :cover, :missing]
  } else {
    [:own]
  }

  <ul class="legend">
    for kind in @kinds { <li><i class="is-{kind.name}"></i>{kind.label}</li> }
    if has_readers {
      <li class="readers"><Icon name={icons.book_open}/>"With the book"</li>
    }
    <li><i class="changing"></i>"Changing"</li>
    <li><i class="changing tight"></i>"Tight change"</li>
  </ul>
}
