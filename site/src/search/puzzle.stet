// One running order boiled down for the search: what has to be cast, who could take it, and what
// can't go to the same actor. Actors, roles and slots are known here by their positions.
import ../rules/casting { Appearance, Part }
import ../rules/night { Cover, Knowledge, Night }
import ../rules/play { ActorId, Play, RoleId }
import ../rules/readings
import ./clashes { need_two_actors }
import ./prices

// What the search makes of a question that hasn't been answered.
pub type Outlook = hopeful | confirmed_only

// `price` is for taking up the book in a role, and is paid once. `time` is how long the book is on
// stage in one slot.
pub data Reading { price: Int, time: Int }

// What goes to one actor as a piece: a whole role, or a stretch of one that may be split.
// `prices` has what it costs to bring each actor into the role, or none if they can't take this.
// `extras` has what this slot costs each of them on top of that, and `readings` says which of
// them would need the book for it.
pub data Slot {
  role: Size,
  appearances: List<Appearance>,
  usual_actor: Size?,
  prices: List<Int?>,
  extras: List<Int>,
  readings: List<Reading?>,
  rivals: List<Size> = [],
}

// `split_prices` has what each role costs for every actor after its first.
pub data Puzzle {
  actors: List<ActorId>,
  most_readings: Int,
  split_prices: List<Int> = [],
  slots: List<Slot> = [],
}

// The roles in `spares` are treated as if each actor had a costume for them. That's only for
// working out what's in the way of a show.
pub fn Puzzle.new(
  play: Play,
  night: Night,
  outlook: Outlook,
  tonight: [Appearance],
  spares: [RoleId] = [],
  most_readings: Int = 0,
) -> Puzzle {
  var puzzle = Puzzle { actors: least_busy_first(play, night), most_readings }
  for role, appearances in tonight.group_by(it => it.part.role) {
    puzzle.add_role(play, night, outlook, role, appearances, spares.has(role))
  }

  for at in 0..puzzle.slots.size {
    for other in 0..at {
      if not puzzle.slots[at].is_rival_of(puzzle.slots[other]) { continue }
      puzzle.slots[at].rivals.push(other)
      puzzle.slots[other].rivals.push(at)
    }
  }

  puzzle
}

// The search prefers earlier actors when all else is equal.
fn least_busy_first(play: Play, night: Night) -> List<ActorId> {
  here = play.actors.keys().filter(actor => not night.out.has(actor))
  here.sorted_by(actor => play.roles_of(actor).sum(role => play.stage_time(role)))
}

fn Puzzle.add_role(
  edit self,
  play: Play,
  night: Night,
  outlook: Outlook,
  role: RoleId,
  appearances: List<Appearance>,
  has_spare: Bool,
) {
  approval = night.splits.get(role)
  may_split = approval else (outlook is :hopeful)
  pieces = if may_split { stretches(appearances, has_spare) } else { [appearances] }

  usual = play.roles[role].usual_actor
  price = prices.cover(play, role)
  for piece in pieces {
    scenes = Set.of(piece.map(it => it.part.scene)).keys()
    to_read = @actors.map(actor => {
      if @most_readings == 0 { return none }
      reading(play, night, outlook, Cover { actor, role }, piece)
    })

    to_join = List.filled_by(@actors.size, at => {
      (actor, has_book) = (@actors[at], to_read[at] is not none)
      if actor == usual { return some(0) }
      knowledge: read Knowledge? = night.knows.get(Cover { actor, role })
      match knowledge {
        some(said) if scenes.all(scene => can_play(said.of_scene(scene), has_book, outlook)) =>
          price
        none if outlook is :hopeful => price + prices.question
        else => none
      }
    })

    extras = @actors.map(actor => {
      cover = Cover { actor, role }
      if actor == usual or not night.knows.has(cover) { return 0 }
      prices.new_scene * night.unasked(cover, scenes).size
    })

    usual_actor = @actors.find_where(actor => actor == usual)
    @slots.push(Slot {
      role: @split_prices.size,
      appearances: piece,
      usual_actor,
      prices: to_join,
      extras,
      readings: to_read,
    })
  }

  @split_prices.push(if approval is none { prices.split + prices.question } else { prices.split })
}

table can_play(is_known: Bool?, has_book: Bool, outlook: Outlook) -> Bool {
  some(true)  | _    | _        => true
  some(false) | true | _        => true
  none        | _    | :hopeful => true
  _           | _    | _        => false
}

// Returns none if the cover has no need of the book for these entrances, or can't have it.
fn reading(
  play: Play,
  night: Night,
  outlook: Outlook,
  cover: Cover,
  piece: [Appearance],
) -> Reading? {
  approval = night.reads.get(cover)
  if not (approval else (outlook is :hopeful)) { return none }
  unknown = piece.filter(it => readings.needs_book(play, night, cover, it.part.scene))
  if unknown.is_empty() or unknown.any(it => play.scene(it.part.scene)?.bans_books == true) {
    return none
  }

  Reading {
    price: if approval is none { prices.reading + prices.question } else { prices.reading },
    time: unknown.sum(it => it.off - it.on),
  }
}

// Divides a role's entrances between scenes, wherever its costume has time to change hands.
fn stretches(appearances: [Appearance], has_spare: Bool) -> List<List<Appearance>> {
  var found = List<List<Appearance>>()
  for _, scene in appearances.group_by(it => it.part.scene) {
    if not has_spare
        and edit found.last() is some(last)
        and last.any(it => scene[0].on - it.off < it.change) {
      last.extend(scene)
    } else {
      found.push(scene)
    }
  }

  found
}

pub fn Slot.read_time(self, actor: Size) -> Int { @readings[actor]?.time else 0 }

fn Slot.is_rival_of(self, other: Slot) -> Bool {
  @appearances.any(mine => other.appearances.any(theirs => need_two_actors(mine, theirs)))
}

// Turns an actor for each slot into an actor for each part.
pub fn Puzzle.cast(self, holders: [Size]) -> Map<Part, ActorId> {
  var cast = Map<Part, ActorId>()
  for at, slot in @slots {
    for appearance in slot.appearances { cast[appearance.part] = @actors[holders[at]] }
  }

  cast
}
