// What the search tries, in what order, and how much effort each attempt gets.
import ../rules/casting { Casting }
import ../rules/night { Night }
import ../rules/play { Play }
import ../rules/readings
import ./cuts
import ./makeshift
import ./puzzle { Outlook }
import ./recast { Effort }
import ./restore

// The search's limit.
pub const usual_steps = 80_000

// A makeshift gets one step for this many of the search's.
pub const makeshift_share = 16

// They're made in this order, each if it `is_due`, until one finds a casting.
type Attempt = thorough | hasty | take_the_offer | makeshift | books | hasty_books

// The search runs twice. It looks for the offer to settle, `:confirmed_only`, and then for the
// draft, `:hopeful`, which has the offer to beat.
table is_due(attempt: Attempt, is_past_limit: Bool, outlook: Outlook, offer: Offer) -> Bool {
  // The cheapest casting with no reading. If this ends within the limit with none, there is none.
  :thorough       | _    | _        | _                                    => true
  // Any casting with no reading, since a poor one is better than the book. This takes a second
  // helping of effort, so only the draft has it, and not if a `:sound` offer is there to take. It
  // often finds covers for the scenes that a `:stopgap` cuts.
  :hasty          | true | :hopeful | :missing or :has_readers or :stopgap => true
  // An offer with no reading will do as the draft.
  :take_the_offer | true | :hopeful | :stopgap or :sound                   => true
  // Recasts only the scenes that have to stay, and cuts others to suit. Even that beats the book.
  :makeshift      | true | _        | _                                    => true
  // The fewest readings, and no more than the offer has. The book is always the last resort.
  :books          | _    | _        | _                                    => true
  // Any readings at all. This takes what's left of the second helping, if it's that or no show.
  :hasty_books    | true | :hopeful | :missing                             => true
  _               | _    | _        | _                                    => false
}

// How good the offer is. Nobody reads in the last two. A `sound` one is from the thorough attempt,
// and a `stopgap` from a later one.
type Offer = missing | has_readers | stopgap | sound

// What a search came to, and `by` which attempt.
pub data Found { casting: Casting? = none, by: Attempt? = none, was_cut_short: Bool = false }

// The best casting that could go on without asking anything more.
pub fn best_offer(play: Play, night: Night, steps: Int) -> Found {
  first_found(play, night, :confirmed_only, Found {}, steps)
}

// The best casting if every question that's left gets a yes.
pub fn best_draft(play: Play, night: Night, offer: Found, steps: Int) -> Found {
  first_found(play, night, :hopeful, offer, steps)
}

fn first_found(play: Play, night: Night, outlook: Outlook, offer: Found, steps: Int) -> Found {
  most_readings = offer.casting.map(it => readings.all(play, night, it).size) else cuts.any_number
  var effort = Effort { steps_left: steps }, haste = Effort { steps_left: steps, is_hasty: true }
  for attempt in Attempt.all {
    if not is_due(attempt, effort.has_run_out, outlook, grade(offer.by, most_readings)) { continue }
    found: Casting? = match attempt {
      :thorough => cuts.best_casting(play, night, outlook, edit effort)
      :hasty => cuts.best_casting(play, night, outlook, edit haste)
      :take_the_offer => offer.casting
      :makeshift => makeshift.casting(play, night, outlook, steps / makeshift_share)
      :books => with_books(play, night, outlook, most_readings, steps, edit effort)
      :hasty_books => with_books(play, night, outlook, most_readings, steps, edit haste)
    }

    var casting = found else continue

    // Past the limit, any of them may have cut a scene for nothing.
    if effort.has_run_out {
      casting = restore.needless_cuts(play, night, outlook, casting)
    }

    return Found { casting, by: attempt, was_cut_short: effort.has_run_out }
  }

  Found { was_cut_short: effort.has_run_out }
}

table grade(found_by: Attempt?, reading_count: Int) -> Offer {
  none            | _ => :missing
  some(:thorough) | _ => :sound
  _               | 0 => :stopgap
  _               | _ => :has_readers
}

// The book gets the effort that's left, but always enough to find an easy way through.
fn with_books(
  play: Play,
  night: Night,
  outlook: Outlook,
  most_readings: Int,
  steps: Int,
  edit effort: Effort,
) -> Casting? {
  effort.steps_left = max(effort.steps_left, steps / 4)
  cuts.best_with_books(play, night, outlook, most_readings, edit effort)
}
