// The prompt book: a play, along with what has been said about it.
import ./night { Night, is_about }
import ./play { Play }

pub type Book { pub readonly play: Play, pub readonly night: Night }
  // The answers name only actors, roles and scenes of this play.
  claim is_about(@night, @play)
  // An approval lasts only until everyone is back.
  claim if @night.out.is_empty() { @night.splits.is_empty() and @night.kept.is_empty() }

// Drops whatever was said about something that isn't in the play.
pub fn Book.new(take play: Play, take night: Night) -> Book {
  night.tidy(play)
  Book { play, night }
}

// A decision to settle was about things as they stood, so any other change reopens the interview.
pub fn Book.decide(edit self, make_change: pure fn(edit Night)) {
  var night = Night { ..@night, is_settled: false }
  make_change(edit night)
  self = Book(@play, night)
}

pub fn Book.change_play(edit self, make_change: pure fn(edit Play)) {
  var play = copy @play
  make_change(edit play)
  if play != @play { self = Book(play, Night { ..@night, is_settled: false }) }
}
