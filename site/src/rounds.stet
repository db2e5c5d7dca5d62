// What the screens say about the rounds of a series.
import ../../share/play { Play }

// The round whose board is shown, unless someone looks back. It's the one that's being played, but
// a series can end in one that nobody has claimed in.
pub fn current(play: Play) -> Int {
  if not play.is_over() or not play.claims.is_empty() { return play.round() }
  previous(play) else play.round()
}

// The last round before this one that was played.
pub fn previous(play: Play) -> Int? {
  play.earlier.find_last_where(claims => not claims.is_empty())
}

pub fn all(play: Play) -> List<Int> { List.filled_by(play.round_count(), round => round) }

// Whether it has no claim, and never will.
pub fn is_unplayed(play: Play, round: Int) -> Bool {
  play.claims_in(round).is_empty() and (play.is_over() or not play.is_in(round))
}

pub fn title(play: Play, round: Int) -> Text { "Round {round + 1} of {play.round_count()}" }
