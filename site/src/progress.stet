// A game as it is now, whichever of its boards is being looked at. Every total and every winner
// that the page shows comes from here, so they can't disagree.
import ../../share/ownership { Seat }
import ../../share/standings { Standings }
import ../../src/games { GameView }
import ./position { Position }
import ./snapshot { Snapshot, position_in }

// Only a series that has started has `standings`, and `winners` is empty until the game is over.
pub type Progress {
  pub readonly position: Position,
  pub readonly standings: Standings? = none,
  pub readonly winners: List<Seat> = [],
}

pub fn Progress.new(game: GameView) -> Progress {
  play = game.play else return Progress { position: position_in(game, none) }
  position = Snapshot.now(game, play).position
  standings = if play.format is :series { Standings(position.survey, play) } else { none }
  if not play.is_over() { return Progress { position, standings } }

  winners = standings?.leaders(play) else play.leaders(position.territory)
  Progress { position, standings, winners }
}

// What the game is won by: a player's total in a series, and otherwise their score.
pub fn Progress.tally(self, seat: Seat) -> Int {
  @standings?.total(seat) else @position.territory.score(seat)
}
