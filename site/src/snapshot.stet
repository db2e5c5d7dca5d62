// The board that's being looked at, which may be an earlier one. progress.stet has the game as it
// is now.
import ../../share/ownership { Seat }
import ../../share/play { Claim, Play }
import ../../src/games { GameView }
import ./position { Position }
import ./rounds

// The board after the first `count` claims of a round.
pub data Replay { round: Int, count: Int }

// `claims` are those of `round` that had been made by then, and `turn` is who was to move next.
pub data Snapshot {
  round: Int,
  claims: List<Claim>,
  position: Position,
  turn: Seat?,
  resigned: List<Seat>,
  is_now: Bool,
}

pub fn Snapshot.now(game: GameView, play: Play) -> Snapshot {
  round = rounds.current(play)
  Snapshot {
    round,
    claims: play.claims_in(round),
    position: position_in(game, play.round_alone(round)),
    turn: play.turn(),
    resigned: play.resigned,
    is_now: true,
  }
}

// Resignations aren't dated, so an earlier board has none, and its turn is read from the next
// claim.
pub fn Snapshot.earlier(game: GameView, play: Play, replay: Replay) -> Snapshot {
  whole_round = play.round_alone(replay.round)
  claims = whole_round.claims[..replay.count]
  Snapshot {
    round: replay.round,
    claims,
    position: position_in(game, Play { ..whole_round, claims }),
    turn: whole_round.claims.get(replay.count)?.seat,
    resigned: [],
    is_now: false,
  }
}

// The board once the game has had `play`'s claims.
pub fn position_in(game: GameView, play: Play?) -> Position {
  claim result.board == game.board
  claim if play is some(so_far) {
    so_far.is_held_by(result.holders)
  } else {
    result.holders.is_empty()
  }

  Position(game.board, game.players.map(seated => seated.name), play?.holders() else Map())
}
