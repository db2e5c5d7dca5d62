// How a game stands, in words.
import ../../share/ownership { max_players }
import ../../share/play { Play }
import ../../src/games { GameView }
import ./position { Position }

// The board once the game has had `play`'s claims.
pub fn position_in(game: GameView, play: Play?) -> Position {
  claim result.board == game.board
  claim if play is some(so_far) {
    so_far.is_held_by(result.holders)
  } else {
    result.holders.is_empty()
  }

  Position(game.board, game.players.map(seated => seated.name), play?.holders() else Map())
}

pub fn is_my_turn(game: GameView) -> Bool {
  game.my_seat is some(seat) and game.play?.turn() == seat
}

pub fn is_invited(game: GameView) -> Bool {
  game.my_seat is some(seat) and game.invited.has(game.players[seat].player)
}

pub fn waits_for_me(game: GameView) -> Bool { is_my_turn(game) or is_invited(game) }

// `position` has to be the game's latest.
pub fn headline(game: GameView, position: Position) -> Text {
  if is_invited(game) { return "Invitation from {game.host_name}" }
  play = game.play else return "Seating players: {game.players.size} of {max_players}"
  if is_my_turn(game) { return "Your turn" }
  if play.turn() is some(seat) { return "{position.names[seat]}'s turn" }

  winners = play.leaders(position.territory)
  [winner] = winners else return "{position.list_names(winners)} share the win"
  name = if winner == game.my_seat { "You" } else { copy position.names[winner] }
  if play.contenders().size == 1 { return "{name} won by resignation" }
  "{name} won with a region of {position.territory.score(winner)}"
}
