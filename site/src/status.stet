// How a game stands, in words.
import ../../share/ownership { Seat, max_players }
import ../../share/play { Play }
import ../../share/standings { Standings }
import ../../share/wording
import ../../src/games { GameView }
import ./position { Position }

// The board once the game has had `play`'s claims.
pub fn position_in(game: GameView, play: Play?) -> Position {
  claim result.board == game.board
  claim if play is some(so_far) {
    so_far.is_held_by(result.holders)
  } else {
    result.holders.is_empty()
  }

  Position(game.board, game.players.map(seated => seated.name), play?.holders() else Map())
}

pub fn is_my_turn(game: GameView) -> Bool {
  game.my_seat is some(seat) and game.play?.turn() == seat
}

pub fn is_invited(game: GameView) -> Bool {
  game.my_seat is some(seat) and game.invited.has(game.players[seat].player)
}

pub fn waits_for_me(game: GameView) -> Bool { is_my_turn(game) or is_invited(game) }

// None unless it's a table that's set to start by itself.
pub fn auto_start_note(game: GameView) -> Text? {
  if game.play is not none { return none }
  proviso = if game.invited.is_empty() { "" } else { ", once all have accepted" }
  "Starts by itself at {try game.auto_start} players{proviso}"
}

// `position` has to be the game's latest.
pub fn headline(game: GameView, position: Position) -> Text {
  if is_invited(game) { return "Invitation from {game.host_name}" }
  play = game.play else return "Seating players: {game.players.size} of {max_players}"
  if is_my_turn(game) { return "Your turn" }
  if play.turn() is some(seat) { return "{position.names[seat]}'s turn" }
  if play.format is :series { return series_result(game, play, position) }

  winners = play.leaders(position.territory)
  [winner] = winners else return "{position.list_names(winners)} share the win"
  name = name_or_you(game, winner)
  if play.contenders().size == 1 { return "{name} won by resignation" }
  "{name} won with a region of {position.territory.score(winner)}"
}

fn series_result(game: GameView, play: Play, position: Position) -> Text {
  standings = Standings(position.survey, play)
  winners = standings.leaders(play)
  (first, is_shared) = (winners[0], winners.size > 1)
  who = if is_shared {
    "{position.list_names(winners)} share the win"
  } else {
    "{name_or_you(game, first)} won the series"
  }

  if play.contenders().size == 1 { return "{who} by resignation" }
  by_total = "{who} with {if is_shared { "totals" } else { "a total" }} of {standings.total(first)}"
  outdone = standings.front_runners(play).filter(seat => not winners.has(seat))
  if outdone.is_empty() { return by_total }

  theirs = outdone.map(seat => "{position.names[seat]}'s {standings.points_owned(seat)}")
  "{by_total}, and {standings.points_owned(first)} points owned to {wording.list_names(theirs)}"
}

fn name_or_you(game: GameView, seat: Seat) -> Text {
  if seat == game.my_seat { "You" } else { game.players[seat].name }
}
