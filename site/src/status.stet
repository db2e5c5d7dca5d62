// How a game stands, in words.
import ../../share/ownership { Seat, max_players }
import ../../share/play { Play }
import ../../share/standings { Standings }
import ../../share/wording
import ../../src/games { GameView }
import ./progress { Progress }

pub fn is_my_turn(game: GameView) -> Bool {
  game.my_seat is some(seat) and game.play?.turn() == seat
}

pub fn is_invited(game: GameView) -> Bool {
  game.my_seat is some(seat) and game.invited.has(game.players[seat].player)
}

pub fn waits_for_me(game: GameView) -> Bool { is_my_turn(game) or is_invited(game) }

// None unless it's a table that's set to start by itself.
pub fn auto_start_note(game: GameView) -> Text? {
  if game.play is not none { return none }
  proviso = if game.invited.is_empty() { "" } else { ", once all have accepted" }
  "Starts by itself at {try game.auto_start} players{proviso}"
}

pub fn headline(game: GameView, progress: Progress) -> Text {
  if is_invited(game) { return "Invitation from {game.host_name}" }
  play = game.play else return "Seating players: {game.players.size} of {max_players}"
  if is_my_turn(game) { return "Your turn" }
  if play.turn() is some(seat) { return "{game.players[seat].name}'s turn" }

  who = who_won(game, progress)
  if play.contenders().size == 1 { return "{who} by resignation" }
  (best, is_shared) = (progress.tally(progress.winners[0]), progress.winners.size > 1)
  if progress.standings is some(standings) {
    total = if is_shared { "totals" } else { "a total" }
    return "{who} with {total} of {best}{tie_break(game, play, standings, progress.winners)}"
  }

  if is_shared { who } else { "{who} with a region of {best}" }
}

fn who_won(game: GameView, progress: Progress) -> Text {
  [winner] =
    progress.winners else return "{progress.position.list_names(progress.winners)} share the win"
  name = if winner == game.my_seat { "You" } else { game.players[winner].name }
  if progress.standings is none { "{name} won" } else { "{name} won the series" }
}

// The counts of points owned, if they put someone with the best total out of the win.
fn tie_break(game: GameView, play: Play, standings: Standings, winners: [Seat]) -> Text {
  outdone = standings.front_runners(play).filter(seat => not winners.has(seat))
  if outdone.is_empty() { return "" }

  theirs = outdone.map(seat => "{game.players[seat].name}'s {standings.points_owned(seat)}")
  ", and {standings.points_owned(winners[0])} points owned to {wording.list_names(theirs)}"
}
