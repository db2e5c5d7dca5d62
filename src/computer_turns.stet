// Makes the computer players' moves. Each one's time is saved with its game, so none is lost in a
// restart.
import server/jobs
import server/private_rows
import server/saved_state { Tx }
import ./state { database, State }
import ./strategy

// Runs until the server stops.
pub fn play_when_due() {
  jobs.when_due(database, db => db.games.times(it => it.computer_moves), take_turn)
}

// This looks inside anyone's game, so it mustn't give any of that to its caller.
pub fn take_turn(edit db: State, edit tx: Tx, id: Str) {
  stored = db.games.get(id) else panic("a game that's due is there")
  var game = copy (stored.read(private_rows.read_as(stored.owner)) else panic("that is its owner"))
  computer = game.computer_to_move() else return
  var play = game.play else panic("it's someone's turn")
  seat = play.turn() else panic("it's someone's turn")
  prime = strategy.choose(computer, game.board, play, seed: tx.now.ms()) else panic("one is free")
  play.make_claim(seat, prime) catch _ { panic("a computer only chooses a free prime") }
  game.advance(play, tx.now)
  db.save(id, game)
}
