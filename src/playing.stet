// What players do once a game has started.
import calls { CallError, Seen }
import server/backend { Tx, User }
import ../share/gaussian { Gaussian }
import ../share/ownership { Seat }
import ../share/play { Refusal, patience }
import ./access
import ./state { State }

// `seen_claims` is how many claims the player was looking at, and `seen_round` which round, from 0.
// So a request that's held up can't be taken for a later move. A tab that has been open since
// before there were series sends no round.
export mutation make_claim(
  user: User,
  edit db: State,
  edit tx: Tx,
  id: Text,
  point: Gaussian,
  seen_claims: Seen<Int>,
  // allow(unchecked-edit): this is only the default, for a tab that knows of no other round.
  seen_round: Seen<Int> = Seen.of(0),
) {
  var game = access.game(db, user, id)
  seat = access.own_seat(user, game)
  var current = game.play_in_progress()
  if not game.board.has(point) { fail calls.invalid("That point isn't on the board.") }

  seen_round.check_unchanged(
    current.round(),
    "That round is over. If you can't see the new one, reload the page.",
  )
  claim_count = current.claims.size
  current.make_claim(seat, point) catch refusal { fail explained(refusal, point) }
  seen_claims.check_unchanged(claim_count, "The board has changed. Look at it, and choose again.")
  game.advance(current, tx.now)
  db.save(id, game)
}

fn explained(refusal: Refusal, point: Gaussian) -> CallError {
  match refusal {
    :over => calls.invalid("That game is over.")
    :out_of_turn => calls.invalid("It isn't your turn.")
    :not_on_offer => calls.invalid("{point.text()} isn't one of this game's primes.")
    :taken => calls.invalid("{point.text()} has already been claimed.")
  }
}

export mutation resign(user: User, edit db: State, edit tx: Tx, id: Text) {
  var game = access.game(db, user, id)
  seat = access.own_seat(user, game)
  var current = game.play_in_progress()
  current.resigned.push(seat)
  game.advance(current, tx.now)
  db.save(id, game)
}

// Resigns the player in `seat`, if they've kept the others waiting for too long.
export mutation drop_idle(user: User, edit db: State, edit tx: Tx, id: Text, seat: Seat) {
  var game = access.game(db, user, id)
  access.check_may_drop_idle(user, game)
  var current = game.play_in_progress()
  if current.turn() != seat or tx.now < game.turn_began + patience {
    fail calls.invalid("They haven't kept you waiting for three days.")
  }

  current.resigned.push(seat)
  game.advance(current, tx.now)
  db.save(id, game)
}
