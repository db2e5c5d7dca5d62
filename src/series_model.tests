// Compares the server with a plain model of a series. The model shares only the scoring of one
// board.
import server/scenarios { wait }
import ../share/ownership { Seat }
import ../share/play { Claim, PlayerCount }
import ../share/standings { Standings }
import ../share/territory { Survey, Territory }
import ./account { joined }
import ./helpers { claim_point, play_at, shown, small_board, started_series }
import ./main
import ./playing

with scenarios

// `turn` is none once the series has ended.
data Model { rounds: List<List<Claim>>, still_in: List<Seat>, round: Int = 0, turn: Seat? = 0 }

fn Model.pass_turn(edit self, seat: Seat) {
  @turn = @still_in.first_where(other => other > seat) else @still_in[0]
}

fn Model.end_round(edit self) {
  @turn = @still_in.first_where(seat => seat > @round)
  if @turn is some(opener) { @round = opener }
}

fn Model.make_claim(edit self, made: Claim) {
  @rounds[@round].push(made)
  if @rounds[@round].size == 8 { @end_round() } else { @pass_turn(made.seat) }
}

fn Model.resign(edit self, seat: Seat) {
  @still_in.retain(other => other != seat)
  if @still_in.size == 1 { @turn = none }
  if @turn != seat { return }
  if @rounds[@round].is_empty() { @end_round() } else { @pass_turn(seat) }
}

// A player's total, and then their points owned.
fn Model.result(self, seat: Seat) -> (Int, Int) {
  var total = 0, owned = 0
  for claims in @rounds {
    board = Territory(Survey(small_board), Map.of(claims, made => (made.prime, made.seat)))
    total += board.score(seat)
    owned += board.area(seat)
  }

  (total, owned)
}

fn Model.winners(self) -> List<Seat> {
  best = @still_in.map(seat => @result(seat)).max()
  @still_in.filter(seat => @result(seat) == best)
}

// `resign` is skipped if that seat isn't in.
type Step = claim_one(u8) | finish_round(u8) | resign(Seat) | drop_idle

test "the server agrees with a plain model of a series" (count: PlayerCount, steps: List<Step>) {
  set_time_limit(2m)
  main.play(() => {
    players = ["ann", "bo", "cy", "di"][..count].map(name => joined(name))
    id = started_series(players)
    var model = Model {
      rounds: List.filled(count, List<Claim>()),
      still_in: List.filled_by(count, seat => Seat(seat)),
    }

    var at = 0
    while model.turn is some(mover) {
      (step, before) = (steps.get(at) else :finish_round(0), copy model)
      began = shown(players[0], id).turn_began
      wait(1s)
      match step {
        :claim_one(pick) | :finish_round(pick) => {
          taken = model.rounds[model.round].map(made => made.prime)
          free = small_board.primes().filter(prime => not taken.has(prime))
          prime = free[Int(pick) % free.size]
          claim_point(players[mover], id, prime.re, prime.im)
          model.make_claim(Claim { seat: mover, prime })
        }
        :resign(seat) => if model.still_in.has(seat) {
          players[seat].send(Server.playing.resign(id))
          model.resign(seat)
        }
        :drop_idle => {
          wait(72h)
          players[0].send(Server.playing.drop_idle(id, mover))
          model.resign(mover)
        }
      }

      after = play_at(players[0], id)
      expect (after.round(), after.turn()) == (model.round, model.turn)
      expect after.is_over() == (model.turn is none)
      expect List.filled_by(count, round => after.claims_in(round)) == model.rounds
      is_same_turn = model.turn == before.turn and model.rounds == before.rounds
      expect (shown(players[0], id).turn_began == began) == is_same_turn
      if step is not :finish_round(_) or model.round != before.round { at += 1 }
    }

    ended = play_at(players[0], id)
    standings = Standings(Survey(small_board), ended)
    for seat in 0..count { expect standings.total(seat) == model.result(seat).0 }
    expect standings.leaders(ended) == model.winners()
  })
}
