// The course of a game: which round it's in, whose turn it is, and what's been claimed.
import ./board { Board }
import ./gaussian { Gaussian, are_rotations }
import ./ownership { Holders, Seat, max_players }
import ./territory { Territory }

pub const min_players = 2

// How long a player may take over a turn, before the others can go on without them.
pub const patience = 72h

pub type PlayerCount = Int where min_players <= it <= max_players

// `prime` is upright, and stands for all four of its rotations.
pub data Claim { seat: Seat, prime: Gaussian }

// A series has a round for each seat, and a single game has just one.
pub table Format | label: Str {
  series         | "Series"
  single         | "Single game"
}

// `primes` has all that the board offers, whether or not they've been claimed. `claims` are this
// round's, and `earlier` has those of each round before it. A round that wasn't played has none.
pub data Play {
  primes: List<Gaussian>,
  player_count: PlayerCount,
  claims: List<Claim> = [],
  resigned: List<Seat> = [],
  format: Format = :single,
  earlier: List<List<Claim>> = [],
} where earlier.size < player_count

pub fn Play.new(board: Board, player_count: PlayerCount, format: Format = :single) -> Play {
  claim result.primes == board.primes() and result.player_count == player_count
  claim result.claims.is_empty() and result.resigned.is_empty()
  claim result.format == format and result.earlier.is_empty()

  Play { primes: board.primes(), player_count, format }
}

// Rounds count from 0, so in a series this is also the opener's seat.
pub fn Play.round(self) -> Int { @earlier.size }

pub fn Play.round_count(self) -> Int {
  if @format is :series { @player_count } else { 1 }
}

// A round that hasn't begun has none.
pub fn Play.claims_in(self, round: Int) -> List<Claim> {
  if round == @round() { @claims } else { @earlier.get(round) else [] }
}

// One of its rounds, as if that were a single game.
pub fn Play.round_alone(self, round: Int) -> Play {
  Play { ..self, claims: @claims_in(round), format: :single, earlier: [] }
}

pub fn Play.is_in(self, seat: Int) -> Bool {
  claim result == (0 <= seat < @player_count and not @resigned.has(seat))

  0 <= seat < @player_count and not @resigned.any(other => other == seat)
}

// The players who haven't resigned.
pub fn Play.contenders(self) -> List<Seat> {
  claim every seat in 0..max_players { result.has(seat) == @is_in(seat) }

  List.filled_by(@player_count, seat => Seat(seat)).filter(seat => @is_in(seat))
}

pub fn Play.is_over(self) -> Bool {
  claim result == @has_ended()

  @turn() is none and not @has_another_round()
}

// All but one player have resigned, or this round has ended and nobody is left to open another.
pub spec fn Play.has_ended(self) -> Bool {
  not @has_rivals()
    or (@has_round_ended() and not any later in @round() + 1..@round_count() { @is_in(later) })
}

// The primes have run out, the round isn't played, or it's been cut short.
pub spec fn Play.has_round_ended(self) -> Bool {
  @claims.size >= @primes.size
    or (@format is :series and @claims.is_empty() and @resigned.has(@round()))
    or not @has_rivals()
}

pub spec fn Play.has_rivals(self) -> Bool {
  any first in 0..@player_count {
    any second in 0..first { @is_in(first) and @is_in(second) }
  }
}

fn Play.has_another_round(self) -> Bool {
  opener = @next_after(@round()) else return false
  @format is :series and opener > @round() and @next_after(opener) != opener
}

// If this round has ended, begins the next one that's to be played. It isn't part of `make_claim`,
// so that a computer can try out a round's last claim and see the board that it leaves.
pub fn Play.move_on(edit self) {
  proved require not @primes.is_empty()
  spec was = old self
  claim if was.has_round_ended() and not was.has_ended() {
    @has_moved_on_from(was) and @turn() == @round()
  } else {
    identical(self, was)
  }

  // No round gains or loses a claim.
  claim every round: Int { identical(@claims_in(round), was.claims_in(round)) }

  while @turn() is none and @has_another_round() {
    invariant identical(self, was)
      or (@has_moved_on_from(was)
        and was.has_round_ended()
        and not was.has_ended()
        and any opener in @round()..@player_count { @is_in(opener) })

    @earlier.push(replace(edit @claims, []))
  }
}

// It's at the start of a later round, and the opener of each one between has resigned.
pub spec fn Play.has_moved_on_from(self, was: Play) -> Bool {
  identical(self, Play { ..was, claims: [], earlier: @earlier })
    and @round() > was.round()
    and (every round in 0..was.round() { identical(@earlier[round], was.earlier[round]) })
    and identical(@earlier[was.round()], was.claims)
    and every round in was.round() + 1..@round() {
      @earlier[round].is_empty() and not @is_in(round)
    }
}

// `has_round_ended` only counts the claims. If each was for a different one of the game's primes,
// as the server's rules make sure, then they run out just when none is left.
pub proof fn primes_run_out_when_all_are_claimed(play: Play) {
  require play.primes.all_distinct(prime => prime), play.claims.all_distinct(made => made.prime)
  require every made in play.claims { play.primes.has(made.prime) }
  claim (play.claims.size >= play.primes.size) == every prime in play.primes {
    any made in play.claims { made.prime == prime }
  }

  pigeonhole(play.claims, made => made.prime, play.primes)
  if every prime in play.primes {
    any made in play.claims { made.prime == prime }
  } {
    pigeonhole(play.primes, prime => prime, play.claims.map(made => made.prime))
  }
}

// How many other seats come before this one, going round from whoever claimed last, or else
// starting with the opener.
pub spec fn Play.seats_before(self, seat: Seat) -> Int {
  latest = @claims.last() else return (seat - @round()).floor_mod(@player_count)
  (seat - latest.seat - 1).floor_mod(@player_count)
}

// Returns none once the round has ended.
pub fn Play.turn(self) -> Seat? {
  claim (result is none) == @has_round_ended()
  claim if result is some(seat) { seat < @player_count and not @resigned.has(seat) }

  // Nobody who is still in is passed over.
  claim if result is some(seat) {
    every other in 0..@player_count {
      if @is_in(other) { @seats_before(seat) <= @seats_before(other) }
    }
  }

  // Only its own seat opens a round of a series.
  claim if result is some(seat) and @format is :series and @claims.is_empty() { seat == @round() }

  // Nobody moves twice in a row in one round.
  claim if result is some(seat) and @claims.last() is some(latest) { seat != latest.seat }

  // While everyone is still in, turns go round the table from the opener, until the primes run out.
  claim if @resigned.is_empty() {
    if @claims.size >= @primes.size {
      result is none
    } else if @claims.last() is some(latest) {
      result is some(seat) and seat == (latest.seat + 1) % @player_count
    } else {
      result == @round()
    }
  }

  if @claims.size >= @primes.size { return none }
  if @format is :series and @claims.is_empty() and not @is_in(@round()) { return none }
  seat = try @next_after(if @claims.last() is some(latest) { latest.seat } else { @round() - 1 })
  if @next_after(seat) == seat { none } else { seat }
}

// The first player after that seat who hasn't resigned. It may come all the way round.
fn Play.next_after(self, seat: Int) -> Seat? {
  for step in 1..=@player_count {
    next = (seat + step) % @player_count
    if @is_in(next) { return Seat(next) }
  }

  none
}

// Every prime that's been claimed has a holder, and nobody holds one that they didn't claim.
pub spec fn Play.is_held_by(self, holders: Holders) -> Bool {
  (every made in @claims { holders.has(made.prime) })
    and every prime, seat in holders { @claims.has(Claim { seat, prime }) }
}

pub fn Play.holders(self) -> Holders {
  claim @is_held_by(result)

  Map.of(@claims, made => (made.prime, made.seat))
}

pub fn Play.is_taken(self, point: Gaussian) -> Bool {
  claim result == any made in @claims { are_rotations(made.prime, point) }

  @claims.any(made => made.prime.upright() == point.upright())
}

pub fn Play.free_primes(self) -> List<Gaussian> { @primes.filter(prime => not @is_taken(prime)) }

pub type Refusal = over | out_of_turn | not_on_offer | taken

// Claims the prime at `point`, which may be any of its rotations.
pub fn Play.make_claim(edit self, seat: Seat, point: Gaussian) {
  spec is_fair =
    old @turn() == seat and (old @primes).has(point.upright()) and not old @is_taken(point)
  claim succeeds == is_fair
  claim if fails { identical(self, old self) }
  claim if succeeds {
    identical(self, Play { ..old self, claims: @claims })
      and @claims == old @claims + [Claim { seat, prime: point.upright() }]
  }

  turn = @turn() else fail Refusal.over
  if turn != seat { fail Refusal.out_of_turn }
  if not @primes.has(point.upright()) { fail Refusal.not_on_offer }
  if @is_taken(point) { fail Refusal.taken }
  @claims.push(Claim { seat, prime: point.upright() })
}

// Those who would win if a single game ended with this territory. Several share the win if they're
// level.
pub fn Play.leaders(self, territory: Territory) -> List<Seat> {
  claim every seat in 0..max_players {
    result.has(seat)
      == (@is_in(seat) and every rival in 0..max_players {
        if @is_in(rival) { territory.score(rival) <= territory.score(seat) }
      })
  }

  // Resigning is never a way to win.
  claim every seat in result { not @resigned.has(seat) }

  contenders = @contenders()
  contenders.filter(seat => {
    contenders.all(rival => territory.score(rival) <= territory.score(seat))
  })
}
