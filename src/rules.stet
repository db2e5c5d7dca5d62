// How a saved game may change. `State.rules` asks each of these about every change to a game. They
// don't use the mutations' helpers, so that one slip can't get into both. The exceptions are
// `Play.turn`, `Play.is_over` and `Board.primes`, whose claims say exactly what they return, and
// `Play.round` and `Play.claims_in`, which only read its fields.
import ../share/gaussian { are_rotations }
import ../share/ownership { Seat }
import ../share/play { Claim, Play }
import ./game { Game, Player }

// One game before and after a change, and who made that and when. A game is none before it's set
// up, and after it's deleted.
pub data Change { before: Game?, after: Game?, user_id: Text, now: Moment }

pub fn Change.keeps_its_host(self) -> Bool {
  after = @after else return true
  before = @before else return after.host_id == @user_id
  after.host_id == before.host_id and after.board == before.board
}

// A unique index gives a game one rematch at most, so long as a rematch stays tied to it.
pub fn Change.keeps_its_title_and_origin(self) -> Bool {
  before = @before else return true
  after = @after else return true
  after.title == before.title and after.rematch_of == before.rematch_of
}

pub fn Change.keeps_its_format(self) -> Bool {
  after = @after else return true
  after.format == (@before?.format else after.format)
    and (after.play is none or after.play?.format == (@before?.play?.format else after.format))
}

// Anyone but the host may only take the last seat, or give up their own. Their change starts the
// game only if it leaves as many players as the host asked for.
pub fn Change.is_seated_by_host(self) -> Bool {
  before = @before else return true
  if before.play is not none or before.host_id == @user_id { return true }
  after = @after else return false
  user = Player.member(@user_id)
  (after.play is none or (before.auto_start is some(count) and after.players.size >= count))
    and after.is_open == before.is_open
    and (before.is_open or before.players.has(user))
    and (after.players == before.players
      or after.players == before.players + [user]
      or after.players == before.players.filter(other => other != user))
}

// It's off at first, so whatever a table has, its own host chose for that table.
pub fn Change.leaves_auto_start_to_host(self) -> Bool {
  after = @after else return true
  before = @before else return after.auto_start is none
  after.auto_start == before.auto_start or (before.host_id == @user_id and before.play is none)
}

// A table that has the players its host asked for is only left waiting for an acceptance.
pub fn Change.starts_when_it_fills(self) -> Bool {
  after = @after else return true
  count = after.auto_start else return true
  after.play is not none or after.players.size < count or not have_all_accepted(after)
}

// A member gives their own acceptance, and it lasts for as long as they have the seat. Game's
// `where` ends it then.
pub fn Change.accepts_only_for_oneself(self) -> Bool {
  after = @after else return true
  earlier = @before?.accepted else []
  after.accepted.all(id => id == @user_id or earlier.has(id))
    and earlier.all(id => after.accepted.has(id) or not after.players.has(:member(id)))
}

pub fn Change.starts_once_all_accept(self) -> Bool {
  after = @after else return true
  if after.play is none or @before?.play is not none { return true }
  have_all_accepted(after)
}

fn have_all_accepted(game: Game) -> Bool {
  game.players.all(player => match player {
    :member(id) => id == game.host_id or game.accepted.has(id)
    :computer(_) => true
  })
}

pub fn Change.keeps_its_seats(self) -> Bool {
  before = @before else return true
  was = before.play else return true
  after = @after else return false
  after.players == before.players
    and after.is_open == before.is_open
    and after.play is some(play)
    and play.primes == was.primes
}

// From then on, `keeps_its_seats` holds the primes fixed, and `keeps_its_host` the board.
pub fn Change.deals_its_boards_primes(self) -> Bool {
  after = @after else return true
  dealt = after.play else return true
  @before?.play is not none or dealt.primes == after.board.primes()
}

// A change leaves the round's claims alone, or adds one for the player whose turn it was.
pub fn Change.claims_in_turn(self) -> Bool {
  (earlier, claims) = @claims_in(round_of(@before))
  if claims == earlier { return true }
  made = claims.last() else return false
  claims[..claims.size - 1] == earlier
    and @was_turn_of(made.seat)
    and (@plays_for(made.seat) or @is_computers_move(made.seat))
}

pub fn Change.claims_a_free_prime(self) -> Bool {
  (earlier, claims) = @claims_in(round_of(@before))
  if claims.size <= earlier.size { return true }
  prime = claims[claims.size - 1].prime
  @before?.play is some(was)
    and was.primes.has(prime)
    and not earlier.any(other => are_rotations(other.prime, prime))
}

// So a round that has ended never changes, and a new one begins with every prime free.
pub fn Change.leaves_other_rounds(self) -> Bool {
  (current, next) = (round_of(@before), round_of(@after))
  next >= current and List.filled_by(next + 1, round => round).all(round => {
    (earlier, claims) = @claims_in(round)
    round == current or claims == earlier
  })
}

// A round is left behind only if its primes have run out, or it isn't to be played. And a game
// that isn't over never waits between rounds.
pub fn Change.begins_rounds_on_time(self) -> Bool {
  play = @after?.play else return true
  if play.round() == round_of(@before) { return play.turn() is not none or play.is_over() }
  if play.format is :single or play.turn() != play.round() { return false }
  List.filled_by(play.round(), round => round).all(round => {
    claims = play.earlier[round]
    round < round_of(@before)
      or claims.size >= play.primes.size
      or (claims.is_empty() and play.resigned.any(seat => seat == round))
  })
}

// A proof starts from any saved game at all, so this says that a series starts out fair and stays
// so.
pub fn Change.opens_rounds_fairly(self) -> Bool {
  play = @after?.play else return true
  has_fair_openings(play) or (@before?.play is some(was) and not has_fair_openings(was))
}

// Each round of a series is opened by its own seat, and only passed over if that player resigned.
fn has_fair_openings(play: Play) -> Bool {
  if play.format is :single { return true }
  not play.primes.is_empty() and List.filled_by(play.round() + 1, round => round).all(round => {
    if play.claims_in(round).first() is some(made) { return made.seat == round }
    round == play.round() or play.resigned.any(seat => seat == round)
  })
}

// Nobody opens two rounds, and if a series ends with two or more still in, each has opened one.
pub proof fn everyone_opens_once(play: Play, seat: Seat) {
  require play.format is :series, has_fair_openings(play)
  claim every first: Int {
    every second: Int {
      if opens(play, seat, first) and opens(play, seat, second) { first == second }
    }
  }

  claim if play.has_ended() and play.has_rivals() and play.is_in(seat) { opens(play, seat, seat) }
}

spec fn opens(play: Play, seat: Seat, round: Int) -> Bool {
  play.claims_in(round).first()?.seat == seat
}

pub fn Change.resigns_fairly(self) -> Bool {
  (earlier, resigned) = (resigned_in(@before), resigned_in(@after))
  if resigned == earlier { return true }
  seat = resigned.last() else return false
  before = @before else return false
  is_idle = @was_turn_of(seat) and @now >= before.turn_began + 72h
  may_drop = before.host_id == @user_id or @is_still_playing()
  resigned[..resigned.size - 1] == earlier
    and not earlier.has(seat)
    and (@plays_for(seat) or (is_idle and may_drop))
}

// `resigns_fairly` counts from `turn_began`. So nobody's time may be cut short, or stretched.
pub fn Change.times_each_turn(self) -> Bool {
  after = @after else return true
  before = @before else return after.turn_began == @now
  (earlier, claims) = @claims_in(round_of(@before))
  is_same_turn = after.play?.turn() == before.play?.turn() and claims == earlier
  after.turn_began == if is_same_turn { before.turn_began } else { @now }
}

pub fn Change.leaves_a_finished_game(self) -> Bool {
  before = @before else return true
  before.play?.is_over() != true or @after == before
}

fn Change.was_turn_of(self, seat: Seat) -> Bool {
  @before?.play is some(was) and was.turn() == seat
}

fn Change.plays_for(self, seat: Seat) -> Bool {
  @before is some(before) and before.players.get(seat) == Player.member(@user_id)
}

fn Change.is_still_playing(self) -> Bool {
  seat = @before?.players.find(:member(@user_id)) else return false
  not resigned_in(@before).any(other => other == seat)
}

// A change that the server makes by itself has no user.
fn Change.is_computers_move(self, seat: Seat) -> Bool {
  @user_id == "" and @before is some(before) and before.players.get(seat) is some(:computer(_))
}

// A round's claims, before the change and after it.
fn Change.claims_in(self, round: Int) -> (List<Claim>, List<Claim>) {
  (@before?.play?.claims_in(round) else [], @after?.play?.claims_in(round) else [])
}

fn round_of(game: Game?) -> Int { game?.play?.round() else 0 }

fn resigned_in(game: Game?) -> List<Seat> { game?.play?.resigned else [] }
