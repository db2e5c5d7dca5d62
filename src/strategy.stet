// How the computer players choose a prime. They only propose one, and the game's rules then treat
// it as they would anyone's.
import random
import random { Rng }
import ../share/board { Board }
import ../share/computers { Computer }
import ../share/gaussian { Gaussian }
import ../share/ownership { Seat }
import ../share/play { Play }
import ../share/territory { Survey, Territory }

// Other changes wait while Gauss thinks, so these keep a move to some milliseconds.
const candidate_count = 5
const playout_count = 12

// Returns none if it's nobody's turn, since the game or just its round has ended.
pub fn choose(computer: Computer, board: Board, play: Play, seed: Int) -> Gaussian? {
  seat = try play.turn()
  var rng = random.new(seed)
  if computer is :fermat { return rng.choice(play.free_primes()) }

  survey = Survey(board)
  ranked = best_first(survey, play, seat, edit rng)
  if computer is :germain { return ranked.first() }

  // Each candidate is played out against the same orders, so that luck doesn't favor one.
  orders = List.filled_by(playout_count, _ => likely_order(ranked, edit rng))
  ranked[..min(candidate_count, ranked.size)].max_by(prime => {
    orders.sum(order => lead(survey, played_out(play, prime, order), seat))
  })
}

// The free primes, by how well each would leave the player. Equally good ones are in random order.
fn best_first(survey: Survey, play: Play, seat: Seat, edit rng: Rng) -> List<Gaussian> {
  var primes = play.free_primes()
  rng.shuffle(edit primes)
  var ranked = primes.map(prime => (prime, lead(survey, after(play, [prime]), seat)))
  ranked.sort_by(((_, value)) => -value)
  ranked.map(((prime, _)) => prime)
}

// A guess at the order in which the primes will go, in which the better ones tend to be first.
fn likely_order(ranked: [Gaussian], edit rng: Rng) -> List<Gaussian> {
  var order = List<Gaussian>()
  for prime in ranked { order.insert(max(0, order.size - rng.below(4)), prime) }
  order
}

fn played_out(play: Play, first: Gaussian, order: [Gaussian]) -> Play {
  after(after(play, [first]), order.filter(prime => prime != first))
}

// The game once these free primes have been claimed, each by whoever's turn it is.
fn after(play: Play, primes: [Gaussian]) -> Play {
  var later = copy play
  for prime in primes {
    seat = later.turn() else break
    later.make_claim(seat, prime) catch _ { panic("that prime is free") }
  }

  later
}

// How far the player is ahead of their best rival. Scattered points count for a little, since they
// may be joined up later.
fn lead(survey: Survey, play: Play, seat: Seat) -> Int {
  territory = Territory(survey, play.holders())
  rivals = play.contenders().filter(rival => rival != seat)
  strength(territory, seat) - (rivals.map(rival => strength(territory, rival)).max() else 0)
}

fn strength(territory: Territory, seat: Seat) -> Int {
  4 * territory.score(seat) + territory.area(seat)
}
