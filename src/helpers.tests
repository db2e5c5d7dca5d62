// What the scenes about games share.
import calls { ExportCall, Seen }
import server/scenarios { TestClient, wait }
import ../share/board { Board }
import ../share/gaussian { Gaussian }
import ../share/play { Format, Play }
import ./game { Player, Title }
import ./games { GameView }
import ./hosting
import ./playing

// Its primes are 1 + i, 2 + i, 1 + 2i, 3, 3 + 2i, 2 + 3i, 4 + i and 1 + 4i.
pub const small_board = Board { shape: :quarter, reach: 4 }

pub fn shown(member: TestClient, id: Str) -> GameView { member.send(Server.games.one(id)) }

pub fn names_at(member: TestClient, id: Str) -> List<Text> {
  shown(member, id).players.map(seated => seated.name)
}

// Sets up a table and returns its id. The host has the first seat, and gives the next to `seated`.
// The members among those have yet to accept.
pub fn new_table(
  host: TestClient,
  seated: [Player] = [],
  title: Str = "Friday",
  board: Board = small_board,
  format: Format = :single,
  is_open: Bool = false,
) -> Text {
  id = host.send(Server.hosting.create(Title(title), board, format))
  if is_open { host.send(Server.hosting.set_open(id, true)) }
  for player in seated { host.send(Server.hosting.seat(id, player)) }
  id
}

// An open one, at which the guests then sit down in order.
pub fn open_table(
  host: TestClient,
  guests: [TestClient],
  title: Str = "Friday",
  board: Board = small_board,
  format: Format = :single,
) -> Text {
  id = new_table(host, title: title, board: board, format: format, is_open: true)
  for guest in guests { guest.send(Server.hosting.sit_down(id)) }
  id
}

// The open games are listed by when they were set up. A test of that order leaves a second between
// its tables, so as not to depend on how a tie falls.
pub fn later_table(
  host: TestClient,
  title: Str,
  seated: [Player] = [],
  is_open: Bool = true,
) -> Text {
  wait(1s)
  new_table(host, seated, title: title, is_open: is_open)
}

pub fn start_game(host: TestClient, id: Str) {
  host.send(Server.hosting.start(id, Seen.of(shown(host, id).players.map(seated => seated.player))))
}

pub fn started_game(host: TestClient, guests: [TestClient], board: Board = small_board) -> Text {
  id = open_table(host, guests, board: board)
  start_game(host, id)
  id
}

// The first player hosts it.
pub fn started_series(players: [TestClient]) -> Text {
  id = open_table(players[0], players[1..], format: :series)
  start_game(players[0], id)
  id
}

// Ends a practice game at once, which counts toward the member's daily limit. Returns its id.
pub fn start_and_resign(member: TestClient) -> Text {
  id = member.send(Server.hosting.practice(:fermat))
  member.send(Server.playing.resign(id))
  id
}

// `request` makes a call about the game whose id it's given. The stranger has to get the same 404
// for the host's game `id` as for a table that the host has deleted, and for one that never was.
pub fn expect_hidden<T: Owned>(
  stranger: TestClient,
  host: TestClient,
  id: Str,
  request: fn(Str) -> ExportCall<T>,
) {
  deleted = new_table(host)
  host.send(Server.hosting.delete(deleted))
  if_there = stranger.post_call(request(id))
  for missing in [deleted, "missing"] {
    if_missing = stranger.post_call(request(missing))
    expect if_there.status() == 404 and if_missing.status() == 404
    expect if_there.body == if_missing.body
  }
}

pub fn play_at(member: TestClient, id: Str) -> Play {
  shown(member, id).play else panic("it has started")
}

pub fn claim_count(member: TestClient, id: Str) -> Int {
  shown(member, id).play?.claims.size else 0
}

// The call that a screen makes when it's showing `seen` claims. Rounds count from 0.
pub fn claiming(id: Str, re: Int, im: Int, seen: Int, round: Int = 0) -> ExportCall<()> {
  Server.playing.make_claim(id, Gaussian(re, im), Seen.of(seen), Seen.of(round))
}

pub fn claim_point(player: TestClient, id: Str, re: Int, im: Int) {
  seen = shown(player, id).play
  player.send(claiming(id, re, im, seen?.claims.size else 0, seen?.round() else 0))
}

// Orders in which to claim the small board's primes, by their positions from the smallest.
pub const in_order: List<Int> = [0, 1, 2, 3, 4, 5, 6, 7]
pub const three_late: List<Int> = [0, 1, 2, 4, 3, 5, 6, 7]
pub const last_two_swapped: List<Int> = [0, 1, 2, 3, 4, 5, 7, 6]

// Has each of those primes claimed by whoever's turn it is. `players` are in the order of their
// seats.
pub fn take_turns(players: [TestClient], id: Str, positions: [Int]) {
  for at in positions {
    seen = play_at(players[0], id)
    (seat, prime) = (seen.turn() else panic("the game is over"), seen.primes[at])
    players[seat].send(claiming(id, prime.re, prime.im, seen.claims.size, seen.round()))
  }
}
