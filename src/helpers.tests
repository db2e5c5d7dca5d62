// What the scenes about games share.
import calls { ExportCall, Seen }
import server/scenarios { TestClient }
import ../share/board { Board }
import ../share/gaussian { Gaussian }
import ./games { GameView }
import ./hosting
import ./playing

// Its primes are 1 + i, 2 + i, 1 + 2i, 3, 3 + 2i, 2 + 3i, 4 + i and 1 + 4i.
pub const small_board = Board { shape: :quarter, reach: 4 }

pub fn shown(member: TestClient, id: Str) -> GameView { member.send(Server.games.one(id)) }

pub fn names_at(member: TestClient, id: Str) -> List<Text> {
  shown(member, id).players.map(seated => seated.name)
}

// Sets up an open table, at which the guests then sit down in order. Returns its id.
pub fn open_table(host: TestClient, guests: [TestClient], board: Board = small_board) -> Text {
  id = host.send(Server.hosting.create("Friday", board))
  host.send(Server.hosting.set_open(id, true))
  for guest in guests { guest.send(Server.hosting.sit_down(id)) }
  id
}

pub fn start_game(host: TestClient, id: Str) {
  host.send(Server.hosting.start(id, Seen.of(shown(host, id).players.map(seated => seated.player))))
}

pub fn started_game(host: TestClient, guests: [TestClient], board: Board = small_board) -> Text {
  id = open_table(host, guests, board)
  start_game(host, id)
  id
}

pub fn claim_count(member: TestClient, id: Str) -> Int {
  shown(member, id).play?.claims.size else 0
}

// The call that a screen makes when it's showing `seen` claims.
pub fn claiming(id: Str, re: Int, im: Int, seen: Int) -> ExportCall<()> {
  Server.playing.make_claim(id, Gaussian(re, im), Seen.of(seen))
}

pub fn claim_point(player: TestClient, id: Str, re: Int, im: Int) {
  player.send(claiming(id, re, im, claim_count(player, id)))
}
