// Proves that naming a private game tells a stranger nothing, not even that it's there. Nothing
// calls this code. The lists of games are tested instead, in access.tests.
import calls { Seen }
import server/backend { Tx, User }
import ../share/gaussian { Gaussian }
import ../share/ownership { Seat }
import ../share/play { PlayerCount }
import ./access { may_see, saved_game }
import ./game { Player }
import ./games
import ./hosting
import ./playing
import ./state { State }

// Each export that takes a game's id, with its other arguments. Add a case for each new one.
// `find_members` isn't here, since it reads the store for itself.
pub type Request =
  | one
  | rematch
  | set_open(Bool)
  | set_auto_start(PlayerCount?)
  | seat(Player)
  | unseat(Player)
  | reorder(Player, Player?)
  | sit_down
  | accept
  | leave
  | start(Seen<List<Player>>)
  | delete
  | make_claim(Gaussian, Seen<Int>, Seen<Int>)
  | resign
  | drop_idle(Seat)

// Whatever is in the game, the stranger gets the refusal that they'd get if it weren't there.
pub fn a_hidden_game_is_like_none(
  user: User,
  edit db: State,
  edit tx: Tx,
  id: Text,
  request: Request,
) -> ProofOnly<Bool> fails nothing {
  claim result

  spec is_hidden = saved_game(db, id) is some(game) and not may_see(user, game)
  var without = copy db

  // allow(lost-edit): this copy is only for comparing.
  without.games.remove(id)
  if_there = outcome(() => send(user, edit db, edit tx, id, request))
  if_missing = outcome(() => send(user, edit without, edit tx, id, request))
  proof_only(if is_hidden { if_there is :refused(_) and identical(if_there, if_missing) })
}

type Outcome<E> = accepted | refused(E)

fn outcome<E>(call: fn() fails E) -> Outcome<E> {
  call() catch refusal { return :refused(refusal) }
  :accepted
}

pub fn send(user: User, edit db: State, edit tx: Tx, id: Text, request: Request) {
  match request {
    :one => _ = games.one(user, db, id)
    :rematch => _ = hosting.rematch(user, edit db, edit tx, id)
    :set_open(is_open) => hosting.set_open(user, edit db, edit tx, id, is_open)
    :set_auto_start(count) => hosting.set_auto_start(user, edit db, edit tx, id, count)
    :seat(player) => hosting.seat(user, edit db, edit tx, id, player)
    :unseat(player) => hosting.unseat(user, edit db, edit tx, id, player)
    :reorder(player, next) => hosting.reorder(user, edit db, edit tx, id, player, next)
    :sit_down => hosting.sit_down(user, edit db, edit tx, id)
    :accept => hosting.accept(user, edit db, edit tx, id)
    :leave => hosting.leave(user, edit db, edit tx, id)
    :start(seen) => hosting.start(user, edit db, edit tx, id, seen)
    :delete => hosting.delete(user, edit db, id)
    :make_claim(point, claims, round) =>
      playing.make_claim(user, edit db, edit tx, id, point, claims, round)
    :resign => playing.resign(user, edit db, edit tx, id)
    :drop_idle(seat) => playing.drop_idle(user, edit db, edit tx, id, seat)
  }
}
