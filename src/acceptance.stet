// A server that refused everything would keep every rule in rules.stet. So these prove that a fair
// request is accepted, and that what's saved is what was asked for. Nothing calls them. As claims
// of the mutations themselves, they'd keep the rules' proofs from looking inside those.
import calls { Seen }
import server/backend { Tx, User }
import ../share/gaussian { Gaussian, are_rotations }
import ../share/ownership { Seat }
import ../share/play { Claim, PlayerCount }
import ./access { saved_game }
import ./game { Game, Player }
import ./hosting
import ./playing
import ./privacy { Request }
import ./state { State }

pub fn a_fair_claim_is_saved(
  user: User,
  edit db: State,
  edit tx: Tx,
  id: Text,
  point: Gaussian,
  seen_claims: Seen<Int>,
  seen_round: Seen<Int>,
) -> ProofOnly<Bool> fails nothing {
  claim result

  spec before = saved_game(db, id)
  spec is_fair = before is some(game)
    and game.play is some(play)
    and play.turn() is some(seat)
    and game.players[seat] == :member(user.id)
    and game.board.covers(point)
    and play.primes.has(point.upright())
    and not (any made in play.claims { are_rotations(made.prime, point) })
    and seen_claims.value == play.claims.size
    and seen_round.value == play.round()

  playing.make_claim(user, edit db, edit tx, id, point, seen_claims, seen_round) catch _ {
    return proof_only(not is_fair)
  }

  prove is_fair
  proof_only(
    is_fair
      and before?.play is some(was)
      and was.turn() is some(seat)
      and saved_game(db, id)?.play is some(saved)
      and saved.claims_in(was.round()) == was.claims + [Claim { seat, prime: point.upright() }],
  )
}

pub fn a_player_can_resign(user: User, edit db: State, edit tx: Tx, id: Text) -> ProofOnly<Bool>
    fails nothing {
  claim result

  spec is_fair =
    saved_game(db, id) is some(game) and game.play?.turn() is not none and is_still_in(user, game)
  playing.resign(user, edit db, edit tx, id) catch _ { return proof_only(not is_fair) }
  prove saved_game(db, id) is some(game)
    and game.play is some(play)
    and play.resigned.last() is some(seat)
    and game.players.get(seat) == Player.member(user.id)
  proof_only(is_fair and saved_game(db, id) is some(after) and not is_still_in(user, after))
}

pub fn an_idle_player_can_be_dropped(
  user: User,
  edit db: State,
  edit tx: Tx,
  id: Text,
  seat: Seat,
) -> ProofOnly<Bool> fails nothing {
  claim result

  spec is_fair = saved_game(db, id) is some(game)
    and game.play?.turn() == seat
    and tx.now >= game.turn_began + 72h
    and (game.host_id == user.id or is_still_in(user, game))
  playing.drop_idle(user, edit db, edit tx, id, seat) catch _ { return proof_only(not is_fair) }
  proof_only(is_fair and saved_game(db, id)?.play is some(play) and play.resigned.has(seat))
}

pub fn a_free_seat_can_be_taken(
  user: User,
  edit db: State,
  edit tx: Tx,
  id: Text,
) -> ProofOnly<Bool> fails nothing {
  claim result

  spec has_room = saved_game(db, id) is some(game)
    and game.is_open
    and game.play is none
    and game.players.size < 4
  hosting.sit_down(user, edit db, edit tx, id) catch _ { return proof_only(not has_room) }
  proof_only(saved_game(db, id) is some(after) and has_accepted(user, after))
}

pub fn a_seat_can_be_accepted(user: User, edit db: State, edit tx: Tx, id: Text) -> ProofOnly<Bool>
    fails nothing {
  claim result

  spec is_seated =
    saved_game(db, id) is some(game) and game.play is none and game.players.has(:member(user.id))
  hosting.accept(user, edit db, edit tx, id) catch _ { return proof_only(not is_seated) }
  proof_only(is_seated and saved_game(db, id) is some(after) and has_accepted(user, after))
}

pub fn a_table_can_be_left(user: User, edit db: State, edit tx: Tx, id: Text) -> ProofOnly<Bool>
    fails nothing {
  claim result

  spec is_seated =
    saved_game(db, id) is some(game) and game.play is none and game.players.has(:member(user.id))
  hosting.leave(user, edit db, edit tx, id) catch _ { return proof_only(not is_seated) }
  proof_only(saved_game(db, id) is some(after) and not after.players.has(:member(user.id)))
}

pub fn a_host_can_start(
  user: User,
  edit db: State,
  edit tx: Tx,
  id: Text,
  seen: Seen<List<Player>>,
) -> ProofOnly<Bool> fails nothing {
  claim result

  spec is_fair = saved_game(db, id) is some(game)
    and game.host_id == user.id
    and game.play is none
    and game.players.size >= 2
    and game.players == seen.value
    and every player in game.players {
      if player is :member(member_id) { member_id == user.id or game.accepted.has(member_id) }
    }

  hosting.start(user, edit db, edit tx, id, seen) catch _ { return proof_only(not is_fair) }
  proof_only(
    is_fair
      and saved_game(db, id) is some(after)
      and after.play is not none
      and after.players == seen.value
  )
}

pub fn a_host_can_set_auto_start(
  user: User,
  edit db: State,
  edit tx: Tx,
  id: Text,
  count: PlayerCount?,
) -> ProofOnly<Bool> fails nothing {
  claim result

  spec before = saved_game(db, id)
  spec is_fair = before is some(game) and game.host_id == user.id and game.play is none
  hosting.set_auto_start(user, edit db, edit tx, id, count) catch _ {
    return proof_only(not is_fair)
  }

  proof_only(
    is_fair
      and saved_game(db, id) is some(after)
      and after.auto_start == count
      and after.players == before?.players
  )
}

// The rules let a host start with any two players, and can't tell which request did it. So this
// proves that a host who only seats someone, say, is never surprised by a start.
pub fn a_table_starts_by_itself_only_as_asked(
  user: User,
  edit db: State,
  edit tx: Tx,
  id: Text,
  request: Request,
) -> ProofOnly<Bool> fails nothing {
  claim result

  // A rematch saves another game, and a start by hand needs no setting.
  if request is :rematch | :start(_) { return proof_only(true) }
  spec before = saved_game(db, id)
  privacy.send(user, edit db, edit tx, id, request) catch _ { return proof_only(true) }
  spec is_as_asked = starts_as_asked(before, saved_game(db, id), user, request)

  // The proof is too long to find for every kind of request at once.
  prove if request is :make_claim(_, _, _) | :resign | :drop_idle(_) { is_as_asked }
  prove if request is :sit_down | :accept | :leave { is_as_asked }
  prove if request is :seat(_) | :unseat(_) | :reorder(_, _) { is_as_asked }
  proof_only(is_as_asked)
}

spec fn starts_as_asked(before: Game?, after: Game?, user: User, request: Request) -> Bool {
  table = before else return true
  play = after?.play else return true

  // The host's latest choice may be this very request.
  asked_for = if request is :set_auto_start(choice) and table.host_id == user.id {
    choice
  } else {
    table.auto_start
  }

  table.play is not none or (asked_for is some(count) and play.player_count >= count)
}

spec fn has_accepted(user: User, game: Game) -> Bool {
  game.players.has(:member(user.id)) and game.accepted.has(user.id)
}

spec fn is_still_in(user: User, game: Game) -> Bool {
  game.play is some(play) and any seat in 0..game.players.size {
    game.players[seat] == :member(user.id) and play.is_in(seat)
  }
}
