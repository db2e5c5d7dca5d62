// How the server takes a series from round to round.
import tasks
import server/scenarios { TestClient, becomes_true, kill, start, wait }
import ./account { joined }
import ./helpers {
  claim_point, claiming, expect_hidden, in_order, names_at, new_table, open_table, play_at, shown,
  start_and_resign, start_game, started_series, take_turns,
}
import ./hosting
import ./lobby
import ./main { play }
import ./playing
import ./games

with scenarios

test "a round's last claim begins the next, and the series isn't over" {
  play(() => {
    players = [joined("ann"), joined("bo")]
    (ann, id) = (copy players[0], started_series(players))
    take_turns(players, id, in_order)
    after = play_at(ann, id)
    expect after.round() == 1 and after.turn() == 1 and after.free_primes().size == 8
    expect claim_point(ann, id, 1, 1) fails e and e.message == "It isn't your turn."
    expect ann.send(Server.hosting.rematch(id)) fails e and e.message == "That game isn't over yet."
  })
}

test "an opener who ended the round before has three days afresh" {
  play(() => {
    players = [joined("ann"), joined("bo")]
    id = started_series(players)
    take_turns(players, id, in_order[..7])
    wait(71h)
    take_turns(players, id, in_order[7..])
    wait(71h + 59m)
    dropping = Server.playing.drop_idle(id, 1)
    expect players[0].send(dropping) fails e
      and e.message == "They haven't kept you waiting for three days."
    wait(1m)
    players[0].send(dropping)
    expect play_at(players[0], id).is_over()
  })
}

const stale_round = "That round is over. If you can't see the new one, reload the page."

test "a claim from a screen that shows an earlier round is refused, though it has as many claims" {
  play(() => {
    players = [joined("ann"), joined("bo"), joined("cy")]
    id = started_series(players)
    take_turns(players, id, in_order[..3])
    players[1].send(Server.playing.resign(id))
    take_turns(players, id, in_order[3..])
    take_turns(players, id, in_order[..3])
    expect players[0].send(claiming(id, 3, 0, seen: 3, round: 0)) fails e
      and e.message == stale_round
    players[0].send(claiming(id, 3, 0, seen: 3, round: 2))
  })
}

test "a claim from a screen that shows a round which then wasn't played is refused" {
  play(() => {
    players = [joined("ann"), joined("bo"), joined("cy")]
    id = started_series(players)
    players[0].send(Server.playing.resign(id))
    expect players[1].send(claiming(id, 1, 1, seen: 0, round: 0)) fails e
      and e.message == stale_round
    players[1].send(claiming(id, 1, 1, seen: 0, round: 1))
  })
}

test "a series outlasts a restart, and its rematch is a series that waits for its players" {
  play(() => {
    (ann, bo) = (joined("ann"), joined("bo"))
    players = [copy ann, copy bo]
    id = started_series(players)
    take_turns(players, id, in_order)
    before = shown(bo, id)
    kill()
    start([])
    expect shown(bo, id) == before and before.play?.round() == 1 and before.play?.turn() == 1

    take_turns(players, id, in_order[..2])
    ann.send(Server.playing.resign(id))
    again = bo.send(Server.hosting.rematch(id))
    expect shown(bo, again).format is :series and names_at(bo, again) == ["bo", "ann"]
    expect start_game(bo, again) fails e and e.message == "Waiting for ann to accept a seat."
    ann.send(Server.hosting.accept(again))
    start_game(bo, again)
    expect play_at(bo, again).round() == 0 and play_at(bo, again).round_count() == 2
  })
}

test "a round's last claim races with the next opener's resignation, and the third player opens" {
  play(() => {
    players = [joined("ann"), joined("bo"), joined("cy"), joined("di")]
    id = started_series(players)
    take_turns(players, id, in_order[..7])
    simulate(only: [], () => {
      last = claiming(id, 1, 4, seen: 7)
      tries = [(3, copy last), (3, last), (1, Server.playing.resign(id))]
      replies = tasks.map_index(tries.size, i => players[tries[i].0].post_call(tries[i].1))
      expect replies.count(reply => reply.status() == 200) == 2
      after = play_at(players[0], id)
      expect after.earlier.map(claims => claims.size) == [8, 0]
      expect after.claims.is_empty() and after.turn() == 2
    })
  })
}

test "a round's last claim is saved with the next round's start, even if the server crashes" {
  play(() => {
    players = [joined("ann"), joined("bo")]
    id = started_series(players)
    take_turns(players, id, in_order[..7])
    same_call = players[1].with_header("idempotency-key", "last-claim")
    _ = simulate(() => same_call.post_call(claiming(id, 1, 4, seen: 7)))
    same_call.send(claiming(id, 1, 4, seen: 7))
    after = play_at(players[0], id)
    expect after.earlier.map(claims => claims.size) == [8] and after.claims.is_empty()
  })
}

// How often the game is among the member's unfinished games, and among their finished ones.
fn times_listed(member: TestClient, id: Str) -> (Int, Int) {
  var finished = 0, before: Text? = none
  loop {
    page = member.send(Server.lobby.finished(before))
    finished += page.games.count(game => game.id == id)
    before = page.next else break
  }

  (member.send(Server.lobby.unfinished()).count(game => game.id == id), finished)
}

// Makes the first seat's four claims of a round, and waits for the computer's between them.
fn play_a_round_alone(member: TestClient, id: Str) {
  for _ in 0..4 {
    expect becomes_true(5s, () => play_at(member, id).turn() == 0)
    prime = play_at(member, id).free_primes()[0]
    claim_point(member, id, prime.re, prime.im)
  }
}

test "the daily limit doesn't hold up a round that a computer opens, and a series is listed once" {
  play(() => {
    di = joined("di")
    id = new_table(di, [:computer(:fermat)], format: :series)
    start_game(di, id)
    for _ in 0..100 { expect shown(di, start_and_resign(di)).format is :single }
    expect open_table(di, []) fails e and e.message.contains("the limit of 100")
    play_a_round_alone(di, id)
    wait(1m)
    expect play_at(di, id).claims_in(1).map(made => made.seat) == [1]
    expect times_listed(di, id) == (1, 0)
    play_a_round_alone(di, id)
    expect times_listed(di, id) == (0, 1)
  })
}

test "a series counts as one game toward each limit on hosting" {
  play(() => {
    players = [joined("ann"), joined("bo")]
    (ann, id) = (copy players[0], started_series(players))
    for _ in 0..98 { _ = start_and_resign(ann) }
    for _ in 0..19 { _ = open_table(ann, []) }
    take_turns(players, id, in_order)
    expect open_table(ann, []) fails e and e.message.contains("20 unfinished games")
    take_turns(players, id, in_order)
    _ = start_and_resign(ann)
    expect open_table(ann, []) fails e and e.message.contains("the limit of 100")
  })
}

// The stranger asks for the game, and tries each way to change it.
fn expect_hidden_from_every_call(stranger: TestClient, host: TestClient, id: Str) {
  expect_hidden(stranger, host, id, game => Server.games.one(game))
  expect_hidden(stranger, host, id, game => claiming(game, 1, 1, seen: 0, round: 0))
  expect_hidden(stranger, host, id, game => claiming(game, 1, 1, seen: 1, round: 1))
  expect_hidden(stranger, host, id, game => Server.playing.resign(game))
  expect_hidden(stranger, host, id, game => Server.playing.drop_idle(game, 0))
  expect_hidden(stranger, host, id, game => Server.hosting.rematch(game))
}

test "a stranger is answered as if a private series weren't there, in every round" {
  play(() => {
    (di, eve) = (joined("di"), joined("eve"))
    id = new_table(di, [:computer(:fermat)], format: :series)
    start_game(di, id)
    for _ in 0..2 {
      expect_hidden_from_every_call(eve, di, id)
      play_a_round_alone(di, id)
    }

    expect play_at(di, id).is_over()
    expect_hidden_from_every_call(eve, di, id)
  })
}

test "computers finish a series by themselves once its only person resigns" {
  play(() => {
    ann = joined("ann")
    id = new_table(ann, [:computer(:germain), :computer(:gauss)], format: :series, is_open: true)
    start_game(ann, id)
    ann.send(Server.playing.resign(id))
    wait(30s)
    ended = play_at(ann, id)
    expect ended.is_over() and [0, 1, 2].map(round => ended.claims_in(round).size) == [0, 8, 8]
  })
}
