import tasks
import server/scenarios { anonymous, kill, start, wait }
import ../share/board { Board }
import ./account { joined, signed_in }
import ./helpers {
  claim_count, claim_point, claiming, open_table, shown, small_board, started_game,
}
import ./main { play }

with scenarios

test "each wrong claim is refused in plain words" {
  play(() => {
    (ann, bo) = (joined("ann"), joined("bo"))
    expect claim_point(ann, open_table(ann, [bo]), 1, 1) fails e
      and e.message == "That game hasn't started yet."

    id = started_game(ann, [bo], Board { shape: :square, reach: 4, has_wild_prime: true })
    expect claim_point(bo, id, 2, 1) fails e and e.message == "It isn't your turn."
    claim_point(ann, id, -1, 2)
    for (re, im, message) in [
      (2, 1, "2 + i has already been claimed."),
      (1, -2, "1 − 2i has already been claimed."),
      (2, 0, "2 isn't one of this game's primes."),
      (1, -1, "1 − i isn't one of this game's primes."),
      (7, 0, "That point isn't on the board."),
      (Int.min_value(), 1, "That point isn't on the board."),
    ] {
      expect claim_point(bo, id, re, im) fails e and e.message == message
    }

    expect claim_count(ann, id) == 1
  })
}

test "someone who is only watching can't move, even an admin" {
  play(() => {
    id = started_game(joined("ann"), [joined("bo")])
    wait(100h)
    for call in [
      claiming(id, 1, 1, 0),
      Server.playing.resign(id),
      Server.playing.drop_idle(id, 0),
    ] {
      expect signed_in("admin").send(call) fails e
        and e.message == "You aren't playing in this game."
      expect anonymous().send(call) fails e and e.kind is :signed_out
    }
  })
}

test "a game ends with its last prime, and is the same after a restart" {
  play(() => {
    players = [joined("ann"), joined("bo")]
    id = started_game(players[0], players[1..])
    for i, prime in small_board.primes() { claim_point(players[i % 2], id, prime.re, prime.im) }
    finished = shown(players[0], id)
    kill()
    start([])
    expect shown(players[0], id) == finished
    for call in [claiming(id, 1, 1, 8), Server.playing.resign(id)] {
      expect players[0].send(call) fails e and e.message == "That game is over."
    }
  })
}

test "a claim that's held up until its player's next turn isn't made" {
  play(() => {
    (ann, bo) = (joined("ann"), joined("bo"))
    id = started_game(ann, [bo])
    claim_point(ann, id, 1, 1)
    claim_point(bo, id, 2, 1)
    expect ann.send(claiming(id, 3, 0, seen: 0)) fails e
      and e.message == "The board has changed. Look at it, and choose again."
    expect claim_count(ann, id) == 2
  })
}

test "of several claims that are sent at once, just one is made" {
  play(() => {
    simulate(only: [], () => {
      (ann, bo) = (joined("ann"), joined("bo"))
      id = started_game(ann, [bo])
      tries = [(copy ann, 1, 1), (copy ann, 2, 1), (copy ann, 3, 0), (copy bo, 1, 1)]
      replies = tasks.map_index(tries.size, i => {
        (player, re, im) = tries[i]
        player.post_call(claiming(id, re, im, seen: 0))
      })

      expect replies.count(reply => reply.status() == 200) == 1
      expect shown(ann, id).play?.claims.map(made => made.seat) == some([0])
    })
  })
}

test "an overdue player claims just as two others drop them, and only one of those counts" {
  play(() => {
    simulate(only: [], () => {
      players = [joined("ann"), joined("bo"), joined("cy")]
      id = started_game(players[0], players[1..])
      wait(73h)
      replies = tasks.map_index(players.size, i => {
        call = if i == 0 { claiming(id, 1, 1, seen: 0) } else { Server.playing.drop_idle(id, 0) }
        players[i].post_call(call)
      })

      expect replies.count(reply => reply.status() == 200) == 1
      after = shown(players[0], id).play else panic("it has started")
      expected = if replies[0].status() == 200 { (1, 0) } else { (0, 1) }
      expect (after.claims.size, after.resigned.size) == expected and after.turn() == 1
    })
  })
}

test "a claim is saved once, even if the server crashes or its disk fails" {
  play(() => {
    ann = joined("ann")
    id = started_game(ann, [joined("bo")])
    same_call = ann.with_header("idempotency-key", "first-claim")
    _ = simulate(() => same_call.post_call(claiming(id, 1, 1, seen: 0)))
    same_call.send(claiming(id, 1, 1, seen: 0))
    expect claim_count(ann, id) == 1
  })
}

test "the others play on after someone resigns" {
  play(() => {
    (ann, bo, cy) = (joined("ann"), joined("bo"), joined("cy"))
    id = started_game(ann, [copy bo, copy cy])
    bo.send(Server.playing.resign(id))
    claim_point(ann, id, 1, 1)
    expect claim_point(bo, id, 3, 0) fails e and e.message == "You've resigned from this game."
    claim_point(cy, id, 3, 0)
    cy.send(Server.playing.resign(id))
    expect shown(ann, id).play?.is_over() == true
  })
}

test "a player can be dropped three days into their own turn, and not before" {
  play(() => {
    (ann, bo, cy, di) = (joined("ann"), joined("bo"), joined("cy"), joined("di"))
    id = started_game(ann, [bo, copy cy, copy di])
    wait(70h)
    claim_point(ann, id, 1, 1)
    wait(71h)
    too_soon = "They haven't kept you waiting for three days."
    expect ann.send(Server.playing.drop_idle(id, 1)) fails e and e.message == too_soon

    // Di's resignation doesn't restart Bo's time, but Cy's starts when Bo is dropped.
    di.send(Server.playing.resign(id))
    wait(1h)
    expect ann.send(Server.playing.drop_idle(id, 2)) fails e and e.message == too_soon
    ann.send(Server.playing.drop_idle(id, 1))
    expect ann.send(Server.playing.drop_idle(id, 2)) fails e and e.message == too_soon
    claim_point(cy, id, 3, 0)
  })
}

test "a player who has resigned can't drop anyone, unless they're the host" {
  play(() => {
    (ann, bo, cy, di) = (joined("ann"), joined("bo"), joined("cy"), joined("di"))
    id = started_game(ann, [copy bo, cy, di])
    ann.send(Server.playing.resign(id))
    claim_point(bo, id, 1, 1)
    bo.send(Server.playing.resign(id))
    wait(73h)
    dropping = Server.playing.drop_idle(id, 2)
    expect bo.send(dropping) fails e and e.message == "You've resigned from this game."
    ann.send(dropping)
    expect shown(bo, id).play?.resigned == some([0, 1, 2])
  })
}
