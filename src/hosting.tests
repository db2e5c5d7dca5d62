import tasks
import server/scenarios { TestClient, wait }
import ./account { joined }
import ./helpers {
  claim_point, names_at, new_table, open_table, shown, small_board, start_and_resign, start_game,
  started_game,
}
import ./main { play }
import ./people { invited }
import ./playing
import ./games

with scenarios

test "a host seats people and computers, orders them, and starts the game" {
  play(() => {
    (ann, (bo, bo_id)) = (joined("ann"), invited("bo"))
    id = new_table(ann)
    expect start_game(ann, id) fails e and e.message == "Seat at least two players."

    for player in [Player.member(bo_id), :computer(:gauss), :member(bo_id), :computer(:fermat)] {
      ann.send(Server.hosting.seat(id, player))
    }

    expect ann.send(Server.hosting.seat(id, :computer(:germain))) fails e
      and e.message == "All four seats are taken."
    ann.send(Server.hosting.reorder(id, :member(bo_id), none))
    ann.send(Server.hosting.reorder(id, :computer(:fermat), some(:computer(:gauss))))
    expect names_at(bo, id) == ["ann", "Fermat", "Gauss", "bo"]

    ann.send(Server.hosting.unseat(id, :computer(:gauss)))
    bo.send(Server.hosting.accept(id))
    start_game(ann, id)
    expect shown(bo, id).my_seat == 2 and shown(bo, id).play?.player_count == 3
  })
}

test "only the host arranges a table, and only until it starts" {
  play(() => {
    (ann, bo) = (joined("ann"), joined("bo"))
    id = open_table(ann, [bo])
    players = shown(ann, id).players.map(seated => seated.player)
    arrangements = [
      Server.hosting.seat(id, :computer(:gauss)),
      Server.hosting.unseat(id, players[0]),
      Server.hosting.reorder(id, players[0], none),
      Server.hosting.start(id, Seen.of(players)),
      Server.hosting.set_open(id, false),
      Server.hosting.set_auto_start(id, 2),
      Server.hosting.delete(id),
    ]

    for call in arrangements {
      expect bo.send(call) fails e and e.message == "Only the host can do that."
    }

    start_game(ann, id)
    answers = [Server.hosting.leave(id), Server.hosting.sit_down(id), Server.hosting.accept(id)]
    for call in arrangements.list() + answers.list() {
      expect ann.send(call) fails e and e.message == "That game has already started."
    }
  })
}

test "a private table is hidden from a stranger, and from a player who has left" {
  play(() => {
    (ann, (bo, bo_id)) = (joined("ann"), invited("bo"))
    id = new_table(ann)
    expect bo.send(Server.hosting.sit_down(id)) fails e and e.kind is :not_found
    ann.send(Server.hosting.seat(id, :member(bo_id)))
    bo.send(Server.hosting.leave(id))
    expect shown(bo, id) fails e and e.kind is :not_found
    expect ann.send(Server.hosting.seat(id, :member("nobody"))) fails e and e.kind is :invalid
  })
}

test "a game isn't started with someone whom the host hasn't seen" {
  play(() => {
    ann = joined("ann")
    id = open_table(ann, [joined("bo")])
    seen = Seen.of(shown(ann, id).players.map(seated => seated.player))
    joined("cy").send(Server.hosting.sit_down(id))
    expect ann.send(Server.hosting.start(id, seen)) fails e
      and e.message.starts_with("The seats have changed.")
  })
}

test "five people race for three seats, and exactly three get one" {
  play(() => {
    simulate(only: [], () => {
      ann = joined("ann")
      id = open_table(ann, [])
      guests = ["bo", "cy", "di", "ed", "flo"].map(name => joined(name))
      replies = tasks.map_index(guests.size, i => guests[i].post_call(Server.hosting.sit_down(id)))
      expect replies.count(reply => reply.contains("All four seats are taken.")) == 2
      expect names_at(ann, id).size == 4
    })
  })
}

test "a member hosts twenty unfinished games at most" {
  play(() => {
    ann = joined("ann")
    ids = List.filled_by(20, _ => open_table(ann, []))
    expect open_table(ann, []) fails e and e.message.contains("20 unfinished games")
    ann.send(Server.hosting.delete(ids[0]))
    _ = open_table(ann, [])
  })
}

test "neither a finished game nor someone else's counts toward the twenty" {
  play(() => {
    (ann, bo) = (joined("ann"), joined("bo"))
    _ = open_table(bo, [copy ann])
    ids = List.filled_by(20, _ => ann.send(Server.hosting.practice(:fermat)))
    expect open_table(ann, []) fails e and e.message.contains("20 unfinished games")
    ann.send(Server.playing.resign(ids[0]))
    _ = open_table(ann, [])
    expect ann.send(Server.hosting.rematch(ids[0])) fails e
      and e.message.contains("20 unfinished games")
  })
}

const daily_refusal =
  "You've reached the limit of 100 hosted games that ended in the last 24 hours. Try again later."

test "a member whose games ended a hundred times in a day sets up no more, but plays on" {
  play(() => {
    (ann, di) = (joined("ann"), joined("di"))
    table = new_table(di, [:computer(:fermat)], is_open: true)

    wait(1h)
    var ended = List<Text>()
    for _ in 0..100 {
      ended.push(start_and_resign(di))
      wait(18s)
    }

    wait(30m)
    for call in [
      Server.hosting.create("Friday", small_board, :single),
      Server.hosting.practice(:fermat),
      Server.hosting.rematch(ended[0]),
    ] {
      expect di.send(call) fails e and e.message == daily_refusal
    }

    start_game(di, table)
    claim_point(di, table, 1, 1)
    expect names_at(di, open_table(ann, [copy di])) == ["ann", "di"]

    wait(23h + 31m)
    _ = di.send(Server.hosting.practice(:fermat))
  })
}

test "a game counts toward its host's hundred for a day from its end, whoever ended it" {
  play(() => {
    (ann, bo) = (joined("ann"), joined("bo"))
    (slow, last) = (started_game(ann, [copy bo]), started_game(ann, [copy bo]))
    wait(48h)
    bo.send(Server.playing.resign(slow))
    wait(1h)
    for _ in 0..98 { _ = start_and_resign(ann) }
    again = ann.send(Server.hosting.rematch(slow))
    _ = start_and_resign(ann)
    expect open_table(ann, []) fails e and e.message == daily_refusal

    // A rematch that's already there isn't a new game, and a guest has a count of their own.
    expect ann.send(Server.hosting.rematch(slow)) == again
    bo.send(Server.hosting.accept(again))
    _ = bo.send(Server.hosting.practice(:fermat))
    wait(22h + 59m)
    expect open_table(ann, []) fails e and e.message == daily_refusal
    wait(2m)
    _ = start_and_resign(ann)
    ann.send(Server.playing.resign(last))
    expect open_table(ann, []) fails e and e.message == daily_refusal
  })
}

test "a rematch has the first game's board, and is only open if that was" {
  is_open = each(false, true)
  play(() => {
    (ann, bo, cy) = (joined("ann"), joined("bo"), joined("cy"))
    board = Board { shape: :disc, reach: 6, has_wild_prime: true }
    id = open_table(ann, [copy bo], board: board)
    ann.send(Server.hosting.set_open(id, is_open))
    start_game(ann, id)
    ann.send(Server.playing.resign(id))
    again = bo.send(Server.hosting.rematch(id))
    expect shown(bo, again).board == board and shown(bo, again).is_mine_to_host
    expect cy.post_call(Server.games.one(again)).status() == if is_open { 200 } else { 404 }
  })
}

test "two players who ask for a rematch at once get the same table, where the next one opens" {
  play(() => {
    simulate(only: [], () => {
      players = [joined("ann"), joined("bo"), joined("cy")]
      id = started_game(players[0], players[1..])
      for player in players[..2] { player.send(Server.playing.resign(id)) }
      ids = tasks.map_index(2, i => players[i + 1].send(Server.hosting.rematch(id)))
      expect ids[0] == ids[1] and shown(players[0], id).rematch_id == ids[0]
      expect names_at(players[0], ids[0]) == ["bo", "cy", "ann"]
      expect shown(players[0], ids[0]).play is none
    })
  })
}

test "a rematch is only for a finished game's own players" {
  play(() => {
    (ann, bo, cy) = (joined("ann"), joined("bo"), joined("cy"))
    id = started_game(ann, [copy bo])
    asking = Server.hosting.rematch(id)
    expect ann.send(asking) fails e and e.message == "That game isn't over yet."
    ann.send(Server.playing.resign(id))
    expect cy.send(asking) fails e and e.message == "Only its players can ask for a rematch."

    // Once the rematch is private, neither a watcher nor a player who has left is shown it.
    again = bo.send(asking)
    bo.send(Server.hosting.set_open(again, false))
    ann.send(Server.hosting.leave(again))
    expect shown(cy, id).rematch_id is none and shown(ann, id).rematch_id is none
    expect ann.send(asking) fails e and e.message.starts_with("There's already a rematch")
    bo.send(Server.hosting.delete(again))
    expect ann.send(asking) != again
  })
}

test "a host can't start a game with a member who was never asked" {
  play(() => {
    (ann, (bo, bo_id)) = (joined("ann"), invited("bo"))
    id = new_table(ann, [:member(bo_id)])
    expect start_game(ann, id) fails e and e.message == "Waiting for bo to accept a seat."
    expect shown(bo, id).play is none
  })
}
