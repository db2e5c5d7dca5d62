// A member who is seated by someone else has to accept before the game can start.
import tasks
import server/scenarios { TestClient }
import ./account { joined, signed_in }
import ./game { Player }
import ./helpers { expect_hidden, names_at, new_table, open_table, shown, start_game }
import ./hosting
import ./main { play }
import ./people
import ./people { invited }
import ./playing

with scenarios

fn expect_to_wait(host: TestClient, id: Str, names: Str) {
  expect start_game(host, id) fails e and e.message == "Waiting for {names} to accept a seat."
}

test "a start is refused until all have accepted, and names those who haven't" {
  play(() => {
    (ann, (bo, bo_id), (cy, cy_id)) = (joined("ann"), invited("bo"), invited("cy"))
    id = new_table(ann, [:member(bo_id), :member(cy_id), :computer(:gauss)])
    expect_to_wait(ann, id, "bo and cy")
    bo.send(Server.hosting.accept(id))
    expect_to_wait(ann, id, "cy")

    ann.send(Server.hosting.reorder(id, :member(bo_id), shown(ann, id).players[0].player))
    cy.send(Server.hosting.leave(id))
    start_game(ann, id)
    expect names_at(bo, id) == ["bo", "ann", "Gauss"] and shown(bo, id).play?.turn() == 0
  })
}

test "a member who is unseated and seated again has to accept again" {
  play(() => {
    (ann, (bo, bo_id)) = (joined("ann"), invited("bo"))
    id = new_table(ann, [:member(bo_id)])
    bo.send(Server.hosting.accept(id))
    ann.send(Server.hosting.unseat(id, :member(bo_id)))
    ann.send(Server.hosting.seat(id, :member(bo_id)))
    expect_to_wait(ann, id, "bo")
    bo.send(Server.hosting.accept(id))
    start_game(ann, id)
  })
}

test "a stranger who accepts a seat at a private table is answered as if it weren't there" {
  play(() => {
    (ann, di) = (joined("ann"), joined("di"))
    expect_hidden(di, ann, new_table(ann), game => Server.hosting.accept(game))
  })
}

test "a member who takes a free seat has accepted it" {
  play(() => {
    (ann, di) = (joined("ann"), joined("di"))
    id = open_table(ann, [])
    expect di.send(Server.hosting.accept(id)) fails e and e.kind is :forbidden
    di.send(Server.hosting.sit_down(id))
    start_game(ann, id)
  })
}

test "a rematch waits for the others to accept, and is still the only one once it has started" {
  play(() => {
    (ann, (bo, bo_id)) = (joined("ann"), invited("bo"))
    first = new_table(ann, [:member(bo_id), :computer(:germain)])
    bo.send(Server.hosting.accept(first))
    start_game(ann, first)
    for player in [copy ann, copy bo] { player.send(Server.playing.resign(first)) }

    again = bo.send(Server.hosting.rematch(first))
    expect names_at(bo, again) == ["bo", "Germain", "ann"]
    expect_to_wait(bo, again, "ann")
    ann.send(Server.hosting.accept(again))
    start_game(bo, again)
    expect ann.send(Server.hosting.rematch(first)) == again
    expect scenarios.stored_rows("games").size == 2
  })
}

test "a member who can't sign in isn't dealt into a rematch, though they accepted the first game" {
  play(() => {
    (ann, (bo, bo_id)) = (joined("ann"), invited("bo"))
    first = open_table(ann, [copy bo])
    start_game(ann, first)
    bo.send(Server.playing.resign(first))
    signed_in("admin").send(Server.people.set_disabled(bo_id, true))
    expect_to_wait(ann, ann.send(Server.hosting.rematch(first)), "bo")
  })
}

test "an acceptance outlasts its member being disabled" {
  play(() => {
    (ann, (bo, bo_id)) = (joined("ann"), invited("bo"))
    id = new_table(ann, [:member(bo_id)])
    bo.send(Server.hosting.accept(id))
    signed_in("admin").send(Server.people.set_disabled(bo_id, true))
    start_game(ann, id)
    expect shown(ann, id).play?.player_count == 2
  })
}

type Move = seat | unseat | reorder | sit_down | accept | leave
type Guest = Int where 0 <= it < 3
type Answer = no_seat | asked | agreed

test "a table waits for just those who were seated and haven't said yes since" (
  moves: List<(Guest, Move)>,
) {
  play(() => {
    (ann, guests) = (joined("ann"), ["bo", "cy", "di"].map(name => invited(name)))
    id = open_table(ann, [])
    var answers = [Answer.no_seat; 3]
    for (i, move) in moves {
      (guest, player) = (guests[i].0, Player.member(guests[i].1))
      _ = match move {
        :seat => ann.post_call(Server.hosting.seat(id, player))
        :unseat => ann.post_call(Server.hosting.unseat(id, player))
        :reorder => ann.post_call(Server.hosting.reorder(id, player, none))
        :sit_down => guest.post_call(Server.hosting.sit_down(id))
        :accept => guest.post_call(Server.hosting.accept(id))
        :leave => guest.post_call(Server.hosting.leave(id))
      }

      answers[i] = match (move, answers[i]) {
        (:seat, :no_seat) => :asked
        (:sit_down, _) | (:accept, :asked) => :agreed
        (:unseat | :leave, _) => :no_seat
        else => answers[i]
      }

      waiting = shown(ann, id).invited
      for j, (_, guest_id) in guests {
        expect waiting.has(:member(guest_id)) == (answers[j] == :asked)
      }
    }
  })
}

test "two guests accept as the host unseats one, and only the other's acceptance is kept" {
  play(() => {
    simulate(only: [], () => {
      (ann, (bo, bo_id), (cy, cy_id)) = (joined("ann"), invited("bo"), invited("cy"))
      id = new_table(ann, [:member(bo_id), :member(cy_id)])
      racers = [
        bo.new_call(Server.hosting.accept(id)),
        cy.new_call(Server.hosting.accept(id)),
        ann.new_call(Server.hosting.unseat(id, :member(bo_id))),
      ]

      _ = tasks.map_index(racers.size, i => racers[i].send())
      ann.send(Server.hosting.seat(id, :member(bo_id)))
      expect_to_wait(ann, id, "bo")
    })
  })
}
