// A table that its host has set to start by itself.
import tasks
import server/scenarios { TestClient, becomes_true }
import ./account { joined, signed_in }
import ./helpers { expect_hidden, names_at, new_table, open_table, play_at, shown, start_game }
import ./hosting
import ./main { play }
import ./people
import ./people { invited }
import ./playing

with scenarios

test "a new table is set to Off, and whoever may see it sees what its host chooses" {
  play(() => {
    (ann, bo) = (joined("ann"), joined("bo"))
    id = open_table(ann, [])
    expect shown(bo, id).auto_start is none
    for count in [some(2), some(4), none, some(3)] {
      ann.send(Server.hosting.set_auto_start(id, count))
      expect shown(bo, id).auto_start == count
    }
  })
}

test "a stranger who changes a private table's setting is answered as if it weren't there" {
  play(() => {
    (ann, eve) = (joined("ann"), joined("eve"))
    id = new_table(ann)
    ann.send(Server.hosting.set_auto_start(id, 2))
    expect_hidden(eve, ann, id, game => Server.hosting.set_auto_start(game, none))
    expect shown(ann, id).auto_start == 2
  })
}

fn is_table(member: TestClient, id: Str) -> Bool { shown(member, id).play is none }

test "a computer counts as a player, a host with no seat doesn't, and the computer opens" {
  play(() => {
    (ann, bo) = (joined("ann"), joined("bo"))
    id = open_table(ann, [])
    ann.send(Server.hosting.unseat(id, shown(ann, id).players[0].player))
    ann.send(Server.hosting.seat(id, :computer(:fermat)))
    ann.send(Server.hosting.set_auto_start(id, 2))
    expect is_table(ann, id)
    bo.send(Server.hosting.sit_down(id))
    expect names_at(bo, id) == ["Fermat", "bo"] and play_at(bo, id).turn() == 0
    expect becomes_true(5s, () => play_at(bo, id).claims.map(made => made.seat) == [0])
  })
}

test "two members take the last seat at once, and the one who is too late can watch" {
  play(() => {
    simulate(only: [], () => {
      (ann, guests) = (joined("ann"), [joined("bo"), joined("cy")])
      id = open_table(ann, [])
      ann.send(Server.hosting.set_auto_start(id, 2))
      replies = tasks.map_index(2, i => guests[i].post_call(Server.hosting.sit_down(id)))
      late = if replies[0].status() < 300 { 1 } else { 0 }
      expect replies[1 - late].status() < 300
      expect replies[late].contains("That game has already started.")
      expect names_at(guests[late], id) == ["ann", ["cy", "bo"][late]]
      expect play_at(guests[late], id).turn() == 0 and shown(guests[late], id).my_seat is none
    })
  })
}

test "a host who chooses Off as the last seat is taken is either in time, or is refused" {
  play(() => {
    simulate(only: [], () => {
      (ann, bo) = (joined("ann"), joined("bo"))
      id = open_table(ann, [])
      ann.send(Server.hosting.set_auto_start(id, 2))
      racers = [
        ann.new_call(Server.hosting.set_auto_start(id, none)),
        bo.new_call(Server.hosting.sit_down(id)),
      ]

      replies = tasks.map_index(racers.size, i => racers[i].send())
      expect names_at(ann, id) == ["ann", "bo"]
      expect is_table(ann, id) == (replies[0].status() < 300)
      expect is_table(ann, id) != replies[0].contains("That game has already started.")
    })
  })
}

test "a table goes by its seats and its setting as they are now, and only the host changes the setting" {
  play(() => {
    (ann, bo, cy) = (joined("ann"), joined("bo"), joined("cy"))
    id = open_table(ann, [])
    ann.send(Server.hosting.set_auto_start(id, 3))
    bo.send(Server.hosting.sit_down(id))
    bo.send(Server.hosting.leave(id))
    cy.send(Server.hosting.sit_down(id))
    expect is_table(ann, id)
    expect cy.send(Server.hosting.set_auto_start(id, 2)) fails e
      and e.message == "Only the host can do that."

    ann.send(Server.hosting.set_auto_start(id, none))
    bo.send(Server.hosting.sit_down(id))
    expect is_table(ann, id)
    ann.send(Server.hosting.set_auto_start(id, 2))
    expect names_at(ann, id) == ["ann", "cy", "bo"] and play_at(ann, id).player_count == 3
    for count in [none, some(2), some(3), some(4)] {
      expect ann.send(Server.hosting.set_auto_start(id, count)) fails e
        and e.message == "That game has already started."
    }
  })
}

test "seating a computer starts a table, its rematch is set to Off, and a host can start that by hand" {
  play(() => {
    ann = joined("ann")
    id = new_table(ann)
    ann.send(Server.hosting.set_auto_start(id, 2))
    ann.send(Server.hosting.seat(id, :computer(:fermat)))
    expect play_at(ann, id).turn() == 0
    ann.send(Server.playing.resign(id))

    again = ann.send(Server.hosting.rematch(id))
    expect is_table(ann, again) and names_at(ann, again) == ["Fermat", "ann"]
    expect shown(ann, again).auto_start is none
    ann.send(Server.hosting.set_auto_start(again, 4))
    expect is_table(ann, again)
    start_game(ann, again)
    expect play_at(ann, again).player_count == 2
  })
}

type Answer = accepts | declines | is_unseated

test "a table that has enough players waits for an invitation, and starts once that's settled" {
  answer = each(Answer.accepts, :declines, :is_unseated)
  play(() => {
    (ann, (bo, bo_id), cy) = (joined("ann"), invited("bo"), joined("cy"))
    id = open_table(ann, [])
    ann.send(Server.hosting.set_auto_start(id, 2))
    ann.send(Server.hosting.seat(id, :member(bo_id)))
    expect is_table(ann, id)
    cy.send(Server.hosting.sit_down(id))
    expect is_table(ann, id)
    match answer {
      :accepts => bo.send(Server.hosting.accept(id))
      :declines => bo.send(Server.hosting.leave(id))
      :is_unseated => ann.send(Server.hosting.unseat(id, :member(bo_id)))
    }

    expect not is_table(ann, id)
    expect names_at(ann, id).join(" ") == if answer is :accepts { "ann bo cy" } else { "ann cy" }
  })
}

test "a table starts by itself even if its host has been disabled" {
  play(() => {
    ((ann, ann_id), bo) = (invited("ann"), joined("bo"))
    id = open_table(ann, [])
    ann.send(Server.hosting.set_auto_start(id, 2))
    signed_in("admin").send(Server.people.set_disabled(ann_id, true))
    bo.send(Server.hosting.sit_down(id))
    expect play_at(bo, id).player_count == 2
  })
}
