import unicode
import server/scenarios { TestClient, wait }
import ./account { UserName, joined, signed_in }
import ./helpers { expect_hidden, new_table, open_table, started_game }
import ./main { play }
import ./people { invited }
import ./hosting
import ./playing

with scenarios

fn ids(listed: [GameView]) -> List<Text> { listed.map(game => game.id) }

test "each game is in the right list for each person" {
  play(() => {
    (ann, bo, cy) = (joined("ann"), joined("bo"), joined("cy"))
    private = new_table(ann)
    ann.send(Server.hosting.leave(private))
    (running, over) = (started_game(ann, [copy bo]), started_game(ann, [copy bo]))
    bo.send(Server.playing.resign(over))

    expect ids(ann.send(Server.lobby.unfinished())) == [running, private]
    expect ids(bo.send(Server.lobby.unfinished())) == [running]
    expect ids(bo.send(Server.lobby.finished(none)).games) == [over]
    expect bo.send(Server.lobby.open_games(none)).games.is_empty()
    expect ids(cy.send(Server.lobby.open_games(none)).games) == [running]
    expect cy.send(Server.lobby.unfinished()).is_empty()
    expect cy.send(Server.lobby.finished(none)).games.is_empty()
  })
}

test "finished games come in pages, by when they ended" {
  play(() => {
    (ann, bo) = (joined("ann"), joined("bo"))
    begun = List.filled_by(13, _ => started_game(ann, [copy bo]))
    for id in begun.reversed() {
      wait(1s)
      bo.send(Server.playing.resign(id))
    }

    first = ann.send(Server.lobby.finished(none))
    second = ann.send(Server.lobby.finished(first.next))
    expect ids(first.games) + ids(second.games) == begun
    expect second.games.size == 1 and second.next is none
  })
}

fn suggested(host: TestClient, id: Str, text: Str) -> List<Text> {
  host.send(Server.lobby.find_members(id, text)).map(found => found.name)
}

test "a host isn't offered someone who is seated, or has been disabled" {
  play(() => {
    (ann, _, (_, leaver_id)) = (joined("ann"), joined("Hanna"), invited("annie"))
    id = open_table(ann, [])
    expect suggested(ann, id, "ANN") == ["annie", "Hanna"]
    signed_in("admin").send(Server.people.set_disabled(leaver_id, true))
    expect suggested(ann, id, "") == ["Admin", "Hanna"]
  })
}

test "any member is the first to be offered for their own name, whoever else has joined" {
  play(() => {
    // Each short name is inside many others, and some differ only by an accent.
    letters: [Str] = ["b", "á", "a"]
    var names = List<Text>()
    for first in letters {
      names.push(first)
      for second in letters {
        names.extend(["{first}{second}", " {first}  {second}"])
        for third in letters { names.push("{first}{second}{third}") }
      }
    }

    (admin, host) = (signed_in("admin"), joined("host"))
    for i, name in names {
      valid_name = UserName.of(name) else panic("that's short enough")
      admin.send(Server.people.invite(valid_name, "n{i}@example.com", :member))
    }

    id = open_table(host, [])
    for name in names {
      as_drawn = unicode.words(name).join(" ")
      for typed in [copy as_drawn, unicode.upper(as_drawn), "{as_drawn} "] {
        expect suggested(host, id, typed).first() == name
      }
    }
  })
}

test "a member is offered before the copies of their name that an earlier release saved" {
  var db = State {}
  db.names.put("1", "Ann L\u{200a}ee")
  db.names.put("2", "Ann Lee\u{2800}")
  db.names.put("3", "Ann Lee")
  expect named_like(db, each("Ann", "ann lee"))[0].0 == "3"
}

// privacy.stet proves this of the other calls that take a game's id.
test "a stranger who searches at a private table is answered as if it weren't there" {
  play(() => {
    (ann, bo) = (joined("ann"), joined("bo"))
    text = each("", "ann", "a".repeat(501))
    expect_hidden(bo, ann, new_table(ann), game => Server.lobby.find_members(game, text))
  })
}
