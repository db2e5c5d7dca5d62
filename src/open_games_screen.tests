// The list of other people's open games, on the first screen.
import random
import test_tabs { css }
import server/scenarios { TestClient, becomes_true, wait }
import ../share/computers { Computer }
import ./account { joined }
import ./game { Title }
import ./helpers { claim_point, small_board, start_game }
import ./hosting
import ./main { play }
import ./playing

with scenarios, test_tabs

const titles = "#open h3"

// The host has the first seat, and computers have the others that are taken.
pub fn table_of(host: TestClient, title: Str, seats_taken: Int, is_open: Bool = true) -> Text {
  wait(1s)
  id = host.send(
    Server.hosting.create(Title.of(title) else panic("that's short"), small_board, :single)
  )
  host.send(Server.hosting.set_open(id, is_open))
  for computer in Computer.all[..seats_taken - 1] {
    host.send(Server.hosting.seat(id, :computer(computer)))
  }

  id
}

test "tables with a free seat come before twelve games that started later" {
  play(() => {
    (ann, bo, cy) = (joined("ann"), joined("bo"), joined("cy"))
    _ = table_of(cy, "Cy's", 1)
    _ = table_of(bo, "Bo's", 2)
    _ = table_of(bo, "Private", 1, is_open: false)
    start_game(ann, table_of(ann, "Private", 2, is_open: false))
    ids = List.filled_by(12, i => table_of(ann, "{i + 1}", 2))
    for id in ids { start_game(ann, id) }
    claim_point(ann, ids[0], 1, 1)

    tab = joined("di").open_tab("/")
    expect tab.texts(css(titles))
      == ["Bo's", "Cy's", "1", "12", "11", "10", "9", "8", "7", "6", "5", "4"]
    tab.click("More open games")
    expect tab.texts(css(titles)) == ["3", "2"] and not tab.is_visible("More open games")
  })
}

test "a later page whose games have gone still leads back to the first" {
  play(() => {
    ann = joined("ann")
    ids = List.filled_by(13, i => table_of(ann, "{i}", 1))
    tab = joined("di").open_tab("/")
    tab.click("More open games")
    expect tab.texts(css(titles)) == ["0"]
    ann.send(Server.hosting.delete(ids[0]))
    expect becomes_true(5s, () => tab.is_visible("There are no more."))
    tab.click("First open games")
    expect tab.count(css(titles)) == 12 and not tab.is_visible("More open games")
  })
}

type Fate = waiting | full | freed | started | finished | private | joined_by_reader

test "the pages have every open game once, with the free seats first, however many there are" {
  (count, seed) = each((12, 1), (25, 2), (60, 3), (60, 4))
  play(() => {
    (hosts, di) = (["ann", "bo", "cy"].map(name => joined(name)), joined("di"))
    var rng = random.new(seed), with_room = List<Text>(), others = List<Text>()
    var to_start = List<(Int, Text)>()
    for i in 0..count {
      (host, fate) = (hosts[i % 3], Fate.all[rng.below(Fate.all.size)])
      seats_taken = match fate {
        :full | :freed => 4
        :started | :finished => 2
        else => rng.between(1, 3)
      }

      id = table_of(host, "{i}", seats_taken, is_open: fate != :private)
      match fate {
        :waiting => with_room.push("{i}")
        :full => others.push("{i}")
        :freed => {
          host.send(Server.hosting.unseat(id, :computer(:gauss)))
          with_room.push("{i}")
        }
        :started => to_start.insert(rng.below(to_start.size + 1), (i, id))
        :finished => {
          start_game(host, id)
          host.send(Server.playing.resign(id))
        }
        :private => {}
        :joined_by_reader => di.send(Server.hosting.sit_down(id))
      }
    }

    for (i, id) in to_start {
      wait(1s)
      start_game(hosts[i % 3], id)
      others.push("{i}")
    }

    tab = di.open_tab("/")
    var pages = [tab.texts(css(titles))].list()
    while tab.is_visible("More open games") {
      wait(1s)
      tab.click("More open games")
      pages.push(tab.texts(css(titles)))
    }

    expected = with_room.reversed() + others.reversed()
    expect pages == expected.chunks(12).map(page => page.list())
  })
}
