// The list of other people's open games, on the first screen.
import random
import test_tabs { css }
import server/scenarios { TestClient, becomes_true, wait }
import ../share/computers { Computer }
import ./account { joined }
import ./game { Player }
import ./helpers { claim_point, later_table, start_game }
import ./hosting
import ./main { play }
import ./playing

with scenarios, test_tabs

const titles = "#open h3"

fn computers(count: Int) -> List<Player> {
  Computer.all[..count].map(computer => Player.computer(computer))
}

test "tables with a free seat come before twelve games that started later" {
  play(() => {
    (ann, bo, cy) = (joined("ann"), joined("bo"), joined("cy"))
    _ = later_table(cy, "Cy's")
    _ = later_table(bo, "Bo's", computers(1))
    _ = later_table(bo, "Private", is_open: false)
    start_game(ann, later_table(ann, "Private", computers(1), is_open: false))
    ids = List.filled_by(12, i => later_table(ann, "{i + 1}", computers(1)))
    for id in ids { start_game(ann, id) }
    claim_point(ann, ids[0], 1, 1)

    tab = joined("di").open_tab("/")
    expect tab.texts(css(titles))
      == ["Bo's", "Cy's", "1", "12", "11", "10", "9", "8", "7", "6", "5", "4"]
    tab.click("More open games")
    expect tab.texts(css(titles)) == ["3", "2"] and not tab.is_visible("More open games")
  })
}

test "a later page whose games have gone still leads back to the first" {
  play(() => {
    ann = joined("ann")
    ids = List.filled_by(13, i => later_table(ann, "{i}"))
    tab = joined("di").open_tab("/")
    tab.click("More open games")
    expect tab.texts(css(titles)) == ["0"]
    ann.send(Server.hosting.delete(ids[0]))
    expect becomes_true(5s, () => tab.is_visible("There are no more."))
    tab.click("First open games")
    expect tab.count(css(titles)) == 12 and not tab.is_visible("More open games")
  })
}

type Fate = waiting | full | freed | started | finished | private | joined_by_reader

test "the pages have every open game once, with the free seats first, however many there are" {
  (count, seed) = each((12, 1), (25, 2), (60, 3), (60, 4))
  play(() => {
    (hosts, di) = (["ann", "bo", "cy"].map(name => joined(name)), joined("di"))
    var rng = random.new(seed), with_room = List<Text>(), others = List<Text>()
    var to_start = List<(Int, Text)>()
    for i in 0..count {
      (host, fate) = (hosts[i % 3], Fate.all[rng.below(Fate.all.size)])
      rival_count = match fate {
        :full | :freed => 3
        :started | :finished => 1
        else => rng.between(0, 2)
      }

      id = later_table(host, "{i}", computers(rival_count), is_open: fate != :private)
      match fate {
        :waiting => with_room.push("{i}")
        :full => others.push("{i}")
        :freed => {
          host.send(Server.hosting.unseat(id, :computer(:gauss)))
          with_room.push("{i}")
        }
        :started => to_start.insert(rng.below(to_start.size + 1), (i, id))
        :finished => {
          start_game(host, id)
          host.send(Server.playing.resign(id))
        }
        :private => {}
        :joined_by_reader => di.send(Server.hosting.sit_down(id))
      }
    }

    for (i, id) in to_start {
      wait(1s)
      start_game(hosts[i % 3], id)
      others.push("{i}")
    }

    tab = di.open_tab("/")
    var pages = [tab.texts(css(titles))].list()
    while tab.is_visible("More open games") {
      wait(1s)
      tab.click("More open games")
      pages.push(tab.texts(css(titles)))
    }

    expected = with_room.reversed() + others.reversed()
    expect pages == expected.chunks(12).map(page => page.list())
  })
}
