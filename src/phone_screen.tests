// The longest names have to fit on a phone.
import test_tabs { BrowserTab, css }
import server/scenarios { becomes_true, wait }
import ../share/board { Board }
import ./account { joined }
import ./game { Title }
import ./helpers {
  claim_point, in_order, new_table, open_table, start_game, started_series, take_turns,
}
import ./hosting
import ./main { play }
import ./people { invited }
import ./playing
import ./screen_helpers { scores, standings, totals }

with scenarios, test_tabs

fn longest_title(piece: Str) -> Title {
  Title.of(piece.repeat(60 / piece.char_count())) else panic("that's short enough")
}

fn fits(tab: BrowserTab, width: Int) -> Bool {
  not tab.overflows_horizontally(css("html, main, [role=alert]"))
    and tab.bounding_boxes(css("h1, h3"))
      .all(box => 0.0 <= box.x and box.x + box.width <= F64(width))
}

test "a game that's named with 60 Ws fits on the first screen, at its table, and once it starts" {
  play(() => {
    (ann, title) = (joined("ann"), longest_title("W"))
    id = new_table(ann, [:computer(:fermat)], title: title)
    tab = ann.open_tab("/")
    tab.resize(390, 800)
    expect tab.texts(css("h3")) == [title] and fits(tab, 390)
    tab.visit("/games/{id}")
    expect tab.texts(css("h1")) == [title] and fits(tab, 390)
    start_game(ann, id)
    expect becomes_true(5s, () => tab.is_visible("Your turn")) and fits(tab, 390)
  })
}

// Both the first screen and the game's own, as each of these people sees them.
fn expect_all_to_fit(tabs: [BrowserTab], id: Str) {
  for tab in tabs {
    for address in ["/", "/games/{id}"] {
      tab.visit(address)
      for width in [900, 390, 320] {
        tab.resize(width, 800)
        expect fits(tab, width)
      }
    }
  }
}

test "the longest names of games and members fit at every stage, for everyone who sees them" {
  set_time_limit(5m)
  (piece, is_series) = each(("W", false), ("WWWWW ", false), ("\u{fdfd}", false), ("W", true))
  title = longest_title(piece)
  play(() => {
    (host, (guest, guest_id)) = (joined("W".repeat(30)), invited("m".repeat(30)))
    id = new_table(
      host,
      [:member(guest_id)],
      title: title,
      format: if is_series { :series } else { :single },
      is_open: true,
    )
    host.send(Server.hosting.set_auto_start(id, 4))
    tabs = [host.open_tab("/"), guest.open_tab("/"), joined("cy").open_tab("/")]
    expect_all_to_fit(tabs, id)
    tabs[0].click("Start the game")
    expect tabs[0].screen().contains("to accept a seat.") and fits(tabs[0], 320)

    guest.send(Server.hosting.accept(id))
    start_game(host, id)
    claim_point(host, id, 1, 1)
    for tab in tabs { tab.close() }
    wait(73h)
    later = [host.open_tab("/"), guest.open_tab("/")]
    expect_all_to_fit(later, id)

    guest.send(Server.playing.resign(id))
    expect_all_to_fit(later, id)
  })
}

test "the standings of four players with the longest names fit, with every number in view" {
  set_time_limit(2m)
  play(() => {
    names = ["W", "M", "G", "Q"].map(letter => letter.repeat(30))
    players = names.map(name => joined(name))
    id = started_series(players)
    tab = players[0].open_tab("/")
    take_turns(players, id, in_order + in_order + in_order)
    expect_all_to_fit([copy tab], id)
    take_turns(players, id, in_order)
    expect_all_to_fit([copy tab], id)

    expect tab.texts(css(".headline"))
      == ["{names[0]}, {names[1]}, {names[2]} and {names[3]} share the win with totals of 6"]
    expect standings(tab) == [
      "{names[0]}|3|1|1|1|6",
      "{names[1]}|1|3|1|1|6",
      "{names[2]}|1|1|3|1|6",
      "{names[3]}|1|1|1|3|6",
    ]
    expect_standings_in_view(tab)
  })
}

test "the standings of a whole series on the largest board fit, with every number in view" {
  set_time_limit(2m)
  play(() => {
    players = ["W", "M", "G", "Q"].map(letter => joined(letter.repeat(30)))
    id = open_table(
      players[0],
      players[1..],
      board: Board { shape: :square, reach: 9 },
      format: :series,
    )
    start_game(players[0], id)
    take_turns(players, id, List.filled_by(4 * 27, turn => turn % 27))
    tab = players[0].open_tab("/games/{id}")
    expect_standings_in_view(tab)
  })
}

fn expect_standings_in_view(tab: BrowserTab) {
  for width in [900, 390, 320] {
    tab.resize(width, 800)
    expect not tab.overflows_horizontally(css(".standings div, .standings th, .standings td"))
    expect not tab.overflows_horizontally(css(".scores, .scores li, .figure"))
    boxes = tab.bounding_boxes(css(".standings td"))
    expect boxes.size == 24 and boxes.all(box => 0.0 <= box.x and box.x + box.width <= F64(width))
  }
}

test "four players' scores and totals can be read at the top, with no scrolling" {
  set_time_limit(2m)
  title = each(Title("Friday"), longest_title("W"))
  play(() => {
    players = ["W", "M", "G", "Q"].map(letter => joined(letter.repeat(30)))
    id = open_table(players[0], players[1..], title: title, format: :series)
    start_game(players[0], id)
    take_turns(players, id, in_order)
    tab = players[0].open_tab("/games/{id}")
    for width in [1280, 390, 320] {
      tab.resize(width, 800)
      expect scores(tab) == ["0", "0", "0", "0"] and totals(tab) == ["3", "1", "1", "1"]
      expect fits(tab, width) and not tab.overflows_horizontally(css(".scores li, .figure"))

      // On a phone, the links cover the bottom of the screen.
      links = tab.bounding_box(css(".shell > header nav"))
      bottom = if links.y > 400.0 { links.y } else { 800.0 }
      boxes = tab.bounding_boxes(css(".figure > *"))
      expect boxes.size == 16
      for box in boxes {
        expect 0.0 <= box.x and box.x + box.width <= F64(width)
        expect 0.0 <= box.y and box.y + box.height <= bottom
      }
    }
  })
}
