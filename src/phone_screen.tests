// The longest names have to fit on a phone.
import test_tabs { BrowserTab, css }
import server/scenarios { becomes_true, wait }
import ./account { joined }
import ./game { Title }
import ./helpers { claim_point, small_board, start_game }
import ./hosting
import ./main { play }
import ./people { invited }
import ./playing

with scenarios, test_tabs

fn longest_title(piece: Str) -> Title {
  Title.of(piece.repeat(60 / piece.char_count())) else panic("that's short enough")
}

fn fits(tab: BrowserTab, width: Int) -> Bool {
  not tab.overflows_horizontally(css("html, main, [role=alert]"))
    and tab.bounding_boxes(css("h1, h3"))
      .all(box => 0.0 <= box.x and box.x + box.width <= F64(width))
}

test "a game that's named with 60 Ws fits on the first screen, at its table, and once it starts" {
  play(() => {
    (ann, title) = (joined("ann"), longest_title("W"))
    id = ann.send(Server.hosting.create(title, small_board, :single))
    ann.send(Server.hosting.seat(id, :computer(:fermat)))
    tab = ann.open_tab("/")
    tab.resize(390, 800)
    expect tab.texts(css("h3")) == [title] and fits(tab, 390)
    tab.visit("/games/{id}")
    expect tab.texts(css("h1")) == [title] and fits(tab, 390)
    start_game(ann, id)
    expect becomes_true(5s, () => tab.is_visible("Your turn")) and fits(tab, 390)
  })
}

// Both the first screen and the game's own, as each of these people sees them.
fn expect_all_to_fit(tabs: [BrowserTab], id: Str) {
  for tab in tabs {
    for address in ["/", "/games/{id}"] {
      tab.visit(address)
      for width in [900, 390, 320] {
        tab.resize(width, 800)
        expect fits(tab, width)
      }
    }
  }
}

test "the longest names of games and members fit at every stage, for everyone who sees them" {
  set_time_limit(2m)
  title = longest_title(each("W", "WWWWW ", "\u{fdfd}"))
  play(() => {
    (host, (guest, guest_id)) = (joined("W".repeat(30)), invited("m".repeat(30)))
    id = host.send(Server.hosting.create(title, small_board, :single))
    host.send(Server.hosting.set_open(id, true))
    host.send(Server.hosting.seat(id, :member(guest_id)))
    tabs = [host.open_tab("/"), guest.open_tab("/"), joined("cy").open_tab("/")]
    expect_all_to_fit(tabs, id)
    tabs[0].click("Start the game")
    expect tabs[0].screen().contains("to accept a seat.") and fits(tabs[0], 320)

    guest.send(Server.hosting.accept(id))
    start_game(host, id)
    claim_point(host, id, 1, 1)
    for tab in tabs { tab.close() }
    wait(73h)
    later = [host.open_tab("/"), guest.open_tab("/")]
    expect_all_to_fit(later, id)

    guest.send(Server.playing.resign(id))
    expect_all_to_fit(later, id)
  })
}
