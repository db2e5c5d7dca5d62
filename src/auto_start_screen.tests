// A table that starts by itself, through the page.
import test_tabs { BrowserTab, css }
import time
import server/scenarios { becomes_true, kill, start, wait }
import ./account { joined }
import ./helpers { names_at, open_table, play_at, shown }
import ./hosting
import ./main { play }
import ./people { invited }
import ./playing
import ./screen_helpers { comes_to_say }

with scenarios, test_tabs

fn notes(tab: BrowserTab) -> List<Text> { tab.texts(css(".auto-start")) }

fn chosen(tab: BrowserTab) -> List<Text> { tab.texts(css(".segmented [aria-pressed=true]")) }

// A scene starts on a Monday, just after 09:00.
fn wait_until(moment: Str) {
  wait((time.parse(moment) else panic("that's a time")) - Clock.now())
}

test "a series starts while its host is away, and her three days begin then" {
  play(() => {
    (bo, cy) = (joined("bo"), joined("cy"))
    host = joined("ann").open_tab("/new")
    host.click("Set up the table")
    id = Text(host.address().strip_prefix("/games/") else panic("that's a table"))
    host.click("Open table")
    host.click("3 players")
    host.click("Sign out")
    expect becomes_true(5s, () => host.is_visible("Sign in"))
    host.close()

    guest = bo.open_tab("/")
    expect guest.texts(css("#open .auto-start")) == ["Starts by itself at 3 players"]
    guest.click(css(".game"))
    guest.click("Take a seat")
    expect guest.is_visible("Leave the table") and notes(guest) == ["Starts by itself at 3 players"]
    kill()
    start([])

    wait_until("2027-03-05T12:00:00Z")
    cy.send(Server.hosting.sit_down(id))
    expect comes_to_say(guest, "ann's turn") and guest.is_visible("Round 1 of 3")
    expect guest.texts(css(".player strong")) == ["ann", "bo (you)", "cy"]
    guest.click("Games")
    expect guest.count(css(".game")) == 1 and notes(guest).is_empty()
    guest.close()

    wait_until("2027-03-08T11:59:00Z")
    expect bo.send(Server.playing.drop_idle(id, 0)) fails e
      and e.message == "They haven't kept you waiting for three days."
    wait_until("2027-03-08T12:00:01Z")
    bo.send(Server.playing.drop_idle(id, 0))
    expect play_at(bo, id).resigned == [0]
  })
}

test "everyone sees the host's setting as it changes, and only the host is offered the choice" {
  play(() => {
    (ann, bo) = (joined("ann"), joined("bo"))
    id = open_table(ann, [copy bo])
    (host, guest) = (ann.open_tab("/games/{id}"), bo.open_tab("/games/{id}"))
    watcher = joined("cy")
    tabs = [
      copy host,
      copy guest,
      watcher.open_tab("/games/{id}"),
      watcher.open_tab("/"),
      ann.open_tab("/"),
    ]
    expect host.texts(css(".segmented button")) == ["Off", "2 players", "3 players", "4 players"]
    expect chosen(host) == ["Off"] and not guest.is_visible("Start by itself")
    for choice in ["4 players", "Off", "3 players"] {
      host.click(choice)
      wait(2s)
      expect chosen(host) == [choice]
      expect guest.is_visible("Waiting for ann to start the game.") == (choice == "Off")
      for tab in tabs {
        expect notes(tab).join("")
          == if choice == "Off" { "" } else { "Starts by itself at {choice}" }
      }
    }

    host.click("2 players")
    expect comes_to_say(host, "Your turn") and comes_to_say(guest, "ann's turn")
    expect not host.is_visible("Start by itself")
  })
}

test "a table says that it also waits for an acceptance, and that starts it" {
  play(() => {
    (ann, (bo, bo_id)) = (joined("ann"), invited("bo"))
    id = open_table(ann, [])
    ann.send(Server.hosting.set_auto_start(id, 2))
    ann.send(Server.hosting.seat(id, :member(bo_id)))
    guest = bo.open_tab("/")
    expect notes(guest) == ["Starts by itself at 2 players, once all have accepted"]
    guest.click(css(".game"))
    expect notes(guest) == ["Starts by itself at 2 players, once all have accepted"]
    guest.click("Accept the seat")
    expect comes_to_say(guest, "ann's turn")
  })
}

test "a guest who is too late for the last seat is told so, and watches" {
  play(() => {
    (ann, bo) = (joined("ann"), joined("bo"))
    id = open_table(ann, [])
    ann.send(Server.hosting.set_auto_start(id, 2))
    tab = joined("cy").open_tab("/games/{id}")
    tab.set_network(:late_request(2s))
    tab.click("Take a seat")
    bo.send(Server.hosting.sit_down(id))
    expect becomes_true(10s, () => tab.is_visible("That game has already started."))
    expect comes_to_say(tab, "ann's turn") and tab.texts(css(".player strong")) == ["ann", "bo"]
  })
}

test "the guest whose seat starts the game isn't told that they're too late, whatever the network does" {
  play(() => {
    ann = joined("ann")
    id = open_table(ann, [])
    ann.send(Server.hosting.set_auto_start(id, 2))
    tab = joined("bo").open_tab("/games/{id}")
    tab.set_network(each(:lost_request(1), :lost_reply(1), :repeat(5s)))
    tab.click("Take a seat")
    for _ in 0..20 {
      wait(1s)
      expect not tab.is_visible("That game has already started.")
    }

    expect comes_to_say(tab, "ann's turn") and names_at(ann, id) == ["ann", "bo"]
  })
}

test "a choice that's held up doesn't overtake the host's later ones" {
  play(() => {
    ann = joined("ann")
    id = open_table(ann, [])
    host = ann.open_tab("/games/{id}")
    host.set_network(each(:late_request(5s), :lost_request(1), :lost_reply(1), :repeat(5s)))
    for choice in ["4 players", "Off", "2 players", "4 players"] {
      host.click(choice)
      expect chosen(host) == [choice]
    }

    wait(45s)
    expect shown(ann, id).auto_start == 4 and chosen(host) == ["4 players"]
  })
}
