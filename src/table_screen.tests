// Choosing a board and seating players, through the page.
import test_tabs { css, open_tab }
import server/scenarios { becomes_true, wait }
import ./account { UserName, join_by_form, joined, signed_in }
import ./helpers { names_at, new_table, open_table, shown, start_game }
import ./main { play }
import ./hosting
import ./lobby
import ./people
import ./people { invited }

with scenarios, test_tabs

test "the preview follows the host's choices, and the table gets that board" {
  play(() => {
    tab = joined("ann").open_tab("/new")
    tab.click("Square")
    tab.type("Size", "4")
    expect tab.texts(css("figcaption")) == ["9 × 9 square with 81 points and 8 primes to claim."]
    tab.click("Quarter")
    tab.click("1 + i stays wild")
    tab.type("Name of the game", " ")
    tab.click("Set up the table")
    expect tab.is_visible("Give the game a name of up to 60 characters.")

    tab.type("Name of the game", "Lunch")
    tab.click("Set up the table")
    expect tab.texts(css("h1")) == ["Lunch"] and tab.is_disabled("Start the game")
    expect tab.texts(css("figcaption"))
      == ["5 × 5 quarter with 25 points and 7 primes to claim. 1 + i stays wild."]

    // Those seven have a dot each, and so does 3i, which is a rotation of 3.
    expect tab.attribute(css(".primes"), "d")
      == "M15 5h0M5 15h0M25 15h0M15 25h0M35 25h0M25 35h0M45 35h0M35 45h0"
  })
}

test "a host seats a member and two computers, reorders them, and unseats one" {
  play(() => {
    (ann, bo) = (joined("ann"), joined("bo"))
    id = open_table(ann, [])
    tab = ann.open_tab("/games/{id}")
    tab.type("Seat a member", "b")
    tab.press("enter")
    tab.click("Seat Gauss")
    tab.click("Seat Fermat")
    expect tab.texts(css(".seat strong")) == ["ann", "bo", "Gauss", "Fermat"]
    expect not tab.is_visible("Seat Germain")

    tab.drag(css(".seat strong", text: "Fermat"), css(".seat strong", text: "ann"))
    wait(1s)
    tab.click("Unseat Gauss")
    expect names_at(bo, id) == ["Fermat", "ann", "bo"]
    expect tab.texts(css(".seat strong")) == ["Fermat", "ann", "bo"]
    expect tab.texts(css(".seat:has(small) strong")) == ["Fermat"]  // It says who opens.
  })
}

test "a friend follows an open table's link, takes a seat, and leaves" {
  play(() => {
    host = joined("ann").open_tab("/new")
    host.click("Set up the table")
    guest = joined("bo").open_tab(host.address())
    expect guest.is_visible("That game has been deleted, or you don't have a seat at it.")

    host.click("Open table")
    host.click("Copy its link")
    expect host.copied() is some(link)
      and link.starts_with("http")
      and link.ends_with(host.address())
    guest.reload()
    guest.click("Take a seat")
    expect becomes_true(2s, () => host.texts(css(".seat strong")) == ["ann", "bo"])
    expect not guest.is_visible("Start the game") and not guest.is_visible("Unseat ann")
    guest.click("Leave the table")
    guest.click("Leave")
    expect guest.address() == "/"
    expect becomes_true(2s, () => host.texts(css(".seat strong")) == ["ann"])
  })
}

test "a visitor who follows a table's link joins, and lands at that table" {
  play(() => {
    tab = open_tab("/games/{open_table(joined("ann"), [])}")
    expect tab.is_visible("See how it's played.") and not tab.is_visible("Friday")
    join_by_form(tab, "bo")
    tab.click("Take a seat")
    expect tab.texts(css(".seat strong")) == ["ann", "bo"]
  })
}

test "a guest whose request for a seat arrives after the start is told so" {
  play(() => {
    ann = joined("ann")
    id = open_table(ann, [joined("bo")])
    tab = joined("cy").open_tab("/games/{id}")
    tab.set_network(:late_request(2s))
    tab.click("Take a seat")
    start_game(ann, id)
    expect becomes_true(10s, () => tab.is_visible("That game has already started."))
  })
}

test "a host deletes a table, once they've confirmed it" {
  play(() => {
    ann = joined("ann")
    tab = ann.open_tab("/games/{open_table(ann, [])}")
    tab.click("Delete table")
    tab.click("Delete")
    expect tab.address() == "/" and ann.send(Server.lobby.unfinished()).is_empty()
  })
}

test "a host who types a member's whole name seats that member" {
  play(() => {
    ann = joined("ann")
    for name in [
      "Ahmed", "Alfred", "Alfredo", "Bedelia", "Benedict", "Cedric", "Creed", "Dede", "Ed",
    ] {
      _ = joined(name)
    }

    id = open_table(ann, [])
    tab = ann.open_tab("/games/{id}")
    tab.type("Seat a member", "Ed")
    tab.press("enter")
    expect names_at(ann, id) == ["ann", "Ed"]
  })
}

test "one guest accepts and another declines, while the host and a watcher see who hasn't" {
  play(() => {
    (ann, (bo, bo_id), (cy, cy_id)) = (joined("ann"), invited("bo"), invited("cy"))
    id = new_table(ann, [:member(bo_id), :member(cy_id), :computer(:gauss)], is_open: true)
    (host, watcher) = (ann.open_tab("/games/{id}"), joined("di").open_tab("/games/{id}"))
    unanswered = css(".seat:has(.warning) strong")
    expect host.texts(unanswered) == ["bo", "cy"] and watcher.texts(unanswered) == ["bo", "cy"]
    expect not watcher.is_visible("Accept the seat")
    host.click("Start the game")
    expect host.is_visible("Waiting for bo and cy to accept a seat.")

    guest = bo.open_tab("/games/{id}")
    guest.click("Accept the seat")
    expect guest.is_visible("Waiting for ann to start the game.")
    expect guest.is_visible("Leave the table")
    expect becomes_true(2s, () => watcher.texts(unanswered) == ["cy"])

    cy.open_tab("/games/{id}").click("Decline")
    expect becomes_true(2s, () => host.texts(css(".seat strong")) == ["ann", "bo", "Gauss"])
    wait(1s)
    host.click("Start the game")
    expect becomes_true(2s, () => guest.is_visible("ann's turn"))
  })
}

test "a host gets a series unless they choose a single game, and its table and invitation say so" {
  is_series = each(true, false)
  play(() => {
    (host, bo) = (joined("ann").open_tab("/new"), joined("bo"))
    if not is_series { host.click("Single game") }
    host.click("Set up the table")
    host.type("Seat a member", "bo")
    host.press("enter")
    expect host.screen().contains("This is a series.") == is_series

    guest = bo.open_tab("/")
    expect guest.is_visible("Invitation from ann") and guest.is_visible("Series") == is_series
    guest.click(css(".game"))
    expect guest.screen().contains("Accepting a seat accepts every round.") == is_series
    guest.click("Accept the seat")
    wait(2s)
    host.click("Start the game")
    expect host.is_visible("Your turn") and host.is_visible("Round 1 of 2") == is_series
    expect host.count(css(".standings")) == if is_series { 1 } else { 0 }
  })
}

test "a host can't move a guest who has left, and can't start once she has unseated herself" {
  play(() => {
    (ann, bo) = (joined("Ann"), joined("Bo"))
    id = open_table(ann, [copy bo])
    seats = shown(ann, id).players.map(seated => seated.player)
    tab = ann.open_tab("/games/{id}")
    bo.send(Server.hosting.leave(id))
    expect ann.send(Server.hosting.reorder(id, seats[1], seats[0])) fails e
      and e.message == "They've left the table."

    tab.click("Unseat Ann")
    expect tab.is_visible("Nobody has a seat yet.") and tab.is_disabled("Start the game")
  })
}

test "a member who finds a table full is offered no seat, and watches the game" {
  play(() => {
    ann = joined("Ann")
    id = open_table(ann, [joined("Bo"), joined("Cy"), joined("Di")])
    tab = joined("Ed").open_tab("/games/{id}")
    expect tab.is_visible("The seats are all taken, but you can stay and watch.")
    expect not tab.is_visible("Take a seat")

    start_game(ann, id)
    expect becomes_true(2s, () => tab.has_text(css("main"), "You're watching."))
    expect not tab.is_visible("Resign")
  })
}

test "a host's search offers the first eight members who match, or says that none does" {
  play(() => {
    (ann, admin) = (joined("Ann"), signed_in("admin"))
    letters = ["A", "B", "C", "D", "E", "F", "G", "H", "I", "J"]
    for letter in letters.reversed() {
      admin.send(Server.people.invite(UserName("Pat {letter}"), "{letter}@example.com", :member))
    }

    (tab, offered) = (ann.open_tab("/games/{open_table(ann, [])}"), css("[role=option]"))
    tab.type("Seat a member", "Pat")
    expect tab.texts(offered) == letters[..8].map(letter => "Pat {letter}")
    tab.type("Seat a member", "Pat J")
    expect tab.texts(offered) == ["Pat J"]
    tab.type("Seat a member", "Zed")
    expect tab.is_visible("Nobody by that name. Open the table, and send them its link.")
  })
}
