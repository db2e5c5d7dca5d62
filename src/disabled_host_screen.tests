// What becomes of a member's games while they're disabled.
import test_tabs { css }
import server/scenarios { becomes_true, wait }
import ./account { joined, signed_in }
import ./helpers { later_table, names_at, new_table, start_game }
import ./hosting
import ./main { play }
import ./people
import ./people { invited }
import ./screen_helpers { cell }

with scenarios, test_tabs

const open_titles = "#open h3"

fn set_disabled(id: Str, is_disabled: Bool) {
  signed_in("admin").send(Server.people.set_disabled(id, is_disabled))
}

fn twelve_newest(host: Str, count: Int) -> List<Text> {
  List.filled_by(12, i => "{host} {count - i}")
}

test "a disabled host's tables and invitation leave an open first screen at once, and come back" {
  play(() => {
    ((ann, ann_id), (bo, bo_id), cy) = (invited("ann"), invited("bo"), joined("cy"))
    for i in 1..=13 { _ = later_table(cy, "Cy {i}") }
    for i in 1..=19 { _ = later_table(bo, "Bo {i}") }
    _ = later_table(bo, "Bo 20", [:member(ann_id)], is_open: false)
    tab = ann.open_tab("/")
    expect tab.is_visible("Invitation from bo")

    set_disabled(bo_id, true)
    expect becomes_true(500ms, () => tab.texts(css(open_titles)) == twelve_newest("Cy", 13))
    expect not tab.is_visible("Invitation from bo") and tab.title() == "Land of Complex Primes"
    wait(1s)
    tab.click("More open games")
    expect tab.texts(css(open_titles)) == ["Cy 1"] and not tab.is_visible("More open games")
    tab.click("First open games")

    set_disabled(bo_id, false)
    expect becomes_true(500ms, () => tab.texts(css(open_titles)) == twelve_newest("Bo", 19))
    expect tab.is_visible("Invitation from bo") and tab.title().starts_with("(1) Invited")
  })
}

test "a disabled host's games go on for those who have a seat, and can be watched by their links" {
  play(() => {
    (ann, (bo, bo_id), di) = (joined("ann"), invited("bo"), joined("di"))
    (table, game) = (later_table(bo, "Table"), later_table(bo, "Game"))
    for id in [table, game] { di.send(Server.hosting.sit_down(id)) }
    bo.send(Server.hosting.reorder(game, :member(bo_id), none))
    start_game(bo, game)
    set_disabled(bo_id, true)

    watcher = ann.open_tab("/")
    expect watcher.count(css(open_titles)) == 0
    watcher.visit("/games/{game}")
    expect watcher.is_visible("di's turn")

    tab = di.open_tab("/")
    expect tab.texts(css("#unfinished h3")) == ["Game", "Table"]
    di.send(Server.hosting.leave(table))
    expect names_at(ann, table) == ["bo"]
    tab.visit("/games/{game}")
    tab.click(cell(1, 1))
    tab.click("Claim 1 + i")
    expect becomes_true(2s, () => watcher.is_visible("bo's turn"))

    for open in [watcher, tab] { open.close() }
    wait(72h)
    later = di.open_tab("/games/{game}")
    later.click("Go on without bo")
    expect later.is_visible("You won by resignation")
  })
}

test "a disabled host's invitation can be accepted by its link, and is then on the first screen" {
  play(() => {
    ((bo, bo_id), (cy, cy_id)) = (invited("bo"), invited("cy"))
    id = new_table(bo, [:member(cy_id)])
    set_disabled(bo_id, true)
    tab = cy.open_tab("/")
    expect tab.has_text(css("main"), "You have no games going.") and tab.count(css(".game")) == 0

    tab.visit("/games/{id}")
    tab.click("Accept the seat")
    tab.click("Games")
    expect tab.texts(css("#unfinished .standing")) == ["Seating players: 2 of 4"]
  })
}
