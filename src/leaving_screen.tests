// A guest gives up a seat only when they mean to.
import test_tabs { BoundingBox, BrowserTab, css, role }
import server/scenarios { becomes_true, wait }
import ./account { joined }
import ./helpers { names_at, new_table, open_table, shown, start_game }
import ./hosting
import ./main { play }
import ./people { invited }

with scenarios, test_tabs

// Taps whatever is now in the middle of that part of the screen.
fn tap_at(tab: BrowserTab, spot: BoundingBox) {
  page = tab.bounding_box(css("body"))
  (x, y) = (spot.x + spot.width / 2.0, spot.y + spot.height / 2.0)
  tab.finger_down(css("body"), x - page.x, y - page.y)
  tab.finger_up()
}

test "a second tap on 'Accept the seat' keeps the seat, and leaving has to be confirmed" {
  play(() => {
    (ann, (bo, bo_id)) = (joined("ann"), invited("bo"))
    id = new_table(ann, [:member(bo_id)], format: :series)
    tab = bo.open_tab("/games/{id}")
    tab.resize(390, 800)
    spot = tab.bounding_box("Accept the seat")
    tap_at(tab, spot)
    wait(700ms)
    tap_at(tab, spot)
    wait(1s)
    expect names_at(ann, id) == ["ann", "bo"] and shown(ann, id).invited.is_empty()

    tab.press("escape")
    tab.click("Leave the table")
    tab.click("Cancel")
    wait(1s)
    expect names_at(ann, id) == ["ann", "bo"] and tab.address() == "/games/{id}"
    tab.click("Leave the table")
    tab.click("Leave")
    expect names_at(ann, id) == ["ann"] and tab.address() == "/"
  })
}

test "the question about leaving goes if the game starts while it's being asked" {
  play(() => {
    (ann, bo) = (joined("ann"), joined("bo"))
    id = open_table(ann, [copy bo])
    tab = bo.open_tab("/games/{id}")
    tab.click("Leave the table")
    start_game(ann, id)
    expect becomes_true(2s, () => tab.is_visible("ann's turn"))
    expect not tab.is_visible(role(:button, "Leave"))
  })
}

type WayIn = private_invitation | open_invitation | free_seat | last_acceptance

test "however a guest got their seat, no one press of any button loses it" {
  set_time_limit(2m)
  (way_in, is_series) = (each(WayIn.all), each(true, false))
  is_open = way_in is :open_invitation | :free_seat
  play(() => {
    (ann, (bo, bo_id)) = (joined("ann"), invited("bo"))
    id = new_table(ann, format: if is_series { :series } else { :single }, is_open: is_open)
    if way_in is not :free_seat { ann.send(Server.hosting.seat(id, :member(bo_id))) }
    if way_in is :last_acceptance { ann.send(Server.hosting.set_auto_start(id, 2)) }
    tab = bo.open_tab("/games/{id}")
    tab.click(if way_in is :free_seat { "Take a seat" } else { "Accept the seat" })

    // The board's points only choose what to explain.
    buttons = tab.texts(css("main button:not(.cell)"))
    expect not buttons.is_empty()
    for label in buttons {
      wait(700ms)
      tab.click(css("main button:not(.cell)", text: label))
      wait(1s)
      game = shown(ann, id)
      expect game.players.size == 2
        and game.invited.is_empty()
        and (game.play?.resigned else []) == []
      tab.press("escape")
    }
  })
}
