// A point's equation can be read in full, beside the button that claims it.
import test_tabs { BoundingBox, BrowserTab, css }
import server/scenarios
import ../share/board { Board }
import ./account { joined }
import ./helpers { started_game }
import ./main { play }
import ./screen_helpers { cell }

with scenarios, test_tabs

const largest = Board { shape: :square, reach: 9 }

// It's Ann's turn there, and no prime is claimed.
fn game_on_screen(width: Int) -> BrowserTab {
  ann = joined("ann")
  tab = ann.open_tab("/games/{started_game(ann, [joined("bo")], largest)}")
  tab.resize(width, 800)
  tab
}

fn overlap(a: BoundingBox, b: BoundingBox) -> Bool {
  a.x < b.x + b.width and b.x < a.x + a.width and a.y < b.y + b.height and b.y < a.y + a.height
}

test "the Claim button leaves all of a prime's factors in view" {
  width = each(320, 390, 1280)
  play(() => {
    tab = game_on_screen(width)
    tab.click(cell(-9, -4))
    expect tab.texts(css(".equation")) == ["−9 − 4i = −1 × (9 + 4i)"]
    expect not overlap(tab.bounding_box(css(".equation")), tab.bounding_box("Claim −9 − 4i"))
  })
}

test "no button covers any point's equation, and neither is cut off, on the largest board" {
  set_time_limit(5m)
  width = each(320, 390, 1280)
  play(() => {
    tab = game_on_screen(width)
    primes = largest.primes()
    var claimable = 0

    for point in largest.points() {
      // Only a prime has a button beside it, so the rest are just tried where there's least room.
      if width > 320 and not primes.has(point.upright()) { continue }
      tab.click(cell(point.re, point.im))
      if tab.is_visible("Claim {point.text()}") { claimable += 1 }
      (panel, equation) = (tab.bounding_box(css(".inspector")), tab.bounding_box(css(".equation")))
      expect not tab.bounding_boxes(css("main button")).any(button => overlap(button, equation))
      expect 0.0 <= panel.x and panel.x + panel.width <= F64(width)
      expect not tab.overflows_horizontally(css(".inspector, .equation, .inspector .primary"))
    }

    expect claimable == 4 * 27
  })
}
