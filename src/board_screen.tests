// What the board and its explanations show. The answers were worked out by hand, for the game on
// the page of rules. Ada holds 1 + i, 3 and 3 + 2i there, and Blaise has 2 + i, 1 + 2i and 4 + i.
import test_tabs { BrowserTab, css, open_tab }
import server/scenarios
import ./main { play }
import ./screen_helpers { cell, explanation, picture }

with scenarios, test_tabs

test "a visitor sees each point in its owner's color" {
  play(() => {
    tab = open_tab("/rules")
    expect picture(tab) == ["aoaba", "a=oab", "abaaa", ".ab=b", "..aaa"]
    expect tab.count(css(".cell")) == 81 and tab.count(css(".cell.largest.seat-0")) == 4
    expect tab.name_of(cell(-1, 2)) == "−1 + 2i, prime: Blaise's"
    expect tab.name_of(cell(3, 1)) == "3 + i: tied"
  })
}

test "points are drawn with the real part across and the imaginary part up, by their axes" {
  play(() => {
    tab = open_tab("/rules")
    (origin, point) = (tab.bounding_box(cell(0, 0)), tab.bounding_box(cell(3, 1)))
    step = tab.bounding_box(cell(1, 0)).x - origin.x
    expect step > 0.0 and ((point.x - origin.x) / step).round() == 3.0
    expect ((origin.y - point.y) / step).round() == 1.0

    across = tab.bounding_box(css(".axis.real", text: "3"))
    up = tab.bounding_box(css(".axis.imaginary", text: "i"))
    expect point.x < across.x + across.width / 2.0 < point.x + point.width
    expect point.y < up.y + up.height / 2.0 < point.y + point.height
  })
}

test "a point that's won by a repeated factor is explained" {
  play(() => {
    tab = open_tab("/rules")
    expect explanation(tab) == [
      "4 + 2i = −i × (1 + i)² × (2 + i)",
      "It belongs to Ada, who holds 2 of its 3 factors. Nobody else holds as many.",
      "It's in a region of 4, and they have none larger.",
    ]
    expect tab.texts(css(".factor .prime")) == ["1 + i", "1 + i", "2 + i"]
    expect tab.texts(css(".factor small")) == ["Ada", "Ada", "Blaise"]
    expect tab.count(css(".cell.related")) == 8
  })
}

test "a tie, a prime, 0, a unit and a power are each explained" {
  play(() => {
    tab = open_tab("/rules")
    tab.click("Look at 3 + i")
    expect explanation(tab) == [
      "3 + i = −i × (1 + i) × (1 + 2i)",
      "Ada and Blaise hold 1 each. It's tied, so it belongs to nobody and connects nothing.",
    ]

    tab.click(cell(0, -3))
    expect explanation(tab) == [
      "−3i = −i × 3",
      "This is a prime, and Ada has claimed it.",
      "It divides 8 points on this board, counting itself but not 0.",
      "It's in a region of 3, and their largest has 4.",
    ]
    expect tab.count(css(".cell.related")) == 8

    for (re, im, equation, verdict) in [
      (0, 0, "0", "Every prime divides 0 without end, so it belongs to nobody."),
      (0, 1, "i", "This is a unit. It has no prime factors, so it belongs to nobody."),
      (-4, -4, "−4 − 4i = (1 + i)⁵", "It belongs to Ada, who holds all of its factors."),
      (2, 3, "2 + 3i", "This is a prime, and it's still free."),
      (3, 4, "3 + 4i = (2 + i)²", "It belongs to Blaise, who holds all of its factors."),
    ] {
      tab.click(cell(re, im))
      expect explanation(tab)[..2] == [equation, verdict]
    }
  })
}

test "a prime's count of the points that it divides says that it leaves out 0" {
  play(() => {
    tab = open_tab("/rules")
    for (re, im, count) in [(1, 1, 40), (3, 0, 8)] {
      tab.click(cell(re, im))
      expect explanation(tab)[2]
        == "It divides {count} points on this board, counting itself but not 0."
    }
  })
}

test "the arrow keys move round the board, and stop at its edge" {
  play(() => {
    tab = open_tab("/rules")
    tab.click(cell(3, 0))
    for key in ["right", "right", "up", "up", "down", "left", "left"] { tab.press(key) }
    expect tab.is_focused(cell(2, 1)) and explanation(tab)[0] == "2 + i"
  })
}
