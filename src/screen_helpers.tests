// What the scenes share, to read a game's screen and to play on it.
import test_tabs { BrowserTab, css }
import server/scenarios { becomes_true, wait }

pub fn cell(re: Int, im: Int) -> Text { css("#point_{re}_{im}") }

// Draws the upper right quarter from the classes that color it. A, B and so on are the seats, and
// are capitals in a largest region. = is a tie, o is a free prime, and a dot is any other point.
pub fn picture(tab: BrowserTab) -> List<Text> {
  List.filled_by(5, row => List.filled_by(5, re => letter(tab, re, 4 - row)).join(""))
}

fn letter(tab: BrowserTab, re: Int, im: Int) -> Text {
  classes = (tab.attribute(cell(re, im), "class") else "").words().list().map(word => Text(word))
  for seat, name in ["a", "b", "c", "d"] {
    if classes.has("seat-{seat}") {
      return if classes.has("largest") { name.upper_ascii() } else { name }
    }
  }

  if classes.has("tied") { "=" } else if classes.has("free") { "o" } else { "." }
}

pub fn explanation(tab: BrowserTab) -> List<Text> { tab.texts(css(".equation, .explanation p")) }

pub fn scores(tab: BrowserTab) -> List<Text> { tab.texts(css(".score")) }

pub fn comes_to_say(tab: BrowserTab, headline: Str) -> Bool {
  becomes_true(5s, () => tab.texts(css(".headline")) == [headline])
}

pub fn claim_by_page(tab: BrowserTab, prime: Str) {
  expect comes_to_say(tab, "Your turn")
  wait(1s)
  tab.click("Choose {prime}")
  tab.click("Claim {prime}")
}

pub fn marked_to_move(tab: BrowserTab) -> List<Text> {
  tab.texts(css(".scores [aria-current=true] strong"))
}

// Each row has a player, their score in each round, and their total.
pub fn standings(tab: BrowserTab) -> List<Text> {
  cells = tab.texts(css(".standings td"))
  rows = cells.chunks(tab.count(css(".standings th")))

  // Wherever a test reads the standings, the top of the page has to agree.
  expect totals(tab) == rows.map(row => copy row[row.size - 1])
  rows.map(row => row.join("|"))
}

pub fn totals(tab: BrowserTab) -> List<Text> { tab.texts(css(".scores .total")) }
