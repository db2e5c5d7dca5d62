// The longest names have to fit on a phone.
import test_tabs { BrowserTab, css }
import server/scenarios { becomes_true }
import ./account { joined }
import ./game { Title }
import ./helpers { small_board, start_game }
import ./hosting
import ./main { play }

with scenarios, test_tabs

fn longest_title(piece: Str) -> Title {
  Title.of(piece.repeat(60 / piece.char_count())) else panic("that's short enough")
}

fn fits(tab: BrowserTab, width: Int) -> Bool {
  not tab.overflows_horizontally(css("html, main"))
    and tab.bounding_boxes(css("h1, h3"))
      .all(box => 0.0 <= box.x and box.x + box.width <= F64(width))
}

test "a game that's named with 60 Ws fits on the first screen, at its table, and once it starts" {
  play(() => {
    (ann, title) = (joined("ann"), longest_title("W"))
    id = ann.send(Server.hosting.create(title, small_board))
    ann.send(Server.hosting.seat(id, :computer(:fermat)))
    tab = ann.open_tab("/")
    tab.resize(390, 800)
    expect tab.texts(css("h3")) == [title] and fits(tab, 390)
    tab.visit("/games/{id}")
    expect tab.texts(css("h1")) == [title] and fits(tab, 390)
    start_game(ann, id)
    expect becomes_true(5s, () => tab.is_visible("Your turn")) and fits(tab, 390)
  })
}
