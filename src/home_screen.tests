// The lists of games on the first screen.
import test_tabs { css }
import server/scenarios { becomes_true, wait }
import ./account { joined }
import ./helpers { claim_point, new_table, open_table, start_and_resign, started_game }
import ./hosting
import ./main { play }
import ./people { invited }
import ./playing

with scenarios, test_tabs

test "games that wait for the member come first, and each shows its scores and its map" {
  play(() => {
    (ann, bo) = (joined("ann"), joined("bo"))
    tab = bo.open_tab("/")
    expect tab.has_text(css("main"), "You have no games going.")

    mine = started_game(ann, [copy bo])
    claim_point(ann, mine, 3, 0)
    _ = started_game(ann, [copy bo])
    _ = open_table(ann, [copy bo])
    _ = open_table(ann, [])
    expected: List<Text> = ["Your turn", "Seating players: 2 of 4", "ann's turn"]
    expect becomes_true(5s, () => tab.texts(css("#unfinished .standing")) == expected)
    expect tab.texts(css("#open .standing")) == ["Seating players: 1 of 4"]
    expect tab.title().starts_with("(1) Your turn")
    expect tab.texts(css(".mine .name, .mine .number")) == ["ann", "1", "bo", "0"]

    // Ann has 3i, 3 + 3i and 3, and the first of those counts as her largest region.
    expect tab.attribute(css(".mine .seat-0 .owned"), "d")
      == "M0 10m.5.5h9v9h-9zM30 10m.5.5h9v9h-9zM30 40m.5.5h9v9h-9z"
    expect tab.attribute(css(".mine .seat-0 .largest"), "d") == "M0 10m.5.5h9v9h-9z"
    wait(1s)
    tab.click(css(".game.mine"))
    expect tab.address() == "/games/{mine}"
  })
}

test "an invitation is among the games that wait for the member, until they accept it" {
  play(() => {
    (ann, (bo, bo_id)) = (joined("ann"), invited("bo"))
    id = new_table(ann, [:member(bo_id)], title: "Private")
    running = started_game(ann, [copy bo])
    (tab, standings) = (bo.open_tab("/"), css("#unfinished .standing"))
    expect tab.texts(standings) == ["Invitation from ann", "ann's turn"]
    expect tab.title().starts_with("(1) Invited") and tab.texts(css(".mine h3")) == ["Private"]

    host = ann.open_tab("/")
    expect host.texts(standings) == ["Your turn", "Seating players: 2 of 4"]
    expect host.texts(css(".players li:has(small) .name")) == ["bo"]

    claim_point(ann, running, 3, 0)
    expect becomes_true(5s, () => tab.title().starts_with("(2) Your turn"))
    bo.send(Server.hosting.accept(id))
    expect becomes_true(5s, () => tab.texts(standings) == ["Your turn", "Seating players: 2 of 4"])
    expect tab.title().starts_with("(1) Your turn") and tab.count(css(".players small")) == 0
  })
}

test "a member who has reached the daily limit is told why a practice game doesn't start" {
  play(() => {
    di = joined("di")
    for _ in 0..100 { _ = start_and_resign(di) }

    tab = di.open_tab("/")
    tab.click("Play Fermat")
    expect tab.screen().contains("the limit of 100 hosted games that ended in the last 24 hours")
    expect tab.address() == "/"
  })
}

test "older finished games are on a second page" {
  play(() => {
    (ann, bo) = (joined("ann"), joined("bo"))
    ann.send(Server.playing.resign(started_game(ann, [copy bo])))
    for _ in 0..12 { bo.send(Server.playing.resign(started_game(ann, [copy bo]))) }
    tab = ann.open_tab("/")
    expect tab.texts(css("#finished .standing")) == List.filled(12, Text("You won by resignation"))
    tab.click("Older games")
    expect tab.texts(css("#finished .standing")) == ["bo won by resignation"]
  })
}
