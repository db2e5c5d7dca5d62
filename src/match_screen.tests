// Playing through the page. The boards and scores were worked out by hand.
import test_tabs { css, open_tab }
import server/scenarios { becomes_true, kill, start, wait }
import ../share/board { Board }
import ./account { join_by_form, joined }
import ./helpers {
  claim_count, claim_point, open_table, shown, small_board, start_game, started_game,
}
import ./hosting
import ./main { play }
import ./playing
import ./screen_helpers {
  cell, claim_by_page, comes_to_say, explanation, marked_to_move, picture, scores,
}

with scenarios, test_tabs

test "two people play a whole game, and a third watches" {
  play(() => {
    (ann, bo) = (joined("ann"), joined("bo"))
    address: Text = "/games/{started_game(ann, [copy bo])}"
    (tabs, watcher) =
      ([ann.open_tab(address), bo.open_tab(address)], joined("cy").open_tab(address))
    expect comes_to_say(tabs[1], "ann's turn") and scores(watcher) == ["0", "0"]

    for turn, prime in ["1 + i", "2 + i", "3", "1 + 2i", "3 + 2i", "4 + i", "1 + 4i", "2 + 3i"] {
      claim_by_page(tabs[turn % 2], prime)
    }

    expect comes_to_say(tabs[0], "You won with a region of 5")
    expect comes_to_say(watcher, "ann won with a region of 5")
    expect picture(tabs[1]) == ["AAABa", "A=bab", "Abaaa", ".ab=b", "..aaa"]
    expect scores(watcher) == ["5", "1"]
    expect watcher.texts(css(".player small"))
      == ["4 primes, 14 points in all", "4 primes, 6 points in all"]
    expect watcher.count(css(".seat-0 > .crown")) == 1 and watcher.count(css(".crown")) == 1
  })
}

test "the fourth player claims, and each of the four has their own color" {
  play(() => {
    players = [joined("ann"), joined("bo"), joined("cy"), joined("di")]
    id = started_game(players[0], players[1..])
    for seat, (re, im) in [(1, 1), (2, 1), (1, 2)] { claim_point(players[seat], id, re, im) }
    tab = players[3].open_tab("/games/{id}")
    claim_by_page(tab, "3")
    expect comes_to_say(tab, "ann's turn")
    expect picture(tab) == ["AoaBa", "D=o=C", "acaoa", ".ab=o", "..ada"]
    expect ["0", "1", "2", "3"].map(seat => tab.count(css(".cell.seat-{seat}"))) == [9, 2, 2, 2]
  })
}

test "a preview shows what a prime would win and tie, and claims nothing" {
  play(() => {
    (ann, bo) = (joined("ann"), joined("bo"))
    id = started_game(ann, [copy bo])
    claim_point(ann, id, 1, 1)
    tab = bo.open_tab("/games/{id}")
    tab.click(cell(2, 1))

    // It wins 2 + i and 3 + 4i, and ties 1 + 3i, but Ann's two factors keep 4 + 2i.
    expect tab.count(css(".gained.seat-1")) == 2 and tab.count(css("#point_3_4 .gained")) == 1
    expect tab.count(css(".levelled")) == 1 and tab.count(css("#point_1_3 .levelled")) == 1
    expect scores(tab) == ["1", "0 → 1"] and claim_count(bo, id) == 1
    expect tab.is_visible("7 primes left") and not tab.is_visible("Choose 1 + i")
    tab.press("escape")
    expect scores(tab) == ["1", "0"] and tab.count(css(".change")) == 0
  })
}

test "a tie between repeated factors is explained" {
  play(() => {
    (ann, bo) = (joined("ann"), joined("bo"))
    id = started_game(ann, [copy bo], Board { shape: :quarter, reach: 8 })
    claim_point(ann, id, 1, 1)
    claim_point(bo, id, 2, 1)
    tab = bo.open_tab("/games/{id}")
    tab.click(cell(6, 8))
    expect explanation(tab) == [
      "6 + 8i = −i × (1 + i)² × (2 + i)²",
      "ann and bo hold 2 each. It's tied, so it belongs to nobody and connects nothing.",
    ]
  })
}

test "Claim is only offered for a free prime, to the player whose turn it is" {
  play(() => {
    (ann, bo) = (joined("ann"), joined("bo"))
    address: Text =
      "/games/{started_game(ann, [copy bo], Board { ..small_board, has_wild_prime: true })}"
    for tab in [bo.open_tab(address), joined("cy").open_tab(address)] {
      tab.click("Choose 3")
      expect not tab.is_visible("Claim 3")
    }

    tab = ann.open_tab(address)
    tab.click(cell(1, 1))
    expect explanation(tab)[1] == "This prime stays wild in this game. Nobody can claim it."
    expect tab.count(css(".inspector .primary")) == 0
    tab.click(cell(2, 2))
    expect explanation(tab)[1] == "Nobody holds any of its factors, so it belongs to nobody."
    expect tab.count(css(".inspector .primary")) == 0
    tab.click(cell(0, 3))
    tab.click("Claim 3i")
    expect picture(tab) == [".o...", "A.oa.", ".o.o.", "..o.o", "...a."]
  })
}

test "a claim is made once, whatever the network does" {
  play(() => {
    ann = joined("ann")
    id = started_game(ann, [joined("bo")])
    tab = ann.open_tab("/games/{id}")
    tab.click("Choose 3")
    tab.set_network(each(:lost_request(1), :lost_reply(1), :repeat(5s)))
    tab.click("Claim 3")
    wait(45s)
    expect claim_count(ann, id) == 1 and comes_to_say(tab, "bo's turn")
    expect not tab.is_visible("It isn't your turn.")
  })
}

test "a claim that's overtaken by one from the player's other device is refused" {
  play(() => {
    ann = joined("ann")
    id = started_game(ann, [joined("bo")])
    tab = ann.open_tab("/games/{id}")
    tab.click("Choose 3")
    tab.set_network(:late_request(2s))
    tab.click("Claim 3")
    claim_point(ann, id, 1, 1)
    expect becomes_true(10s, () => tab.is_visible("It isn't your turn."))
    expect claim_count(ann, id) == 1
  })
}

test "a screen follows the game again after the server restarts" {
  play(() => {
    (ann, bo) = (joined("ann"), joined("bo"))
    id = started_game(ann, [copy bo])
    tab = bo.open_tab("/games/{id}")
    kill()
    start([])
    claim_point(ann, id, 1, 1)
    expect becomes_true(30s, () => tab.title() == "Your turn · Friday")
  })
}

test "a player looks back at an earlier board, and can't claim from there" {
  play(() => {
    (ann, bo) = (joined("ann"), joined("bo"))
    id = started_game(ann, [copy bo])
    claim_point(ann, id, 1, 1)
    claim_point(bo, id, 2, 1)
    claim_point(ann, id, 3, 2)
    tab = bo.open_tab("/games/{id}")
    expect tab.texts(css(".history button")) == ["1 + i", "2 + i", "3 + 2i"]
    expect tab.texts(css(".history .seat-1")) == ["2 + i"]
    expect marked_to_move(tab) == ["bo (you)"]
    expect scores(tab) == ["5", "1"] and tab.count(css("#point_3_2.latest")) == 1

    tab.click("Claim 1: ann took 1 + i")
    expect tab.is_visible("This is the board after claim 1 of 3.") and scores(tab) == ["1", "0"]
    expect picture(tab) == ["Aoa.a", "oaoa.", "aoaoa", ".aoao", "..aoa"]
    tab.click(cell(3, 0))
    expect not tab.is_visible("Claim 3")
    tab.click("Back to now")

    // The preview is back too. Taking 3 would tie 3 + 3i, which is in Ann's region.
    expect tab.is_visible("Claim 3") and scores(tab) == ["5 → 4", "1"]
  })
}

test "an earlier board doesn't give the turn to someone who had resigned" {
  play(() => {
    (ann, bo, cy) = (joined("ann"), joined("bo"), joined("cy"))
    id = started_game(ann, [copy bo, copy cy])
    bo.send(Server.playing.resign(id))
    claim_point(ann, id, 1, 1)
    claim_point(cy, id, 2, 1)
    tab = ann.open_tab("/games/{id}")
    tab.click("Claim 1: ann took 1 + i")
    expect marked_to_move(tab) == ["cy"]
  })
}

test "each earlier board marks the player who moved next, whoever resigns and whenever" {
  (leaver, leaves_at) = (each(0..3), each(0..4))
  play(() => {
    names: List<Text> = ["ann", "bo", "cy"]
    players = names.map(name => joined(name))
    id = started_game(players[0], players[1..])
    var movers = List<Text>()
    for count, prime in small_board.primes() {
      if count == leaves_at { players[leaver].send(Server.playing.resign(id)) }
      seat = shown(players[0], id).play?.turn() else panic("there's a prime left")
      claim_point(players[seat], id, prime.re, prime.im)
      movers.push(names[seat])
    }

    tab = joined("di").open_tab("/games/{id}")
    for count in 1..movers.size {
      tab.click(css(".history button:nth-child({count})"))
      expect marked_to_move(tab) == [copy movers[count]]
    }

    tab.click("Back to now")
    expect marked_to_move(tab).is_empty()
  })
}

test "a player who is ahead resigns, and loses" {
  play(() => {
    (ann, bo) = (joined("ann"), joined("bo"))
    id = started_game(ann, [copy bo])
    claim_point(ann, id, 1, 1)
    tab = ann.open_tab("/games/{id}")
    tab.click("Resign")
    tab.click("Give up")
    expect comes_to_say(tab, "bo won by resignation") and not tab.is_visible("Resign")
    expect tab.is_visible("Resigned with 1 prime") and tab.count(css(".seat-1 > .crown")) == 1
  })
}

test "players who end level share the win" {
  play(() => {
    players = [joined("ann"), joined("bo"), joined("cy")]
    id = started_game(players[0], players[1..], Board { ..small_board, has_wild_prime: true })

    // Ann has 3 + 2i beside 4 + 2i, and Bo has 2 + 3i under 2 + 4i. Cy's points are all apart.
    for turn, (re, im) in [(2, 1), (1, 2), (3, 0), (3, 2), (2, 3), (4, 1), (1, 4)] {
      claim_point(players[turn % 3], id, re, im)
    }

    tab = players[2].open_tab("/games/{id}")
    expect scores(tab) == ["2", "2", "1"] and comes_to_say(tab, "ann and bo share the win")
  })
}

test "after three days, a player is offered to go on without the one who is idle" {
  play(() => {
    (ann, bo, cy) = (joined("ann"), joined("bo"), joined("cy"))
    address: Text = "/games/{started_game(ann, [copy bo, cy])}"
    wait(71h + 58m)
    tab = bo.open_tab(address)
    expect not tab.is_visible("Go on without ann")
    wait(4m)
    for other in [copy ann, joined("di")] {
      expect not other.open_tab(address).is_visible("Go on without ann")
    }

    tab.click("Go on without ann")
    expect comes_to_say(tab, "Your turn") and tab.is_visible("Resigned with 0 primes")
  })
}

test "a newcomer joins and makes a first claim against a computer, as README.md shows" {
  play(() => {
    tab = open_tab("/")
    join_by_form(tab, "Ann")
    tab.click("Play Fermat")
    expect tab.is_visible("11 primes left")
    claim_by_page(tab, "2 + i")
    expect becomes_true(2s, () => tab.is_visible("9 primes left")) and tab.is_visible("Your turn")
  })
}

test "a member practices with a computer, and then plays it again" {
  play(() => {
    tab = joined("ann").open_tab("/")
    tab.click("Play Gauss")
    for _ in 0..6 {
      expect comes_to_say(tab, "Your turn")
      claim_by_page(tab, tab.texts(css(".chip:not(.claimed)"))[0])
    }

    expect tab.count(css(".history button")) == 11
    wait(1s)
    tab.click("Play again")
    expect tab.texts(css(".seat strong")) == ["Gauss", "ann"]
    tab.click("Start the game")
    expect comes_to_say(tab, "Your turn") and tab.is_visible("10 primes left")
  })
}

test "a link to the rematch takes the place of 'Play again', once a rival has asked for one" {
  play(() => {
    (ann, bo) = (joined("Ann"), joined("Bo"))
    id = started_game(ann, [copy bo])
    ann.send(Server.playing.resign(id))
    tab = ann.open_tab("/games/{id}")
    expect tab.is_visible("Play again")
    _ = bo.send(Server.hosting.rematch(id))
    expect becomes_true(2s, () => tab.is_visible("Go to the rematch"))
    expect not tab.is_visible("Play again")

    wait(1s)
    tab.click("Go to the rematch")
    expect tab.texts(css(".seat strong")) == ["Bo", "Ann"]
    expect tab.is_visible("Bo has invited you to play. The game can't start until you answer.")
  })
}

test "a host who isn't playing can bring an abandoned game to an end" {
  play(() => {
    ann = joined("ann")
    id = open_table(ann, [joined("bo"), joined("cy")])
    ann.send(Server.hosting.leave(id))
    start_game(ann, id)
    expect ann.send(Server.playing.drop_idle(id, 0)) fails e and e.kind is :invalid
    wait(73h)
    tab = ann.open_tab("/games/{id}")
    expect not tab.is_visible("Resign")
    tab.click("Go on without bo")
    expect comes_to_say(tab, "cy won by resignation")
  })
}
