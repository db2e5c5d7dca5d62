// A series, through the page. The scores are those that the owner gave.
import test_tabs { BrowserTab, css, open_tab }
import server/scenarios { becomes_true, wait }
import ./account { joined }
import ./helpers {
  in_order, last_two_swapped, play_at, started_game, started_series, take_turns, three_late,
}
import ./main { play }
import ./playing
import ./screen_helpers {
  cell, claim_by_page, comes_to_say, explanation, marked_to_move, scores, standings, totals,
}

with scenarios, test_tabs

fn crowned(tab: BrowserTab) -> List<Text> {
  expect tab.count(css(".scores .crown")) == 0
  tab.texts(css(".entrant:has(.crown) .name"))
}

test "two people play both rounds, and the higher total wins" {
  play(() => {
    players = [joined("ann"), joined("bo")]
    id = started_series(players)
    tabs = players.map(player => player.open_tab("/games/{id}"))
    expect tabs[0].is_visible("Round 1 of 2") and standings(tabs[0]) == ["ann|0||0", "bo|0||0"]
    take_turns(players, id, in_order[..7])
    claim_by_page(tabs[1], "1 + 4i")
    wait(2s)
    expect comes_to_say(tabs[0], "bo's turn") and comes_to_say(tabs[1], "Your turn")
    for tab in tabs {
      expect tab.is_visible("Round 2 of 2") and tab.is_visible("8 primes left")
      expect standings(tab) == ["ann|11|0|11", "bo|1|0|1"] and scores(tab) == ["0", "0"]
      expect crowned(tab).is_empty() and not tab.is_visible("Play again")
    }

    claim_by_page(tabs[1], "1 + i")
    take_turns(players, id, three_late[1..])
    expect comes_to_say(tabs[0], "You won the series with a total of 12")
    expect comes_to_say(tabs[1], "ann won the series with a total of 12")
    expect standings(tabs[1]) == ["ann|11|1|12", "bo|1|9|10"] and crowned(tabs[1]) == ["ann"]
  })
}

test "level totals go to whoever owned more points, as the result says, or else are shared" {
  play(() => {
    players = [joined("ann"), joined("bo")]
    (settled, shared) = (started_series(players), started_series(players))
    take_turns(players, settled, last_two_swapped + three_late)
    tab = players[0].open_tab("/games/{settled}")
    expect comes_to_say(
      tab,
      "bo won the series with a total of 10, and 22 points owned to ann's 19",
    )
    expect standings(tab) == ["ann|9|1|10", "bo|1|9|10"] and crowned(tab) == ["bo"]

    take_turns(players, shared, in_order + in_order)
    tab.visit("/games/{shared}")
    expect comes_to_say(tab, "ann and bo share the win with totals of 12")
    expect crowned(tab) == ["ann", "bo"]
  })
}

test "the round of a player who has resigned is shown as not played" {
  play(() => {
    players = [joined("ann"), joined("bo"), joined("cy")]
    id = started_series(players)
    take_turns(players, id, in_order[..3])
    players[1].send(Server.playing.resign(id))
    take_turns(players, id, in_order[3..])
    tab = players[0].open_tab("/games/{id}")
    expect comes_to_say(tab, "cy's turn") and tab.is_visible("Round 3 of 3")
    expect tab.texts(css(".standings > small")) == ["Round 2: not played."]
    expect tab.texts(css(".resigned small")) == ["Left the series"]

    take_turns(players, id, in_order)
    expect comes_to_say(tab, "cy won the series with a total of 12")
    expect standings(tab) == ["ann|8|–|1|9", "bo (resigned)|1|–|0|1", "cy|1|–|11|12"]
  })
}

test "dropping the last opener ends the series, on the board of the round before" {
  play(() => {
    players = [joined("ann"), joined("bo"), joined("cy")]
    id = started_series(players)
    take_turns(players, id, in_order + in_order)
    wait(71h + 59m)
    expect players[0].send(Server.playing.drop_idle(id, 2)) fails e and e.kind is :invalid
    wait(1m)
    tab = players[0].open_tab("/games/{id}")
    tab.click("Go on without cy")
    expect comes_to_say(tab, "bo won the series with a total of 6, and 17 points owned to ann's 16")
    expect standings(tab) == ["ann|5|1|–|6", "bo|1|5|–|6", "cy (resigned)|1|1|–|2"]
    expect tab.is_visible("Round 3: not played.")
    expect tab.is_visible("Round 2 of 3") and scores(tab) == ["1", "5", "1"]
  })
}

test "a player who is ahead resigns, and loses the series" {
  play(() => {
    players = [joined("ann"), joined("bo")]
    id = started_series(players)
    take_turns(players, id, in_order + [0, 1])
    tab = players[0].open_tab("/games/{id}")
    tab.click("Resign")
    expect tab.is_visible("Resign from the whole series?")
    tab.click("Give up")
    expect comes_to_say(tab, "bo won the series by resignation")
    expect standings(tab) == ["ann (resigned)|11|1|12", "bo|1|1|2"] and crowned(tab) == ["bo"]
  })
}

test "a series can end before its first claim" {
  play(() => {
    players = [joined("ann"), joined("bo")]
    id = started_series(players)
    players[0].send(Server.playing.resign(id))
    tab = players[1].open_tab("/games/{id}")
    expect comes_to_say(tab, "You won the series by resignation")
    expect standings(tab) == ["ann (resigned)|–|–|0", "bo|–|–|0"]
  })
}

test "a round's last claim isn't also the next one's first, whatever the network does" {
  play(() => {
    players = [joined("ann"), joined("bo")]
    id = started_series(players)
    take_turns(players, id, in_order[..7])
    tab = players[1].open_tab("/games/{id}")
    tab.click("Choose 1 + 4i")
    tab.set_network(each(:ok, :lost_request(1), :lost_reply(1), :repeat(5s)))
    tab.double_click("Claim 1 + 4i")
    wait(45s)
    expect play_at(players[1], id).round() == 1 and tab.is_visible("8 primes left")
    expect not tab.is_visible("Claim 1 + 4i")
  })
}

test "a series' card has its round and the totals so far, and then its result" {
  play(() => {
    players = [joined("ann"), joined("bo")]
    id = started_series(players)
    take_turns(players, id, in_order + [0, 1])
    tab = players[0].open_tab("/")
    expect tab.texts(css(".series, .players .number"))
      == ["Series · Round 2 of 2 · Totals:", "12", "2"]
    take_turns(players, id, three_late[2..])
    wait(2s)
    expect tab.texts(css("#finished .standing, .players .number"))
      == ["You won the series with a total of 12", "12", "10"]
  })
}

test "everyone sees how a round ended, until all have claimed in the next" {
  play(() => {
    players = [joined("ann"), joined("bo")]
    id = started_series(players)
    tabs = (players.list() + [joined("cy")]).map(member => member.open_tab("/games/{id}"))
    expect tabs[0].count(css(".recap")) == 0
    for positions in [in_order, [0]] {
      take_turns(players, id, positions)
      wait(2s)
      for tab in tabs {
        expect tab.texts(css(".recap h2, .recap p"))
          == ["How round 1 ended", "bo took 1 + 4i. Scores: ann 11, bo 1."]
        expect tab.attribute(css(".recap .seat-0 .largest"), "d")?.bytes.count(c => c == 'M') == 11
      }
    }

    take_turns(players, id, [1])
    wait(2s)
    for tab in tabs { expect tab.count(css(".recap")) == 0 }
  })
}

test "a recap is of the last round that was played, and doesn't wait for someone who has resigned" {
  play(() => {
    players = [joined("ann"), joined("bo"), joined("cy")]
    id = started_series(players)
    players[1].send(Server.playing.resign(id))
    take_turns(players, id, in_order + [0])
    tab = players[0].open_tab("/games/{id}")
    expect tab.is_visible("How round 1 ended")
    expect tab.texts(css("[role=tab]")) == ["Round 1", "Round 3"]
    take_turns(players, id, [1])
    expect comes_to_say(tab, "cy's turn") and tab.count(css(".recap")) == 0
  })
}

test "a player looks back at an earlier round, and can't claim from there" {
  play(() => {
    players = [joined("ann"), joined("bo")]
    id = started_series(players)
    take_turns(players, id, in_order[..7])
    tab = players[1].open_tab("/games/{id}")
    tab.click("Claim 2: bo took 2 + i")
    take_turns(players, id, in_order[7..])
    wait(2s)
    tab.click(cell(3, 0))
    expect tab.is_visible("This is the board after claim 2 of 8, in round 1.")
    expect not tab.is_visible("Claim 3") and marked_to_move(tab) == ["ann"]

    tab.click("Look at its last board")
    expect scores(tab) == ["11", "1"] and marked_to_move(tab).is_empty() and crowned(tab).is_empty()
    tab.click("Round 2")
    expect tab.is_visible("Claim 3") and not tab.is_visible("Back to now")
  })
}

test "a watcher has a point explained as it stood at any turn of any round" {
  play(() => {
    players = [joined("ann"), joined("bo")]
    id = started_series(players)
    take_turns(players, id, in_order + three_late)
    tab = joined("cy").open_tab("/games/{id}")
    tab.click(cell(2, 0))
    for (round, opener, other) in [(1, "ann", "bo"), (2, "bo", "ann")] {
      tab.click("Round {round}")
      expect explanation(tab)[1] == "It belongs to {opener}, who holds all of its factors."
      for count in 1..8 {
        tab.click(css(".history button:nth-child({count})"))
        expect tab.is_visible("This is the board after claim {count} of 8, in round {round}.")
        expect marked_to_move(tab) == [if count % 2 == 0 { opener } else { other }]
        expect standings(tab) == ["ann|11|1|12", "bo|1|9|10"]
      }
    }

    tab.click(cell(1, 3))
    expect explanation(tab)[1].starts_with("ann and bo hold 1 each.")
    tab.click("Claim 1: bo took 1 + i")
    expect explanation(tab)[1].starts_with("It belongs to bo, who holds 1 of its 2 factors.")
  })
}

test "the top of the page has each total so far, also while looking back or trying out a claim" {
  play(() => {
    players = [joined("ann"), joined("bo")]
    id = started_series(players)
    tab = players[1].open_tab("/games/{id}")
    take_turns(players, id, in_order + [0, 1])
    wait(2s)
    expect scores(tab) == ["1", "1"] and totals(tab) == ["12", "2"]
    expect tab.texts(css(".scores .seat-0 .figure > *")) == ["This round", "1", "Total", "12"]

    tab.click("Choose 1 + 2i")
    expect scores(tab)[1].starts_with("1 → ") and totals(tab) == ["12", "2"]
    tab.click("Round 1")
    expect scores(tab) == ["11", "1"] and totals(tab) == ["12", "2"]
    tab.click("Claim 1: ann took 1 + i")
    expect scores(tab)[1] == "0" and standings(tab) == ["ann|11|1|12", "bo|1|1|2"]

    // The totals follow the game, though the board that's shown doesn't.
    take_turns(players, id, three_late[2..])
    wait(2s)
    expect scores(tab)[1] == "0" and totals(tab) == ["12", "10"]
  })
}

test "a watcher looks back from a round that has no claim yet, and the headline stays as it is" {
  play(() => {
    players = [joined("Ann"), joined("Di")]
    id = started_series(players)
    tab = joined("Ed").open_tab("/games/{id}")
    take_turns(players, id, in_order)
    expect comes_to_say(tab, "Di's turn") and becomes_true(2s, () => tab.is_visible("Round 2 of 2"))
    expect tab.texts(css(".history")) == ["There are none yet in this round."]

    wait(1s)
    tab.click("Round 1")
    expect tab.texts(css(".headline, .round")) == ["Di's turn", "Round 1 of 2"]
    expect scores(tab) == ["11", "1"]
    tab.click("Back to now")
    expect tab.is_visible("Round 2 of 2")
      and scores(tab) == ["0", "0"]
      and totals(tab) == ["11", "1"]
  })
}

test "a single game shows no totals" {
  play(() => {
    players = [joined("ann"), joined("bo")]
    id = started_game(players[0], players[1..])
    take_turns(players, id, in_order)
    tab = players[0].open_tab("/games/{id}")
    expect tab.texts(css(".figure")) == ["11", "1"] and not tab.screen().contains("Total")
  })
}

test "the page of rules teaches a visitor how a series goes" {
  play(() => {
    tab = open_tab("/rules")
    expect tab.texts(css("#series h3")) == ["Rounds", "Resigning", "Winning"]
    for rule in ["one round for each seat", "leave the whole series", "owned the most points"] {
      expect tab.has_text(css("#series"), rule)
    }
  })
}
