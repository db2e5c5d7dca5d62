// These tests break each rule in `State.rules` on purpose. The mutations never do, so nothing else
// would notice if a rule were weakened or removed.
import ../share/board { Board }
import ../share/gaussian { Gaussian }
import ../share/ownership { Seat }
import ../share/play { Claim, Format, Play, PlayerCount }
import ./game { Player }
import ./helpers { small_board }

// Ann hosts this table, and Bo has accepted a seat.
fn table() -> Game {
  Game {
    title: "Friday",
    host_id: "ann",
    board: small_board,
    players: [:member("ann"), :member("bo")],
    turn_began: Moment.epoch(),
    accepted: ["bo"],
  }
}

fn started() -> Game { Game { ..table(), play: Play(small_board, 2) } }

// Bo hasn't answered yet.
fn invitation() -> Game { Game { ..table(), accepted: [] } }

// A game that can be started in the change that sets it up, since it has nobody to ask.
fn practice() -> Game {
  Game { ..started(), players: [:member("ann"), :computer(:gauss)], accepted: [] }
}

fn with_game(game: Game?) -> State {
  var state = State {}
  if game is some(saved) { state.save("1", saved) }
  state
}

fn passes(user_id: Str, before: State, after: State, role: Int = 0, at: Duration = 0s) -> Bool {
  var tx = saved_state.fake_tx(user_id, Moment.epoch() + at, role)
  saved_state.run_rules(before, after, edit tx)
  tx.broken_rule is none
}

// Whether the rules let `user_id` turn one game into the other.
fn is_allowed(user_id: Str, before: Game?, after: Game?, at: Duration = 0s) -> Bool {
  passes(user_id, with_game(before), with_game(after), at: at)
}

fn timed_from(game: Game, at: Duration) -> Game { Game { ..game, turn_began: Moment.epoch() + at } }

test "only staff can set someone else's name" {
  var named = State {}
  named.names.put("ann", "Ann")
  expect passes("ann", State {}, named) and not passes("bo", State {}, named)
  expect passes("bo", State {}, named, role: Role.staff.rank())
}

test "a new name doesn't read like another, though two that were saved earlier may" {
  var named = State {}
  named.names.put("ann", "Ann Lee")
  var alike = copy named
  alike.names.put("bo", each("Ann Lee", "ann  lee", "Ann L\u{200a}ee", "\u{202e}eeL nnA"))
  expect not passes("bo", named, alike)

  var later = copy alike
  later.names.put("cy", "Cy")
  expect passes("cy", alike, later)
}

test "nobody is listed as disabled unless their account is" {
  var listed = State {}
  listed.disabled.put("bo", ())
  expect not passes("admin", State {}, listed, role: Role.admin.rank())
}

test "disabling or enabling a member changes no game" {
  var before = with_game(table())
  before.disabled.put("bo", ())
  var enabled = copy before
  enabled.disabled.remove("bo")
  var opened = copy before
  opened.save("1", Game { ..table(), is_open: true })
  expect passes("ann", before, enabled) and passes("ann", before, opened)
  opened.disabled.remove("bo")
  expect not passes("ann", before, opened)
}

test "whoever sets up a game hosts it, and its board is fixed" {
  expect is_allowed("ann", none, invitation()) and not is_allowed("bo", none, invitation())
  expect not is_allowed("ann", table(), Game { ..table(), host_id: "bo" })
  var widened = table()
  widened.board.reach = 9
  expect not is_allowed("ann", table(), widened)
}

test "a game keeps its title, and what it's a rematch of" {
  (earlier, later) =
    each((table(), table()), (table(), started()), (started(), with_claims([(0, 1, 1)])))
  origins: List<Text?> = [none, "first", "other"]
  for was in origins {
    before = Game { ..earlier, rematch_of: was }
    expect not is_allowed("ann", before, Game { ..later, rematch_of: was, title: "Monday" })
    for now in origins {
      expect is_allowed("ann", before, Game { ..later, rematch_of: now }) == (now == was)
    }
  }
}

test "a rematch can't forget its first game as it starts" {
  rematch = Game { ..table(), rematch_of: "first" }
  expect is_allowed("ann", rematch, Game { ..started(), rematch_of: "first" })
  expect not is_allowed("ann", rematch, started())
}

// Ann has hosted this many games with Bo, which all ended at the start of the clock.
fn with_finished(count: Int) -> State {
  var state = State {}
  for number in 0..count { state.save("over {number}", with_claims([], resigned: [0])) }
  state
}

fn may_set_up(user_id: Str, before: State, at: Duration) -> Bool {
  var after = copy before
  after.save("new", timed_from(Game { ..invitation(), host_id: user_id }, at))
  passes(user_id, before, after, at: at)
}

test "no new game for a host of 100 that ended within a day" {
  expect may_set_up("ann", with_finished(99), at: 0h)
  busy = with_finished(each(100, 101))
  expect not may_set_up("ann", busy, at: 0h) and not may_set_up("ann", busy, at: 24h - 1ms)
  expect may_set_up("ann", busy, at: 24h) and may_set_up("bo", busy, at: 0h)
}

test "the daily limit doesn't stop a game that's already set up" {
  steps = [table(), started(), with_claims([(0, 1, 1)]), with_claims([(0, 1, 1)], resigned: [0])]
  var before = with_finished(100)
  before.save("1", steps[0])
  for game in steps[1..] {
    var after = copy before
    after.save("1", game)
    expect passes("ann", before, after)
    before = after
  }
}

test "only the host seats others, starts a game or deletes it" {
  with_cy = Game { ..table(), players: [:member("ann"), :member("bo"), :member("cy")] }
  for after in [some(with_cy), some(Game { ..table(), is_open: true }), some(started()), none] {
    expect is_allowed("ann", table(), after) and not is_allowed("bo", table(), after)
  }

  expect is_allowed("cy", with_cy, table()) and not is_allowed("bo", with_cy, table())
  expect not is_allowed("cy", table(), with_cy)
  expect is_allowed("cy", Game { ..table(), is_open: true }, Game { ..with_cy, is_open: true })
}

test "only the host orders the seats, even a member's own" {
  open = Game { ..table(), is_open: true }
  bo_first = Game { ..open, players: [:member("bo"), :member("ann")] }
  expect is_allowed("ann", open, bo_first) and not is_allowed("bo", open, bo_first)
  cy_first = Game { ..open, players: [:member("cy"), :member("ann"), :member("bo")] }
  expect is_allowed("ann", open, cy_first) and not is_allowed("cy", open, cy_first)
}

test "only its host sets a table to start by itself, and only until it starts" {
  (was, now) = each((none, some(3)), (some(4), some(3)), (some(3), none))
  (before, after) = (Game { ..table(), auto_start: was }, Game { ..table(), auto_start: now })
  expect is_allowed("ann", before, after) and not is_allowed(each("bo", "cy", ""), before, after)
  expect not is_allowed(
    "ann",
    Game { ..started(), auto_start: was },
    Game { ..started(), auto_start: now },
  )
}

test "a new table isn't set to start by itself" {
  expect not is_allowed("ann", none, Game { ..invitation(), auto_start: 3 })
}

// An open table, at which Cy has just taken the third seat.
fn with_third(auto_start: PlayerCount?, has_started: Bool, accepted: List<Text>) -> Game {
  Game {
    ..table(),
    is_open: true,
    players: [:member("ann"), :member("bo"), :member("cy")],
    accepted,
    auto_start,
    play: if has_started { Play(small_board, 3) } else { none },
  }
}

test "a guest's seat starts a game just when it makes as many players as the host asked for" {
  (auto_start, has_started) = (each(none, some(3), some(4)), each(false, true))
  before = Game { ..table(), is_open: true, auto_start }
  expect is_allowed("cy", before, with_third(auto_start, has_started, ["bo", "cy"]))
    == (has_started == (auto_start == 3))
}

test "a table that has filled waits for an acceptance, and starts with it" {
  (waiting, has_started) = (with_third(3, false, ["cy"]), each(false, true))
  before = Game { ..invitation(), is_open: true, auto_start: 3 }
  expect is_allowed("cy", before, with_third(3, has_started, ["cy"])) == not has_started
  expect is_allowed("bo", waiting, with_third(3, has_started, ["cy", "bo"])) == has_started
}

test "a guest who leaves doesn't start a game with fewer players than the host asked for" {
  auto_start = each(some(2), some(3))
  after = Game { ..started(), is_open: true, auto_start }
  expect is_allowed("cy", with_third(auto_start, false, ["bo"]), after) == (auto_start == 2)
}

test "nobody accepts a seat for someone else" {
  expect is_allowed("bo", invitation(), table())
  with_cy = Game { ..invitation(), players: [:member("ann"), :member("bo"), :member("cy")] }
  expect not is_allowed(each("ann", "cy", ""), with_cy, Game { ..with_cy, accepted: ["bo"] })
  for before in [none, some(Game { ..invitation(), players: [] })] {
    expect is_allowed("ann", before, invitation()) and not is_allowed("ann", before, table())
  }
}

test "an acceptance lasts for as long as its seat" {
  expect not is_allowed(each("ann", "bo"), table(), invitation())
  expect is_allowed("ann", table(), Game { ..invitation(), players: [:member("ann")] })
}

test "a game starts only once all have accepted their seats" {
  unasked = Game { ..started(), accepted: [] }
  expect is_allowed("ann", table(), started()) and is_allowed("ann", none, practice())
  for before in [none, some(invitation())] {
    expect not is_allowed("ann", before, unasked) and not is_allowed("ann", before, started())
  }

  // One that an earlier release started goes on.
  expect is_allowed("ann", unasked, Game { ..with_claims([(0, 1, 1)]), accepted: [] })
}

test "a game that has started keeps its seats" {
  swapped = Game { ..started(), players: [:member("bo"), :member("ann")] }
  for after in [some(swapped), some(Game { ..started(), is_open: true }), some(table()), none] {
    expect not is_allowed("ann", started(), after)
  }
}

test "a game starts with its own board's primes, and keeps them" {
  for board in [Board { ..small_board, reach: 9 }, Board { ..small_board, has_wild_prime: true }] {
    misdealt = Game { ..practice(), play: Play(board, 2) }
    for before in [none, some(Game { ..practice(), play: none }), some(practice())] {
      expect is_allowed("ann", before, practice()) and not is_allowed("ann", before, misdealt)
    }
  }
}

// The started game with these claims, each a seat and the two parts of a point.
fn with_claims(claims: [(Seat, Int, Int)], resigned: List<Seat> = []) -> Game {
  made = claims.map(((seat, re, im)) => Claim { seat, prime: Gaussian(re, im) })
  Game { ..table(), play: Play { ..Play(small_board, 2), claims: made, resigned } }
}

test "players claim only on their own turn, and for good" {
  opened = with_claims([(0, 1, 1)])
  expect is_allowed("ann", started(), opened)
  expect not is_allowed(each("bo", "cy", ""), started(), opened)
  expect not is_allowed("bo", started(), with_claims([(1, 1, 1)]))
  expect not is_allowed("ann", started(), with_claims([(0, 1, 1), (0, 3, 0)]))
  expect not is_allowed("ann", table(), opened)
  expect not is_allowed("ann", opened, started())
  expect not is_allowed("bo", opened, with_claims([(1, 1, 1), (1, 3, 0)]))
}

test "only the server moves for a computer" {
  players: List<Player> = [:computer(:gauss), :member("bo")]
  (before, after) = (Game { ..started(), players }, Game { ..with_claims([(0, 1, 1)]), players })
  expect is_allowed("", before, after) and not is_allowed(each("ann", "bo"), before, after)
}

test "a prime and its rotations are claimed once" {
  opened = with_claims([(0, 2, 1)])
  expect is_allowed("bo", opened, with_claims([(0, 2, 1), (1, 1, 2)]))
  for (re, im) in [(2, 1), (-1, 2), (2, 0)] {
    expect not is_allowed("bo", opened, with_claims([(0, 2, 1), (1, re, im)]))
  }
}

test "only someone who is idle is made to resign" {
  without_ann = with_claims([], resigned: [0])
  expect is_allowed("ann", started(), without_ann)
  expect is_allowed("bo", started(), timed_from(without_ann, 72h), at: 72h)
  expect not is_allowed("bo", started(), timed_from(without_ann, 71h), at: 71h)
  expect not is_allowed("cy", started(), timed_from(without_ann, 72h), at: 72h)
  expect not is_allowed("ann", started(), timed_from(with_claims([], resigned: [1]), 72h), at: 72h)
}

// Ann hosts a game between Bo, Cy, Di and Ed, in which these seats have resigned.
fn four_players(resigned: List<Seat>) -> Game {
  players = ["bo", "cy", "di", "ed"].map(id => Player.member(id))
  Game { ..table(), players, play: Play { ..Play(small_board, 4), resigned } }
}

test "only the host, or a player who is still in, drops someone" {
  (before, without_bo) = (four_players([3]), timed_from(four_players([3, 0]), 72h))
  expect is_allowed(each("ann", "cy", "di"), before, without_bo, at: 72h)
  expect not is_allowed(each("ed", "flo", ""), before, without_bo, at: 72h)
}

test "a resignation is made once, and isn't taken back" {
  for resigned in [List<Seat>(), [2], [3, 3], [2, 3]] {
    expect not is_allowed("ed", four_players([3]), four_players(resigned))
  }
}

test "a turn is timed from the moment that it begins" {
  changes: List<(Game?, Game)> = [
    (none, practice()),
    (table(), started()),
    (started(), with_claims([(0, 1, 1)])),
    (started(), with_claims([], resigned: [0])),
  ]

  for (before, after) in changes {
    expect is_allowed("ann", before, timed_from(after, 5h), at: 5h)
    expect not is_allowed("ann", before, timed_from(after, each(0h, 4h, 6h)), at: 5h)
  }
}

test "nothing moves the start of a turn that's still going on" {
  for (user_id, after) in [("bo", four_players([])), ("ed", four_players([3]))] {
    before = timed_from(four_players([]), 1h)
    expect is_allowed(user_id, before, timed_from(after, 1h), at: 5h)
    expect not is_allowed(user_id, before, timed_from(after, each(0h, 5h)), at: 5h)
  }
}

test "a finished game never changes" {
  finished = with_claims([], resigned: [0])
  expect not is_allowed("bo", finished, with_claims([], resigned: [0, 1]))
  expect not is_allowed("ann", finished, Game { ..finished, title: "Never happened" })
  expect not is_allowed("ann", finished, Game { ..finished, accepted: ["bo", "ann"] })
}

test "a series stays a series, and a single game single" {
  (format, other) = each((Format.series, Format.single), (Format.single, Format.series))
  (seated, going) =
    (Game { ..table(), format }, Game { ..table(), format, play: Play(small_board, 2, format) })
  expect is_allowed("ann", seated, going)
  for before in [copy seated, copy going] {
    expect not is_allowed("ann", before, Game { ..before, format: other })
    expect not is_allowed("ann", before, Game { ..before, play: Play(small_board, 2, other) })
  }
}

// A series between Ann, Bo and Cy. `counts` says how many claims each round has had so far, which
// go round from its own seat, and from the smallest prime.
fn series(counts: [Int], resigned: List<Seat> = []) -> Game {
  dealt = Play(small_board, 3, :series)
  var earlier = List.filled_by(counts.size, round => {
    List.filled_by(counts[round], at => Claim { seat: (round + at) % 3, prime: dealt.primes[at] })
  })

  claims = earlier.pop() else panic("there's a round")
  Game {
    ..table(),
    format: :series,
    players: ["ann", "bo", "cy"].map(id => Player.member(id)),
    play: Play { ..dealt, claims, earlier, resigned },
  }
}

test "only the round that's being played changes" {
  expect is_allowed("bo", series([7]), series([8, 0]))
  expect is_allowed("bo", series([8, 0]), series([8, 1]))
  expect not is_allowed("bo", series([7]), series([8, 1]))
  expect not is_allowed("bo", series([8, 0]), series([7]))
  expect not is_allowed("bo", series([8, 0]), series([7, 1]))

  var rewritten = series([8, 1])
  if edit rewritten.play is some(play) { play.earlier[0][7].seat = 0 }
  expect not is_allowed("bo", series([8, 0]), rewritten)
}

test "a round begins just when the one before it ends" {
  expect not is_allowed("ann", series([6]), series([7, 0]))
  expect not is_allowed("bo", series([7]), series([8]))
  expect is_allowed("bo", series([8, 0]), series([8, 0, 0], resigned: [1]))
  expect not is_allowed("bo", series([8, 0]), series([8, 0], resigned: [1]))
  expect not is_allowed("bo", series([8, 1]), series([8, 1, 0], resigned: [1]))
  expect not is_allowed("bo", series([7]), series([8, 0, 0]))
  expect is_allowed("ann", series([8, 8, 7]), series([8, 8, 8]))
}

// Other rules refuse these changes too, so this asks the one rule by itself.
test "each seat opens its own round of a series" {
  fair = Change {
    before: series([8, 0]),
    after: series([8, 1]),
    user_id: "bo",
    now: Moment.epoch(),
  }

  expect fair.opens_rounds_fairly()
  var opened_twice = series([8, 1])
  if edit opened_twice.play is some(play) { play.claims[0].seat = 0 }
  for after in [opened_twice, series([8, 0, 0])] {
    expect not Change { ..fair, after }.opens_rounds_fairly()
  }
}

test "a new round's first turn is timed afresh, even for the player who ended the last" {
  expect is_allowed("bo", series([7]), timed_from(series([8, 0]), 5h), at: 5h)
  expect not is_allowed("bo", series([7]), series([8, 0]), at: 5h)
}
