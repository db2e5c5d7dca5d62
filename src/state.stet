// What the server saves, and the rules that it follows. Rows are held in memory, and each change is
// synced to a log on disk before the reply is sent.
import server/members
import server/private_rows { Private }
import server/saved_state
import server/store
import ./game { Game }
import ./naming
import ./roles { Role }
import ./rules { Change }

// A form shows the message that follows each `where`.
pub type UserName = Text
  where not it.is_blank() and it.char_count() <= 30, "Enter a name of up to 30 characters."

pub type State {
  // By user id. Show these to others, and not email addresses.
  pub names: Names = store.Table(),

  // By id. A row's owner is its host, and access.stet says who else may look inside it.
  pub games: Games = store.Table(),

  // The ids of the disabled members, copied from their accounts. A query that asked the accounts
  // would be polled by the page, and not follow each change at once.
  pub disabled: store.Table<Text, ()> = store.Table(),
}

pub type Names = store.Table<Text, UserName, store.InMemory, NameIndexes>

// `as_read` puts a host's search in order, and `letters` is for `naming.namesakes`.
pub data NameIndexes { as_read: store.Index<Text>, letters: store.Index<Text> }

// A rule keeps new names apart. With `add_unique`, the server wouldn't start on any saved ones that
// read alike.
pub NameIndexes is store.Indexes<Text, UserName> {
  fn add_keys(edit self, _id: Text, name: UserName) {
    @as_read.add(naming.as_read(name))
    @letters.add(naming.letters(name))
  }
}

pub type Games = store.Table<Text, Private<Game>, store.InMemory, GameIndexes>

pub data GameIndexes {
  unfinished_by_host: store.Index<Text>,
  unfinished_by_member: store.Index<Text>,
  finished_by_host: store.Index<(Text, Moment)>,
  finished_by_member: store.Index<(Text, Moment)>,
  open_and_unfinished: store.Index<(Bool, Moment)>,
  rematch_of: store.Index<Text>,
  computer_moves: store.Due,
}

pub GameIndexes is store.Indexes<Text, Private<Game>> {
  fn add_keys(edit self, _id: Text, stored: Private<Game>) {
    game = stored.read_for_index(@unfinished_by_host)
    if game.rematch_of is some(earlier_id) { @rematch_of.add_unique(earlier_id) }
    if game.is_over() {
      @finished_by_host.add((game.host_id, game.turn_began))
      for id in game.members() { @finished_by_member.add((id, game.turn_began)) }
      return
    }

    @unfinished_by_host.add(game.host_id)
    for id in game.members() { @unfinished_by_member.add(id) }
    if game.is_open {
      @open_and_unfinished.add((game.has_free_seat(), game.turn_began))
    }

    // The pause lets people see one move land before the next.
    if game.computer_to_move() is not none { @computer_moves.add(game.turn_began + 1s) }
  }
}

pub fn State.save(edit self, id: Str, take game: Game) {
  @games.put(id, Private(game.host_id, game))
}

// How many of the games that this member hosted ended in the 24 hours before `now`.
pub fn State.ended_in_last_day(self, host_id: Str, now: Moment) -> Int {
  claim result >= 0  // With a claim here, the rules' proofs needn't look inside the walk.

  @games.all_by(it => it.finished_by_host).under(host_id).after((host_id, now - 24h)).count()
}

pub State is store.Tables

pub const database = saved_state.Database<State>.new()

// Users sign in with an email address that they've shown is theirs. Their session is in a cookie.
pub const store_options: saved_state.Options = saved_state.Options {
  members: members.Options {
    token_transport: :cookie,
    names: :confirmed_emails,
    // So that an admin who leaves can be removed by another. Any admin can then demote or disable
    // the rest.
    top_role: Role.admin.rank(),
  },
}

pub State is saved_state.Stored {
  keeps_members = true
  keeps_jobs = true
  staff_role = Role.staff.rank()  // The lowest rank for an export that takes `Staff`.

  // This runs after every change, whichever mutation, job or sign-up made it. If a rule is broken,
  // nothing is saved. To add a rule, copy one of these, and test it in state.tests.
  fn rules(before: State, after: State, edit tx: saved_state.Tx) {
    // A new table won't compile until it's listed here. Give it a rule, or write `name: _`.
    State { names, games, disabled } = after

    only_own_name = names.all_changes(before.names, (member_id, _, _) => member_id == tx.user_id)
    kept_names = tx.keeps_rule(
      "only staff can set someone else's name",
      only_own_name or tx.role >= Role.staff.rank(),
    )
    proved require kept_names

    is_distinct = names.all_new_values(
      before.names,
      name => name,
      name => naming.is_legible(name) and naming.namesakes(names, name).size == 1,
    )
    tx.guard_rule("a new name can be read, and doesn't read like another", is_distinct)

    is_true_copy = disabled.all_changes(before.disabled, (member_id, _, row) => {
      (row is not none) == (tx.members.get(member_id)?.disabled == true)
    })

    tx.guard_rule("a member is listed as disabled just as their account is", is_true_copy)

    is_apart = disabled.all_changes(before.disabled, (_, _, _) => false)
      or games.all_changes(before.games, (_, _, _) => false)
    kept_apart = tx.keeps_rule("disabling or enabling a member changes no game", is_apart)
    proved require kept_apart

    same_host = all_games(before.games, games, tx, change => change.keeps_its_host())
    kept_host = tx.keeps_rule("whoever sets up a game hosts it, and its board is fixed", same_host)
    proved require kept_host

    same_origin = all_games(before.games, games, tx, change => change.keeps_its_title_and_origin())
    kept_origin = tx.keeps_rule("a game keeps its title, and what it's a rematch of", same_origin)
    proved require kept_origin

    same_format = all_games(before.games, games, tx, change => change.keeps_its_format())
    kept_format = tx.keeps_rule("a series stays a series, and a single game single", same_format)
    proved require kept_format

    // This only looks at new games, so it can't stop one that's already set up.
    is_paced = games.all_changes(before.games, (_, old_row, _) => {
      old_row is not none or before.ended_in_last_day(tx.user_id, tx.now) < 100
    })

    kept_pace = tx.keeps_rule("no new game for a host of 100 that ended within a day", is_paced)
    proved require kept_pace

    by_host = all_games(before.games, games, tx, change => change.is_seated_by_host())
    kept_seating = tx.keeps_rule("only the host seats others, starts a game or deletes it", by_host)
    proved require kept_seating

    is_chosen = all_games(before.games, games, tx, change => change.leaves_auto_start_to_host())
    kept_choice = tx.keeps_rule("only its host sets a table to start by itself", is_chosen)
    proved require kept_choice

    is_prompt = all_games(before.games, games, tx, change => change.starts_when_it_fills())
    kept_prompt = tx.keeps_rule("a table that's set to start by itself does so at once", is_prompt)
    proved require kept_prompt

    is_own = all_games(before.games, games, tx, change => change.accepts_only_for_oneself())
    kept_own = tx.keeps_rule("a member accepts their own seat, until they lose it", is_own)
    proved require kept_own

    agreed = all_games(before.games, games, tx, change => change.starts_once_all_accept())
    kept_agreed = tx.keeps_rule("a game starts only once all have accepted their seats", agreed)
    proved require kept_agreed

    same_seats = all_games(before.games, games, tx, change => change.keeps_its_seats())
    kept_seats = tx.keeps_rule("a game that has started keeps its seats", same_seats)
    proved require kept_seats

    is_dealt = all_games(before.games, games, tx, change => change.deals_its_boards_primes())
    kept_primes = tx.keeps_rule("a game starts with its own board's primes", is_dealt)
    proved require kept_primes

    in_turn = all_games(before.games, games, tx, change => change.claims_in_turn())
    kept_turns = tx.keeps_rule("players claim only on their own turn, and for good", in_turn)
    proved require kept_turns

    once = all_games(before.games, games, tx, change => change.claims_a_free_prime())
    kept_once = tx.keeps_rule("a prime and its rotations are claimed once", once)
    proved require kept_once

    same_rounds = all_games(before.games, games, tx, change => change.leaves_other_rounds())
    kept_rounds = tx.keeps_rule("only the round that's being played changes", same_rounds)
    proved require kept_rounds

    on_time = all_games(before.games, games, tx, change => change.begins_rounds_on_time())
    kept_going = tx.keeps_rule("a round begins just when the one before it ends", on_time)
    proved require kept_going

    by_seat = all_games(before.games, games, tx, change => change.opens_rounds_fairly())
    kept_openers = tx.keeps_rule("each seat opens its own round of a series", by_seat)
    proved require kept_openers

    willing = all_games(before.games, games, tx, change => change.resigns_fairly())
    kept_willing = tx.keeps_rule("only someone who is idle is made to resign", willing)
    proved require kept_willing

    is_timed = all_games(before.games, games, tx, change => change.times_each_turn())
    kept_time = tx.keeps_rule("a turn is timed from the moment that it begins", is_timed)
    proved require kept_time

    is_final = all_games(before.games, games, tx, change => change.leaves_a_finished_game())
    kept_final = tx.keeps_rule("a finished game never changes", is_final)
    proved require kept_final
  }
}

// Whether every game that has changed follows the rule.
fn all_games(before: Games, after: Games, tx: saved_state.Tx, rule: fn(Change) -> Bool) -> Bool {
  after.all_changes(before, (_, old_row, new_row) => {
    rule(Change {
      before: opened(old_row),
      after: opened(new_row),
      user_id: tx.user_id,
      now: tx.now,
    })
  })
}

fn opened(row: Private<Game>?) -> Game? {
  stored = try row
  stored.read(private_rows.read_as(stored.owner))
}
