// What the server saves, and the rules that it follows. Rows are held in memory, and each change is
// synced to a log on disk before the reply is sent.
import server/members
import server/private_rows { Private }
import server/saved_state { Tx }
import server/store
import ./game { Game }
import ./naming
import ./roles { Role }
import ./rules { Change }

// A form shows the message that follows each `where`.
pub type UserName = Text
  where not it.is_blank() and it.char_count() <= 30, "Enter a name of up to 30 characters."

pub type State {
  // By user id. Show these to others, and not email addresses.
  pub names: Names = store.Table(),

  // By id. A row's owner is its host, and access.stet says who else may look inside it.
  pub games: Games = store.Table(),

  // The ids of the disabled members, which people.stet copies from their accounts. lobby.stet only
  // asks this, since a list that asked the accounts would be polled, and not follow each change.
  pub disabled: store.Table<Text, ()> = store.Table(),
}

pub type Names = store.Table<Text, UserName, store.InMemory, NameIndexes>

// `as_read` puts a host's search in order, and `letters` is for `naming.namesakes`.
pub data NameIndexes { as_read: store.Index<Text>, letters: store.Index<Text> }

// A rule keeps new names apart. With `add_unique`, the server wouldn't start on any saved ones that
// read alike.
pub NameIndexes is store.Indexes<Text, UserName> {
  fn add_keys(edit self, _id: Text, name: UserName) {
    @as_read.add(naming.as_read(name))
    @letters.add(naming.letters(name))
  }
}

pub type Games = store.Table<Text, Private<Game>, store.InMemory, GameIndexes>

pub data GameIndexes {
  unfinished_by_host: store.Index<Text>,
  unfinished_by_member: store.Index<Text>,
  finished_by_host: store.Index<(Text, Moment)>,
  finished_by_member: store.Index<(Text, Moment)>,
  open_and_unfinished: store.Index<(Bool, Moment)>,
  rematch_of: store.Index<Text>,
  computer_moves: store.Due,
}

pub GameIndexes is store.Indexes<Text, Private<Game>> {
  fn add_keys(edit self, _id: Text, stored: Private<Game>) {
    game = stored.read_for_index(@unfinished_by_host)
    if game.rematch_of is some(earlier_id) { @rematch_of.add_unique(earlier_id) }
    if game.is_over() {
      @finished_by_host.add((game.host_id, game.turn_began))
      for id in game.members() { @finished_by_member.add((id, game.turn_began)) }
      return
    }

    @unfinished_by_host.add(game.host_id)
    for id in game.members() { @unfinished_by_member.add(id) }
    if game.is_open {
      @open_and_unfinished.add((game.has_free_seat(), game.turn_began))
    }

    // The pause lets people see one move land before the next.
    if game.computer_to_move() is not none { @computer_moves.add(game.turn_began + 1s) }
  }
}

pub fn State.save(edit self, id: Str, take game: Game) {
  @games.put(id, Private(game.host_id, game))
}

// How many of the games that this member hosted ended in the 24 hours before `now`.
pub fn State.ended_in_last_day(self, host_id: Str, now: Moment) -> Int {
  claim result >= 0  // With a claim here, the rules' proofs needn't look inside the walk.

  @games.all_by(it => it.finished_by_host).under(host_id).after((host_id, now - 24h)).count()
}

pub State is store.Tables

pub const database = saved_state.Database<State>.new()

// Users sign in with an email address that they've shown is theirs. Their session is in a cookie.
pub const store_options: saved_state.Options = saved_state.Options {
  members: members.Options {
    token_transport: :cookie,
    names: :confirmed_emails,
    // So that an admin who leaves can be removed by another. Any admin can then demote or disable
    // the rest.
    top_role: Role.admin.rank(),
  },
}

pub State is saved_state.Stored {
  keeps_members = true
  keeps_jobs = true
  staff_role = Role.staff.rank()  // The lowest rank for an export that takes `Staff`.

  // This runs after every change, whichever mutation, job or sign-up made it. If a rule is broken,
  // nothing is saved. To add a rule, copy one of these, and test it in state.tests.
  fn rules(before: State, after: State, edit tx: Tx) {
    // A new table won't compile until it's listed here. Give it a rule, or write `name: _`.
    State { names, games, disabled } = after

    // Names
    only_own_name = names.all_changes(before.names, (member_id, _, _) => member_id == tx.user_id)
    kept_own_names = tx.keeps_rule(
      "only staff can set someone else's name",
      only_own_name or tx.role >= Role.staff.rank(),
    )
    proved require kept_own_names

    new_names_differ = names.all_new_values(
      before.names,
      name => name,
      name => naming.is_legible(name) and naming.namesakes(names, name).size == 1,
    )
    tx.guard_rule("a new name can be read, and doesn't read like another", new_names_differ)

    // Being disabled
    matches_accounts = disabled.all_changes(before.disabled, (member_id, _, row) => {
      (row is not none) == (tx.members.get(member_id)?.disabled == true)
    })

    tx.guard_rule("a member is listed as disabled just as their account is", matches_accounts)

    not_both_changed = disabled.all_changes(before.disabled, (_, _, _) => false)
      or games.all_changes(before.games, (_, _, _) => false)
    kept_games = tx.keeps_rule("disabling or enabling a member changes no game", not_both_changed)
    proved require kept_games

    rules_for_games(before, after, edit tx)
  }
}

fn rules_for_games(before: State, after: State, edit tx: Tx) {
  games = GameChanges { before: before.games, after: after.games }

  // The daily limit only looks at new games, so it can't stop one that's already set up.
  under_limit = after.games.all_changes(before.games, (_, old_row, _) => {
    old_row is not none or before.ended_in_last_day(tx.user_id, tx.now) < 100
  })

  kept_limit = tx.keeps_rule("no new game for a host of 100 that ended within a day", under_limit)
  proved require kept_limit

  // Setting up
  games.keep(edit tx, "a game keeps its first host, and its board", Change.keeps_its_host)
  games.keep(edit tx, "a game keeps its title and its origin", Change.keeps_its_title_and_origin)
  games.keep(edit tx, "a series stays a series, and a single game single", Change.keeps_its_format)

  // Seating and starting
  games.keep(edit tx, "only the host seats others, starts or deletes it", Change.is_seated_by_host)
  games.keep(edit tx, "only its host has a table start itself", Change.leaves_auto_start_to_host)
  games.keep(edit tx, "a table that starts by itself does so at once", Change.starts_when_it_fills)
  games.keep(edit tx, "an acceptance is one's own, and lasts", Change.accepts_only_for_oneself)
  games.keep(edit tx, "a game starts only once all have accepted", Change.starts_once_all_accept)
  games.keep(edit tx, "a game that has started keeps its seats", Change.keeps_its_seats)

  // Claiming
  games.keep(edit tx, "a game starts with its own board's primes", Change.deals_its_boards_primes)
  games.keep(edit tx, "players claim only on their own turn, and for good", Change.claims_in_turn)
  games.keep(edit tx, "a prime and its rotations are claimed once", Change.claims_a_free_prime)

  // The rounds of a series
  games.keep(edit tx, "only the round that's being played changes", Change.leaves_other_rounds)
  games.keep(edit tx, "a round begins just when the last one ends", Change.begins_rounds_on_time)
  games.keep(edit tx, "each seat opens its own round of a series", Change.opens_rounds_fairly)

  // Resigning and finishing
  games.keep(edit tx, "only someone who is idle is made to resign", Change.resigns_fairly)
  games.keep(edit tx, "a turn is timed from the moment that it begins", Change.times_each_turn)
  games.keep(edit tx, "a finished game never changes", Change.leaves_a_finished_game)
}

// All the games, before a change and after it.
type GameChanges { before: read Games, after: read Games }

// Every game that has changed has to follow this rule from rules.stet. That's checked at each
// change, and proved of every mutation and job. Its caller needs a `proved require` of its own, or
// the prover asks for this one of any games at all.
fn GameChanges.keep(self, edit tx: Tx, name: Literal, rule: fn(Change) -> Bool) {
  all_follow_it = @after.all_changes(@before, (_, old_row, new_row) => {
    rule(Change {
      before: opened(old_row),
      after: opened(new_row),
      user_id: tx.user_id,
      now: tx.now,
    })
  })

  is_kept = tx.keeps_rule(name, all_follow_it)
  proved require is_kept
}

fn opened(row: Private<Game>?) -> Game? {
  stored = try row
  stored.read(private_rows.read_as(stored.owner))
}
