// Finding games, and people to play with.
import text_search
import server/backend { Request, User }
import ./access
import ./games
import ./games { GameView, NamedPlayer }
import ./naming
import ./state { database, State, UserName }

const page_size = 12
const max_suggestions = 8

// A search's cost is its size times the number of members. This has room for any name, even with
// each accent typed as a character of its own.
type Search = Text where it.size <= 500

// The games that the user hosts or plays in, until they're over. The newest is first. An
// invitation from a disabled host is left out, unless it has been accepted.
export query unfinished(user: User, db: State) -> List<GameView> {
  ids = db.games.all_with_key(it => it.unfinished_by_member, user.id).reversed().keys()
  ids.filter_map(id => {
    game = access.game(db, user, id)
    if db.disabled.has(game.host_id) and game.invited().has(:member(user.id)) { return none }
    games.view_of(db, user, id, game)
  })
}

// `next` is what to pass as `before` for the following page, if there is one.
pub data GamePage { games: List<GameView>, next: Text? }

// The one that ended last is first.
export query finished(user: User, db: State, before: Text?) -> GamePage {
  latest_first = db.games.all_by(it => it.finished_by_member).under(user.id).reversed()
  page = latest_first.page(before else "", page_size, (id, stored) => {
    games.view_of(db, user, id, try access.visible_game(user, stored))
  })

  GamePage { games: page.items, next: page.next }
}

// Other people's open games, unless their host is disabled. The tables with a free seat come first,
// from the newest, and then the rest, from the one that was active last.
export query open_games(user: User, db: State, before: Text?) -> GamePage {
  in_order = db.games.all_by(it => it.open_and_unfinished).reversed()
  page = in_order.page(before else "", page_size, (id, stored) => {
    game = try access.visible_game(user, stored)
    if access.takes_part(user, game) or db.disabled.has(game.host_id) { return none }
    games.view_of(db, user, id, game)
  })

  GamePage { games: page.items, next: page.next }
}

// The members whom the host could seat at this table, and whose names have `text` in them.
// It goes through every name, so it reads the store for itself. The page then asks again every two
// seconds, where a query that took `db` would be run after each change to any game.
export query find_members(user: User, request: Request, id: Text, text: Text) -> List<NamedPlayer> {
  database.read(request, db => {
    game = access.hosted_table(db, user, id)
    search = Search.of(text) else return []
    var found = List<NamedPlayer>()
    for (member_id, name) in named_like(db, search) {
      if found.size == max_suggestions { break }
      if game.seat_of(member_id) is none and not db.disabled.has(member_id) {
        found.push(NamedPlayer { player: :member(member_id), name })
      }
    }

    found
  })
}

// Ids and names, in the order of the names. But whoever has just that name is first, since Enter
// seats the first, and only a few are shown. Names with hidden characters come after the rest,
// since an earlier release let those copy others.
fn named_like(db: State, search: Search) -> List<(Text, UserName)> {
  typed = naming.as_read(search)
  folded = text_search.fold(typed)
  everyone = db.names.all_by(it => it.as_read).to_list()
  everyone
    .filter(((_, name)) => text_search.fold(naming.as_read(name)).contains(folded))
    .sorted_by(((_, name)) => (naming.as_read(name) != typed, naming.has_hidden_characters(name)))
}
