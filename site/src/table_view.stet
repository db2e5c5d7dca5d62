// A game that hasn't started, where its players are seated.
import browser { window }
import calls { Seen }
import icons { Icon }
import router
import extra/sortable { Sortable }
import widgets/combobox { Combobox }
import widgets/dialog
import widgets/toasts
import ../../share/computers { Computer }
import ../../share/ownership { max_players }
import ../../share/play { PlayerCount, min_players }
import ../../src/games { GameView, NamedPlayer }
import ../../src/hosting
import ../../src/lobby
import ./new_game_screen { BoardPreview, format_note }
import ./status

pub view TableView(game: GameView) {
  <main class="flow">
    <hgroup>
      <h1>{game.title}</h1>
      <p>
        if game.is_mine_to_host {
          "Seat two to four players, and drag them into the order of their turns."
        } else if status.is_invited(game) {
          "{game.host_name} has invited you to play. The game can't start until you answer."
        } else if game.auto_start is none {
          "Waiting for {game.host_name} to start the game."
        } else {
          "{game.host_name} is hosting, and needn't be here for the game to start."
        }
      </p>
      if status.auto_start_note(game) is some(note) {
        <p class="auto-start" role="status">{note}</p>
      }
      if game.format is :series {
        <p class="series">
          {format_note(game.format)}
          if not game.is_mine_to_host { " Accepting a seat accepts every round." }
        </p>
      }
    </hgroup>
    <div class="beside-map">
      <div class="stack">
        <Seats game={game}/>
        if game.is_mine_to_host {
          <HostControls game={game}/>
        } else {
          <GuestControls game={game}/>
        }
      </div>
      <BoardPreview board={game.board}/>
    </div>
  </main>
}

view Seats(game: GameView) {
  fn reorder(move: sortable.Move<Text>) {
    moved = game.players.first_where(it => key_of(it) == move.id) else return
    next = game.players.first_where(it => key_of(it) == move.before)
    await Server.hosting.reorder(game.id, moved.player, next?.player)
  }

  <h2>"Seats " <small class="muted">"{game.players.size} of {max_players}"</small></h2>
  if game.players.is_empty() {
    <p class="empty">"Nobody has a seat yet."</p>
  } else if game.is_mine_to_host {
    <Sortable
      items={game.players}
      id={seated => key_of(seated)}
      name={seated => seated.name}
      label="Seats"
      on.move={await reorder(value)}
    >
      view row(seated) { <SeatRow game={game} seated={seated}/> }
    </Sortable>
  } else {
    <ul class="list">
      for seated in game.players key key_of(seated) {
        <li><SeatRow game={game} seated={seated}/></li>
      }
    </ul>
  }
}

// Names that were saved by an earlier release may be shared, but keys never are.
fn key_of(seated: NamedPlayer) -> Text {
  match seated.player {
    :member(id) => id
    :computer(computer) => computer.name
  }
}

view SeatRow(game: GameView, seated: NamedPlayer) {
  seat = game.players.find(seated) else return

  <div class="seat">
    <span class="token seat-{seat}"></span>
    <strong>{seated.name}</strong>
    if seated.player is :computer(computer) {
      <span class="badge">"{computer.level} computer"</span>
    }
    if seat == game.my_seat { <span class="badge">"You"</span> }
    if game.invited.has(seated.player) {
      <span class="badge warning">"Hasn't accepted"</span>
    }
    if seat == 0 and game.format is :single { <small class="muted">"opens"</small> }
    if game.is_mine_to_host {
      <button
        class="ghost icon small"
        aria-label="Unseat {seated.name}"
        on.click={await Server.hosting.unseat(game.id, seated.player)}
      >
        <Icon name={icons.x}/>
      </button>
    }
  </div>
}

view HostControls(game: GameView) {
  live players = game.players.map(seated => seated.player)
  live is_open = Server.hosting.set_open.pending_for(game.id)?.is_open else game.is_open

  fn start() {
    // allow(unchecked-edit): the host is watching the seats fill up.
    await Server.hosting.start(game.id, Seen.of(@players))
  }

  fn delete() {
    if await dialog.confirm("Delete this table?", accept: "Delete", is_destructive: true) {
      await Server.hosting.delete(game.id)
      router.replace("/")
    }
  }

  if @players.size < max_players {
    <MemberPicker game={game}/>
    <div class="row">
      for computer in Computer.all if not @players.has(:computer(computer)) {
        <button
          class="small"
          aria-label="Seat {computer.label}"
          on.click={await Server.hosting.seat(game.id, :computer(computer))}
        >
          <Icon name={icons.bot}/>
          {computer.label}
          <span class="muted">{computer.level}</span>
        </button>
      }
    </div>
  }
  <div class="openness">
    <label>
      <input
        type="checkbox"
        role="switch"
        checked={@is_open}
        on.change={Server.hosting.set_open(game.id, checked)}
      />
      "Open table"
    </label>
    if @is_open { <CopyLink/> }
    <small class="muted">
      "At an open table, any member can take a free seat or watch the game."
    </small>
  </div>
  <AutoStartChoice game={game}/>
  <div class="row">
    <button class="primary" disabled={@players.size < min_players} on.click={await start()}>
      "Start the game"
    </button>
    <button class="ghost end" on.click={await delete()}>"Delete table"</button>
  </div>
}

const auto_start_choices: List<PlayerCount?> = [none, 2, 3, 4]

// These are buttons, since the arrow keys in a select would start the game on their way past 2.
view AutoStartChoice(game: GameView) {
  live pending = Server.hosting.set_auto_start.pending_for(game.id)
  live chosen = if @pending is some(call) { call.count } else { game.auto_start }

  <fieldset>
    <legend>"Start by itself"</legend>
    <div class="segmented">
      for i, choice in auto_start_choices key i {
        <button
          aria-pressed={choice == @chosen}
          on.click={Server.hosting.set_auto_start(game.id, choice)}
        >
          if choice is some(count) { "{count} players" } else { "Off" }
        </button>
      }
    </div>
    <small class="muted">
      "The game starts as soon as that many seats are taken and all have accepted, even if you're away. If they already are, it starts at once."
    </small>
  </fieldset>
}

view MemberPicker(game: GameView) {
  var typed = ""
  live found = Server.lobby.find_members(game.id, @typed)

  <Combobox
    aria-label="Seat a member"
    placeholder="Seat a member, by name"
    text={@typed}
    options={@found else []}
    mode={:auto_highlight}
    no_options="Nobody by that name. Open the table, and send them its link."
    on.input={@typed = value}
    on.pick={
      @typed = ""
      await Server.hosting.seat(game.id, value.player)
    }
  >
    view row(member) { {member.name} }
  </Combobox>
}

view CopyLink() {
  fn copy_link() {
    if await Clipboard.write("{window.origin}{router.shown_url()}") {
      toasts.show("The link is copied. Send it to your friends.", kind: :success)
    } else {
      toasts.show("The link couldn't be copied. Send them this page's address.", kind: :warning)
    }
  }

  <button class="link" on.click={await copy_link()}>"Copy its link"</button>
}

view GuestControls(game: GameView) {
  fn leave() {
    await Server.hosting.leave(game.id)
    router.replace("/")
  }

  // This button takes the place of the one that gave them the seat, so a second tap lands on it.
  fn ask_to_leave() {
    if await dialog.confirm("Leave this table?", accept: "Leave", is_destructive: true) {
      await leave()
    }
  }

  <div class="row">
    if status.is_invited(game) {
      <button class="primary" on.click={await Server.hosting.accept(game.id)}>
        "Accept the seat"
      </button>
      <button on.click={await leave()}>"Decline"</button>
    } else if game.my_seat is not none {
      <button on.click={await ask_to_leave()}>"Leave the table"</button>
    } else if game.players.size < max_players {
      <button class="primary" on.click={await Server.hosting.sit_down(game.id)}>
        "Take a seat"
      </button>
    } else {
      <p class="muted">"The seats are all taken, but you can stay and watch."</p>
    }
  </div>
}
