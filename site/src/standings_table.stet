// Each player's score in every round of a series, and their total.
import fields
import extra/data_table
import ../../share/ownership { Seat }
import ../../share/play { Play }
import ./progress { Progress }
import ./rounds
import ./scoreboard { Crown }

data Row { seat: Seat, name: Text, total: Int }

Row is fields.Fields

pub view StandingsTable(play: Play, progress: Progress) {
  live rows = progress.position.seats()
    .map(seat => Row { seat, name: progress.position.names[seat], total: progress.tally(seat) })
  live columns = columns_for(play)
  live table = data_table.table(@rows, row => "{row.seat}", @columns)

  <section class="standings">
    <h2>"Standings " <small class="muted">"The score in each round."</small></h2>
    <data_table.Table table={@table} label="Standings" cards={false}>
      view cell(row, field) {
        if field.to_int() is some(round) {
          if rounds.is_unplayed(play, round) {
            <span class="muted" role="img" aria-label="Not played">"–"</span>
          } else if progress.standings?.rounds.get(round) is some(territory) {
            "{territory.score(row.seat)}"
          }
        } else if field == "total" {
          <strong>"{row.total}"</strong>
        } else {
          <div class="entrant">
            <span class="token seat-{row.seat}"></span>
            <span class="name">
              <span title={row.name}>{row.name}</span>
              if not play.is_in(row.seat) { <small class="muted">" (resigned)"</small> }
            </span>
            if progress.winners.has(row.seat) { <Crown/> }
          </div>
        }
      }
    </data_table.Table>
    for round in rounds.all(play) if rounds.is_unplayed(play, round) {
      <small class="muted">"Round {round + 1}: not played."</small>
    }
  </section>
}

// A round's column has that round for its field.
fn columns_for(play: Play) -> List<data_table.Column> {
  var columns = rounds.all(play).map(round => {
    data_table.column("{round}", "{round + 1}", numeric: true, has_data: false)
  })

  columns.insert(0, data_table.column("name", "Player", sortable: false))
  columns.push(data_table.column("total", "Total", sortable: false))
  columns
}
