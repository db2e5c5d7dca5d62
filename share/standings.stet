// The scores of a series, and who wins it. None of this is saved, so it can't disagree with the
// claims.
import ./ownership { Holders, Seat, max_players }
import ./play { Play }
import ./territory { Survey, Territory }

// `rounds` has the last board of each round so far. One that wasn't played has an empty board.
pub type Standings { pub readonly rounds: List<Territory> }

pub fn Standings.new(survey: Survey, play: Play) -> Standings {
  claim result.rounds.size == play.round() + 1
  claim every round in 0..result.rounds.size {
    any holders: Holders {
      play.round_alone(round).is_held_by(holders)
        and survey.is_colored(result.rounds[round].owners, holders)
    }
  }

  rounds =
    List.filled_by(play.round() + 1, round => Territory(survey, play.round_alone(round).holders()))
  Standings { rounds }
}

pub fn Standings.total(self, seat: Seat) -> Int {
  claim result == @rounds.sum(territory => territory.score(seat))

  @rounds.sum(territory => territory.score(seat))
}

// All of a player's points in every round, whether or not they were connected.
pub fn Standings.points_owned(self, seat: Seat) -> Int {
  claim result == @rounds.sum(territory => territory.owners.count((_, owner) => owner == seat))

  @rounds.sum(territory => territory.area(seat))
}

// The players with the best total, among those who haven't resigned.
pub fn Standings.front_runners(self, play: Play) -> List<Seat> {
  best_of(play.contenders(), seat => @total(seat))
}

// Those who would win if the series ended as it stands.
pub fn Standings.leaders(self, play: Play) -> List<Seat> {
  claim every seat in 0..max_players {
    result.has(seat)
      == (play.is_in(seat) and every rival in 0..max_players {
        if play.is_in(rival) { not @is_ahead(rival, seat) }
      })
  }

  // Resigning is never a way to win, and scattered points never make up for a lower total.
  claim every seat in result {
    not play.resigned.has(seat)
      and every rival in play.contenders() { @total(rival) <= @total(seat) }
  }

  // Somebody wins.
  claim result.is_empty() == play.contenders().is_empty()

  best_of(@front_runners(play), seat => @points_owned(seat))
}

pub spec fn Standings.is_ahead(self, seat: Seat, rival: Seat) -> Bool {
  @total(seat) > @total(rival)
    or (@total(seat) == @total(rival) and @points_owned(seat) > @points_owned(rival))
}

fn best_of(seats: [Seat], measure: fn(Seat) -> Int) -> List<Seat> {
  seats.filter(seat => seats.all(rival => measure(rival) <= measure(seat)))
}
