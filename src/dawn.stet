// The record of a day and its night, which is saved so that players can read it afterward.
import ./bridges { Bridge }
import ./districts { District, Plot }
import ./drift { Hindrance, Turn }
import ./favors { Favor }
import ./layout { Layout }
import ./players { Name }
import ./position { Position }
import ./takings { Takings }
import ./trips { Purpose, Trip }

pub data Dawn {
  dusk_layout: Layout,
  trips: Int,
  rafts: List<Raft>,  // in the order of their turns
  receipts: List<Receipt>,
  favors: List<Favor> = [],  // from A to H, and empty in a dawn from before there were favors
}

pub data Raft { district: District, outcome: Outcome }
pub type Outcome = moved(Move) | stayed(Hindrance)

pub data Move {
  east: Int,
  south: Int,
  steps_before: Int,  // for all of the day's trips
  steps_after: Int,
  pulls: List<Pull>,  // the strongest first
  broken: List<Bridge>,
}

// The trips from a district to one place, and the steps that its move saves on them, which may be
// fewer than none.
pub data Pull { place: Plot, purpose: Purpose, trips: Int, saving: Int }

// What one of a player's shops or bridges made.
pub data Receipt { owner: Name, source: Text, takings: Takings, rent: Rent }
pub type Rent = not_due | paid | unpaid

// The dawn has where the raft really went, the real totals, and just the bridges that were lost.
spec fn tells_of(move: Move, turn: Turn, after: Position, trips: [Trip]) -> Bool {
  start = turn.before.layout.corners[turn.district]
  end = after.layout.corners[turn.district]
  end.x == start.x + move.east
    and end.y == start.y + move.south
    and move.steps_before == drift.total_steps(turn.before, trips)
    and move.steps_after == drift.total_steps(after, trips)
    and every bridge: Bridge {
      move.broken.has(bridge) == (turn.before.bridges.has(bridge) and not after.bridges.has(bridge))
    }
}

pub fn explain(turn: Turn, trips: [Trip]) -> Raft {
  claim result.district == turn.district
  claim match turn.choice {
    :stay(hindrance) => result.outcome == :stayed(hindrance)
    :move(after) => result.outcome is :moved(move) and tells_of(move, turn, after, trips)
  }

  outcome: Outcome = match turn.choice {
    :move(after) => :moved(explain_move(turn.district, turn.before, after, trips))
    :stay(hindrance) => :stayed(hindrance)
  }

  Raft { district: turn.district, outcome }
}

fn explain_move(district: District, before: Position, after: Position, trips: [Trip]) -> Move {
  var pulls = List<Pull>()
  for (place, purpose), group in drift.outings(trips, district)
      .group_by(trip => (trip.place, trip.purpose)) {
    saving = drift.total_steps(before, group) - drift.total_steps(after, group)
    pulls.push(Pull { place, purpose, trips: group.sum(trip => trip.times), saving })
  }

  Move {
    east: after.layout.corners[district].x - before.layout.corners[district].x,
    south: after.layout.corners[district].y - before.layout.corners[district].y,
    steps_before: drift.total_steps(before, trips),
    steps_after: drift.total_steps(after, trips),
    pulls: pulls.sorted_by(pull => -pull.saving),
    broken: before.bridges.filter(bridge => not after.bridges.has(bridge)),
  }
}
