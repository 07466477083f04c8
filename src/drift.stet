// The night. Each raft gets one turn, in which it may slide to where the day's trips would have
// been shorter.
import ./districts { District, district_count, district_of, plot_count }
import ./layout { moves_only }
import ./position { Position }
import ./sliding { keeps_sound_bridges }
import ./trips { Trip }
import ./walking { Paths }

// ## Measuring

// One trip's part in the total: its length, times how often it was made.
spec fn weight(position: Position, trip: Trip) -> Int {
  trip.times * walking.distance(position, trip.home, trip.place)
}

// Returns the steps that these trips would take in a position, counting each as often as it was
// made.
pub fn total_steps(position: Position, trips: [Trip]) -> Int {
  claim result == trips.sum(trip => weight(position, trip))

  paths = Paths(position)
  var total = 0
  for place in 0..plot_count {
    invariant total
      == trips.sum(trip => if trip.place < place { weight(position, trip) } else { 0 })

    if not trips.any(trip => trip.place == place) { continue }
    walks = paths.walks_to(place)
    spec earlier = total
    for at, trip in trips {
      invariant total
        == earlier + trips[..at].sum(it => if it.place == place { weight(position, it) } else { 0 })

      if trip.place == place { total += trip.times * walks.steps_from(trip.home) }
    }
  }

  total
}

// The trips from a district to the others, which are what pull its raft.
pub fn outings(trips: [Trip], district: District) -> List<Trip> {
  trips.filter(trip => district_of(trip.home) == district and district_of(trip.place) != district)
}

// ## One raft's turn

// Why a raft stayed where it was.
pub type Hindrance =
  | no_pull  // Its residents didn't leave it.
  | wedged  // It had no room to move, or it was holding the city together.
  | near_enough  // No place within reach would shorten its residents' outings.
  | outweighed(saving: Int, cost: Int)  // The best move saves them that, but costs the others this.

pub type Choice = move(Position) | stay(Hindrance)

fn Choice.position_after(self, before: Position) -> Position {
  match self {
    :move(next) => next
    :stay(_) => before
  }
}

spec fn is_true_reason(
  reason: Hindrance,
  now: Position,
  trips: [Trip],
  district: District,
) -> Bool {
  own_trips = outings(trips, district)
  options = sliding.options(now, district)
  match reason {
    :no_pull => own_trips.is_empty()
    :wedged => options.is_empty()
    :near_enough => every option in options {
      total_steps(option, own_trips) >= total_steps(now, own_trips)
    }
    :outweighed(saving, cost) => 0 < saving <= cost and any option in options {
      total_steps(option, own_trips) == total_steps(now, own_trips) - saving
        and total_steps(option, trips) == total_steps(now, trips) - saving + cost
    }
  }
}

pub fn choose(position: Position, trips: [Trip], district: District) -> Choice {
  claim if result is :move(next) { moves_only(position.layout, next.layout, district) }
  claim if result is :move(next) { total_steps(next, trips) < total_steps(position, trips) }
  claim if result is :move(next) {
    total_steps(next, outings(trips, district)) < total_steps(position, outings(trips, district))
  }

  // It takes the best of the places that would help its residents, and stays only if none would
  // help the city too.
  claim if result is :move(next) { sliding.options(position, district).has(next) }
  claim every option in sliding.options(position, district) {
    if total_steps(option, outings(trips, district))
        < total_steps(position, outings(trips, district)) {
      total_steps(result.position_after(position), trips) <= total_steps(option, trips)
    }
  }

  claim if result is :stay(reason) { is_true_reason(reason, position, trips, district) }

  own_trips = outings(trips, district)
  if own_trips.is_empty() { return :stay(:no_pull) }
  options = sliding.options(position, district)
  if options.is_empty() { return :stay(:wedged) }

  own_steps = total_steps(position, own_trips)
  nearer = options.filter(option => total_steps(option, own_trips) < own_steps)
  best = nearer.min_by(option => total_steps(option, trips)) else return :stay(:near_enough)
  gain = total_steps(position, trips) - total_steps(best, trips)
  if gain > 0 { return :move(best) }

  saving = own_steps - total_steps(best, own_trips)
  :stay(:outweighed(saving, saving - gain))
}

// ## The whole night

pub data Turn { district: District, before: Position, choice: Choice }

pub fn Turn.after(self) -> Position { @choice.position_after(@before) }

// Only the raft whose turn it is moves, and only if that shortens the day's trips, and also its
// own residents'.
spec fn is_fair(turn: Turn, trips: [Trip]) -> Bool {
  if turn.choice is :move(next) {
    own_trips = outings(trips, turn.district)
    moves_only(turn.before.layout, next.layout, turn.district)
      and total_steps(next, trips) < total_steps(turn.before, trips)
      and total_steps(next, own_trips) < total_steps(turn.before, own_trips)
  } else {
    true
  }
}

// The rafts with the most outings go first, and each finds the city as the last one left it.
pub fn night(dusk: Position, trips: [Trip]) -> List<Turn> {
  claim result.size == district_count and result[0].before == dusk
  claim every i in 1..result.size { result[i].before == result[i - 1].after() }
  claim every turn in result { is_fair(turn, trips) }
  claim every turn in result { turn.choice == choose(turn.before, trips, turn.district) }
  claim every district in 0..district_count {
    any turn in result { turn.district == district }
  }

  // Whatever the order of the turns, the city never wakes up changed and no better off.
  claim morning(result) == dusk or total_steps(morning(result), trips) < total_steps(dusk, trips)
  claim morning(result) == dusk or keeps_sound_bridges(dusk, morning(result))

  order = List
    .filled_by(district_count, district => District(district))
    .sorted_by(district => -outings(trips, district).sum(trip => trip.times))
  var turns = List<Turn>(), position = dusk
  for at, district in order {
    invariant position == if at == 0 { dusk } else { turns[at - 1].after() }
    invariant at == 0 or turns[0].before == dusk
    invariant turns.map(turn => turn.district) == order[..at]
    invariant position == dusk or keeps_sound_bridges(dusk, position)
    invariant position == dusk or total_steps(position, trips) < total_steps(dusk, trips)

    turn = Turn { district, before: position, choice: choose(position, trips, district) }
    position = turn.after()
    turns.push(turn)
  }

  turns
}

// Returns where a night leaves the rafts.
pub fn morning(turns: [Turn]) -> Position { turns[turns.size - 1].after() }
