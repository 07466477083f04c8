// The night. Each raft gets one turn, in which it may slide to where the day's trips would have
// been shorter.
import ./bridges { Bridge }
import ./districts { District, Plot, district_count, district_of, plot_count }
import ./layout { moves_only }
import ./sliding { Position }
import ./trips { Trip }
import ./walking { Paths }

// ## Measuring

// Returns the steps that these trips would take in a position, counting each as often as it was
// made.
pub fn total_steps(position: Position, trips: [Trip]) -> Int {
  paths = Paths(position.layout, position.bridges)
  var total = 0
  for place in 0..plot_count {
    if not trips.any(trip => trip.place == place) { continue }
    walks = paths.walks_to(place)
    for trip in trips {
      if trip.place == place { total += trip.times * walks.steps_from(trip.home) }
    }
  }

  total
}

// The trips from a district to the others, which are what pull its raft.
pub fn outings(trips: [Trip], district: District) -> List<Trip> {
  trips.filter(trip => district_of(trip.home) == district and district_of(trip.place) != district)
}

// ## One raft's turn

// Why a raft stayed where it was.
pub type Hindrance =
  | no_pull  // Its residents didn't leave it.
  | wedged  // It had no room to move, or it was holding the city together.
  | near_enough  // No place within reach would shorten its residents' outings.
  | outweighed(saving: Int, cost: Int)  // The best move saves them that, but costs the others this.

pub type Choice = move(Position) | stay(Hindrance)

pub fn choose(position: Position, trips: [Trip], district: District) -> Choice {
  claim if result is :move(next) { moves_only(position.layout, next.layout, district) }
  claim if result is :move(next) { total_steps(next, trips) < total_steps(position, trips) }
  claim if result is :move(next) {
    total_steps(next, outings(trips, district)) < total_steps(position, outings(trips, district))
  }

  own_trips = outings(trips, district)
  if own_trips.is_empty() { return :stay(:no_pull) }
  options = sliding.options(position, district)
  if options.is_empty() { return :stay(:wedged) }

  own_steps = total_steps(position, own_trips)
  nearer = options.filter(option => total_steps(option, own_trips) < own_steps)
  best = nearer.min_by(option => total_steps(option, trips)) else return :stay(:near_enough)
  gain = total_steps(position, trips) - total_steps(best, trips)
  if gain > 0 { return :move(best) }

  saving = own_steps - total_steps(best, own_trips)
  :stay(:outweighed(saving, saving - gain))
}

// ## The whole night

pub data Turn { district: District, before: Position, choice: Choice }

pub fn Turn.after(self) -> Position {
  match @choice {
    :move(next) => next
    :stay(_) => @before
  }
}

// Only the raft whose turn it is moves, and only if that shortens the day's trips, and also its
// own residents'.
spec fn is_fair(turn: Turn, trips: [Trip]) -> Bool {
  if turn.choice is :move(next) {
    own_trips = outings(trips, turn.district)
    moves_only(turn.before.layout, next.layout, turn.district)
      and total_steps(next, trips) < total_steps(turn.before, trips)
      and total_steps(next, own_trips) < total_steps(turn.before, own_trips)
  } else {
    true
  }
}

// The rafts with the most outings go first, and each finds the city as the last one left it.
pub fn night(dusk: Position, trips: [Trip]) -> List<Turn> {
  claim result.size == district_count and result[0].before == dusk
  claim every i in 1..result.size { result[i].before == result[i - 1].after() }
  claim every turn in result { is_fair(turn, trips) }

  // Whatever the order of the turns, the city never wakes up changed and no better off.
  claim morning(result) == dusk or total_steps(morning(result), trips) < total_steps(dusk, trips)

  order = List
    .filled_by(district_count, district => District(district))
    .sorted_by(district => -outings(trips, district).sum(trip => trip.times))
  var turns = List<Turn>(), position = dusk
  for district in order {
    turn = Turn { district, before: position, choice: choose(position, trips, district) }
    position = turn.after()
    turns.push(turn)
  }

  turns
}

// Returns where a night leaves the rafts.
pub fn morning(turns: [Turn]) -> Position { turns[turns.size - 1].after() }
