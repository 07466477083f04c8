import ./bridges { Bridge }
import ./helpers { bridge, plot }
import ./layout

fn trip(home: Str, place: Str, times: trips.Times) -> Trip {
  Trip { home: plot(home), place: plot(place), purpose: :errand(:tea), times, route: [] }
}

fn start(bridges: [Bridge] = []) -> Position { Position { layout: layout.first(), bridges } }

test "trips are weighted by how often they were made" {
  expect total_steps(start(), [trip("A8", "B1", 3), trip("A1", "A2", 1)]) == 3 * 4 + 1
}

test "a raft slides toward the place that its residents visited" {
  trips = [trip("A8", "C2", 1)]
  :move(next) = choose(start(), trips, 0) else panic("A stayed")
  expect next.layout.are_adjacent(plot("A8"), plot("C2"))
  expect next.layout.corners[1..] == start().layout.corners[1..]
}

test "visitors don't move a raft, and nor do trips that stay on it" {
  expect choose(start(), [trip("C2", "A8", 9), trip("A1", "A8", 9)], 0) == :stay(:no_pull)
  expect night(start(), []).all(turn => turn.choice == :stay(:no_pull))
}

test "a raft stays if it can't get any nearer" {
  expect choose(start(), [trip("A8", "B1", 1)], 0) == :stay(:near_enough)
}

// By moving next to C2, A saves 7 steps on each trip there, and adds 39 to the one from E1.
fn pulled(times: trips.Times) -> List<Trip> { [trip("A8", "C2", times), trip("E1", "A5", 1)] }

test "a raft moves only if the whole city gains" {
  expect choose(start(), pulled(1), 0) == :stay(:outweighed(saving: 7, cost: 39))
  expect choose(start(), pulled(5), 0) is :stay(_)
  expect choose(start(), pulled(6), 0) is :move(_)
}

test "the loss of a bridge counts against a move, and a tie isn't enough" {
  bridged = start([bridge("A5", "E1")])
  expect choose(bridged, pulled(6), 0) == :stay(:outweighed(saving: 42, cost: 42))
  expect choose(bridged, pulled(7), 0) is :move(next) and next.bridges.is_empty()
}

test "each raft has one turn, and the one with the most outings goes first" {
  turns = night(start(), [trip("A8", "C2", 1), trip("H1", "F8", 2)])
  expect turns.map(turn => turn.district) == [7, 0, 1, 2, 3, 4, 5, 6]
  expect turns[1].before == turns[0].after() and turns[1].before != start()
}
