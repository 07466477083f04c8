import ./bridges { Bridge }
import ./helpers { bridge, plot }
import ./layout

fn steps(from: Str, to: Str, bridges: [Bridge] = []) -> Int {
  Paths(Position { layout: layout.first(), bridges }).walks_to(plot(to)).steps_from(plot(from))
}

test "a plot is one step, and a climb between rafts is four" {
  expect steps("A1", "A1") == 0
  expect steps("A1", "A8") == 4
  expect steps("A8", "B1") == 4
}

test "nobody walks on water, or across a corner" {
  expect steps("F3", "G1") == 1 + 4 + 2

  // Across E, a climb, across A, a climb, and down B.
  expect steps("E8", "B7") == 4 + 4 + 2 + 4 + 2
}

test "a bridge takes a step for each square, and saves the climb" {
  expect steps("A8", "B1", [bridge("A8", "B1")]) == 1
  expect steps("E8", "B7", [bridge("A8", "E8")]) == 3 + 4 + 2
  expect steps("B7", "E8", [bridge("A8", "E8"), bridge("A8", "B1")]) == 2 + 1 + 3
}
