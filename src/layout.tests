// Returns the first day's positions, with some rafts moved east and south.
fn shifted(moves: [(District, Int, Int)]) -> Corners {
  var corners = first().corners
  for (district, east, south) in moves {
    corners[district].x += east
    corners[district].y += south
  }

  corners
}

test "rafts can't overlap" {
  expect Layout.of(shifted([(0, 0, 0)])) is not none
  expect Layout.of(shifted([(0, 1, 0)])) is none
}

test "a raft can't float off, or hang on by a corner" {
  expect Layout.of(shifted([(2, 3, -1)])) is none
  expect Layout.of(shifted([(0, -3, 0)])) is not none
  expect Layout.of(shifted([(0, -4, 0)])) is none
}

test "a city can't be in two parts, even if every raft has a neighbor" {
  expect Layout.of(shifted([(2, 9, 0), (3, 9, 0), (7, 9, 0)])) is none
}

test "each plot is found on its own square" {
  plot = each(0..plot_count)
  expect first().plot_at(first().square(plot)) == plot
  expect first().plot_at(Square { x: 2, y: 2 }) is none
}
