// Where the rafts are. A Layout holds one position for each raft and nothing about its shape, so
// no move can change a shape. Only this module can make one.
import server/store
import ./districts { District, Plot, Square, district_count, district_of, plot_count }

pub type Corners = [Square; district_count]

pub type Layout { pub readonly corners: Corners }
  claim has_no_overlap(@corners)
  claim is_connected(@corners)

pub Layout is store.Row

// Returns none unless the rafts make one city, with none on top of another.
pub fn Layout.of(corners: Corners) -> Layout? {
  claim (result is not none) == (has_no_overlap(corners) and is_connected(corners))
  claim if result is some(layout) { layout.corners == corners }

  if has_no_overlap(corners) and is_connected(corners) { Layout { corners } } else { none }
}

pub fn first() -> Layout {
  var corners: Corners = [Square { x: 0, y: 0 }; district_count]
  for district, charter in districts.charters { corners[district] = charter.start }

  Layout.of(corners) else panic("the charters describe a whole city")
}

pub fn Layout.square(self, plot: Plot) -> Square {
  Square { x: x_of(@corners, plot), y: y_of(@corners, plot) }
}

pub proof fn no_square_has_two_plots(layout: Layout, a: Plot, b: Plot) {
  claim if a != b { layout.square(a) != layout.square(b) }
}

// Two plots of one district lie the same way from each other, wherever the rafts are.
pub proof fn shapes_are_kept(one: Layout, other: Layout, a: Plot, b: Plot) {
  require district_of(a) == district_of(b)
  claim one.square(a).x - one.square(b).x == other.square(a).x - other.square(b).x
  claim one.square(a).y - one.square(b).y == other.square(a).y - other.square(b).y
}

// Returns the plot on a square, or none for open water.
pub fn Layout.plot_at(self, square: Square) -> Plot? {
  for plot in 0..plot_count {
    if @square(plot) == square { return plot }
  }

  none
}

pub fn Layout.are_adjacent(self, a: Plot, b: Plot) -> Bool { separation(@corners, a, b) == 1 }

// Returns none if the raft would then overlap another, or the city would be in pieces.
pub fn Layout.shifted(self, district: District, east: Int, south: Int) -> Layout? {
  claim if result is some(after) { moves_only(self, after, district) }

  Layout.of(shift(@corners, district, east, south))
}

pub spec fn moves_only(before: Layout, after: Layout, district: District) -> Bool {
  every other in 0..district_count {
    other == district or after.corners[other] == before.corners[other]
  }
}

// Whether the raft would be clear of the others, even if it no longer touched them.
pub fn Layout.has_room(self, district: District, east: Int, south: Int) -> Bool {
  has_no_overlap(shift(@corners, district, east, south))
}

fn shift(take corners: Corners, district: District, east: Int, south: Int) -> Corners {
  corners[district] = corners[district].plus(east, south)
  corners
}

fn x_of(corners: Corners, plot: Plot) -> Int {
  corners[district_of(plot)].x + districts.offsets[plot].x
}

fn y_of(corners: Corners, plot: Plot) -> Int {
  corners[district_of(plot)].y + districts.offsets[plot].y
}

// How far apart two plots are, going along rows and columns.
fn separation(corners: Corners, a: Plot, b: Plot) -> Int {
  (x_of(corners, a) - x_of(corners, b)).abs() + (y_of(corners, a) - y_of(corners, b)).abs()
}

fn has_no_overlap(corners: Corners) -> Bool {
  every a in 0..plot_count {
    every b in 0..a { separation(corners, a, b) > 0 }
  }
}

// Two rafts touch if they share an edge. A corner isn't enough.
fn touch(corners: Corners, first: District, second: District) -> Bool {
  size = districts.plots_per_district
  any a in first * size..(first + 1) * size {
    any b in second * size..(second + 1) * size { separation(corners, a, b) == 1 }
  }
}

// Says of each raft whether it belongs.
type Group = [Bool; district_count]

// No raft in the group touches one outside it.
spec fn is_island(corners: Corners, group: Group) -> Bool {
  every inner in 0..district_count {
    every outer in 0..district_count {
      if group[inner] and not group[outer] { not touch(corners, inner, outer) }
    }
  }
}

// Spreads out from the first raft, taking in one that touches the others at each turn.
fn is_connected(corners: Corners) -> Bool {
  // Any island that has the first raft on it is the whole city.
  claim if result {
    every group: Group {
      if group[0] and is_island(corners, group) {
        every d in 0..district_count { group[d] }
      }
    }
  }

  var is_reached = [false; district_count]
  is_reached[0] = true
  for _ in 1..district_count {
    invariant every group: Group {
      if group[0] and is_island(corners, group) {
        every d in 0..district_count {
          if is_reached[d] { group[d] }
        }
      }
    }

    next = find_neighbor(corners, is_reached) else return false
    is_reached[next] = true
  }

  is_reached.all(it => it)
}

// Finds a raft outside a group that touches one inside it.
fn find_neighbor(corners: Corners, is_inside: Group) -> District? {
  claim if result is some(found) {
    any inner in 0..district_count { is_inside[inner] and touch(corners, inner, found) }
  }

  for outer in 0..district_count {
    for inner in 0..district_count {
      if is_inside[inner] and not is_inside[outer] and touch(corners, inner, outer) { return outer }
    }
  }

  none
}
