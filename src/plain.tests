// A slow, plain reading of the rules, for tests to compare the game with. It takes only data from
// the game, such as where each plot is, and calls none of the game's rules.
import ./bridges { Bridge }
import ./city { City }
import ./districts { Square }
import ./layout { Layout }
import ./sliding { Position }

const unreachable = 1_000_000

// The steps between every two plots.
pub type Distances { steps: List<List<Int>> }

fn gap(layout: Layout, a: Int, b: Int) -> Int {
  (layout.square(a).x - layout.square(b).x).abs() + (layout.square(a).y - layout.square(b).y).abs()
}

pub fn Distances.new(layout: Layout, bridges: [Bridge]) -> Distances {
  var steps = List.filled_by(64, a => List.filled_by(64, b => match gap(layout, a, b) {
    0 => 0
    1 => if a / 8 == b / 8 { 1 } else { 4 }
    else => unreachable
  }))

  for bridge in bridges {
    steps[bridge.from][bridge.to] = gap(layout, bridge.from, bridge.to)
    steps[bridge.to][bridge.from] = gap(layout, bridge.from, bridge.to)
  }

  for via in 0..64 {
    for a in 0..64 {
      for b in 0..64 {
        steps[a][b] = min(steps[a][b], steps[a][via] + steps[via][b])
      }
    }
  }

  Distances { steps }
}

// No two plots share a square, and anyone can walk anywhere without a bridge.
pub fn is_one_city(layout: Layout) -> Bool {
  steps = Distances(layout, []).steps
  every a in 0..64 {
    every b in 0..a { 0 < steps[a][b] < unreachable }
  }
}

// One trip, made once.
pub data Walk { home: Int, place: Int, spending: Int }

pub fn walks_of_day(city: City) -> List<Walk> {
  steps = Distances(city.layout, city.bridges).steps
  var walks = List<Walk>()
  for home in 0..64 {
    charter = districts.charters[home / 8]
    for good in charter.wants {
      sellers =
        city.shops.filter(shop => shop.good == good).sorted_by(shop => steps[home][shop.plot])
      place = sellers[0].plot
      if steps[home][place] <= 20 { walks.push(Walk { home, place, spending: charter.wealth }) }
    }

    for festival in city.festivals {
      if festival.guests == home / 8 {
        walks.grow_by(6, Walk { home, place: festival.plot, spending: 0 })
      }
    }
  }

  walks
}

pub fn Distances.total(self, walks: [Walk]) -> Int {
  walks.sum(walk => @steps[walk.home][walk.place])
}

// Where two ways are equally short a resident may take either, so this returns how many walks have
// to cross the bridge, and how many could.
pub fn crossings(city: City, walks: [Walk], bridge: Bridge) -> (Int, Int) {
  steps = Distances(city.layout, city.bridges).steps
  without = Distances(city.layout, city.bridges.filter(other => other != bridge)).steps
  length = gap(city.layout, bridge.from, bridge.to)
  have_to = walks.count(walk => without[walk.home][walk.place] > steps[walk.home][walk.place])
  could = walks.count(
    walk => [(bridge.from, bridge.to), (bridge.to, bridge.from)].any(((on, off)) => {
      steps[walk.home][on] + length + steps[off][walk.place] == steps[walk.home][walk.place]
    })
  )
  (have_to, could)
}

// ## Slides

// Where each plot is, by its number.
type Squares = List<Square>

fn beside(square: Square, east: Int, south: Int) -> Square {
  Square { x: square.x + east, y: square.y + south }
}

fn with_raft_moved(squares: Squares, raft: Int, east: Int, south: Int) -> Squares {
  List.filled_by(64, at => if at / 8 == raft {
    beside(squares[at], east, south)
  } else {
    squares[at]
  })
}

fn has_overlap(squares: Squares) -> Bool { Set.of(squares).size < 64 }

fn is_whole(squares: Squares) -> Bool {
  var unvisited = Set.of(squares), to_visit: List<Square> = [squares[0]]
  while to_visit.pop() is some(square) {
    if not unvisited.has(square) { continue }
    unvisited.swap_remove(square)
    for (east, south) in [(0, 1), (1, 0), (0, -1), (-1, 0)] {
      to_visit.push(beside(square, east, south))
    }
  }

  unvisited.is_empty() and not has_overlap(squares)
}

// Its ends are in one row or column, at most four apart, with no other plot between them.
fn stands(squares: Squares, bridge: Bridge) -> Bool {
  (a, b) = (squares[bridge.from], squares[bridge.to])
  between = squares.count(it => {
    min(a.x, b.x) <= it.x <= max(a.x, b.x) and min(a.y, b.y) <= it.y <= max(a.y, b.y)
  })

  (a.x == b.x or a.y == b.y) and (a.x - b.x).abs() + (a.y - b.y).abs() <= 4 and between == 2
}

// Where a raft ends up, the squares that it goes to get there, and the bridges that it spares.
data Slide { east: Int, south: Int, length: Int, standing: List<Bridge> }

// Returns every outcome of going to a place by a shortest way. A place comes up more than once if
// two such ways break different bridges.
fn slides(layout: Layout, bridges: [Bridge], raft: Int) -> List<Slide> {
  start = List.filled_by(64, plot => layout.square(plot))
  var found: List<Slide> = [Slide { east: 0, south: 0, length: 0, standing: bridges }]
  for length in 1..=12 {
    for from in found.filter(slide => slide.length == length - 1) {
      for east in from.east - 1..=from.east + 1 {
        for south in from.south - 1..=from.south + 1 {
          if found.any(it => it.east == east and it.south == south and it.length < length) {
            continue
          }

          squares = with_raft_moved(start, raft, east, south)
          if not is_whole(squares) { continue }
          is_squeezed = has_overlap(with_raft_moved(start, raft, east, from.south))
            and has_overlap(with_raft_moved(start, raft, from.east, south))
          if is_squeezed { continue }

          standing = from.standing.filter(bridge => stands(squares, bridge))
          found.push_unique(Slide { east, south, length, standing })
        }
      }
    }
  }

  found.split_off(1)
}

// The rules don't say which of two shortest ways a raft takes, so the game's answer is checked
// against all of them: it has each place once, nearest first, with the bridges that some way
// spares.
pub fn expect_every_slide(start: Position, raft: Int, options: [Position]) {
  possible = slides(start.layout, start.bridges, raft)
  corner = start.layout.corners[raft]
  taken = options.map(option => {
    end = option.layout.corners[raft]
    possible.first_where(
      it => beside(corner, it.east, it.south) == end and it.standing == option.bridges
    ) else panic("no slide of raft {raft} ends at {end} with these bridges: {option.bridges}")
  })

  expect taken.map(it => (it.east, it.south)).sorted()
    == Set.of(possible.map(it => (it.east, it.south))).keys().sorted()
  expect taken.map(it => it.length).is_sorted()
}
