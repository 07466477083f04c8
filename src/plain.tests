// A slow, plain reading of the rules, for tests to compare the game with. It takes only data from
// the game, such as where each plot is, and calls none of the game's rules.
import ./bridges { Bridge }
import ./city { City }
import ./districts { Good }
import ./layout { Layout }

const unreachable = 1_000_000

// The steps between every two plots.
pub type Distances { steps: List<List<Int>> }

fn gap(layout: Layout, a: Int, b: Int) -> Int {
  (layout.square(a).x - layout.square(b).x).abs() + (layout.square(a).y - layout.square(b).y).abs()
}

pub fn Distances.new(layout: Layout, bridges: [Bridge]) -> Distances {
  var steps = List.filled_by(64, a => List.filled_by(64, b => match gap(layout, a, b) {
    0 => 0
    1 => if a / 8 == b / 8 { 1 } else { 4 }
    else => unreachable
  }))

  for bridge in bridges {
    steps[bridge.from][bridge.to] = gap(layout, bridge.from, bridge.to)
    steps[bridge.to][bridge.from] = gap(layout, bridge.from, bridge.to)
  }

  for via in 0..64 {
    for a in 0..64 {
      for b in 0..64 {
        steps[a][b] = min(steps[a][b], steps[a][via] + steps[via][b])
      }
    }
  }

  Distances { steps }
}

// No two plots share a square, and anyone can walk anywhere without a bridge.
pub fn is_one_city(layout: Layout) -> Bool {
  steps = Distances(layout, []).steps
  every a in 0..64 {
    every b in 0..a { 0 < steps[a][b] < unreachable }
  }
}

// One trip, made once.
pub data Walk { home: Int, place: Int, spending: Int }

pub fn walks_of_day(city: City) -> List<Walk> {
  steps = Distances(city.layout, city.bridges).steps
  var walks = List<Walk>()
  for home in 0..64 {
    charter = districts.charters[home / 8]
    for good in charter.wants {
      sellers =
        city.shops.filter(shop => shop.good == good).sorted_by(shop => steps[home][shop.plot])
      place = sellers[0].plot
      if steps[home][place] <= 20 { walks.push(Walk { home, place, spending: charter.wealth }) }
    }

    for festival in city.festivals {
      if festival.guests == home / 8 {
        walks.grow_by(6, Walk { home, place: festival.plot, spending: 0 })
      }
    }
  }

  walks
}

pub fn Distances.total(self, walks: [Walk]) -> Int {
  walks.sum(walk => @steps[walk.home][walk.place])
}

// Where two ways are equally short a resident may take either, so this returns how many walks have
// to cross the bridge, and how many could.
pub fn crossings(city: City, walks: [Walk], bridge: Bridge) -> (Int, Int) {
  steps = Distances(city.layout, city.bridges).steps
  without = Distances(city.layout, city.bridges.filter(other => other != bridge)).steps
  length = gap(city.layout, bridge.from, bridge.to)
  have_to = walks.count(walk => without[walk.home][walk.place] > steps[walk.home][walk.place])
  could = walks.count(
    walk => [(bridge.from, bridge.to), (bridge.to, bridge.from)].any(((on, off)) => {
      steps[walk.home][on] + length + steps[off][walk.place] == steps[walk.home][walk.place]
    })
  )
  (have_to, could)
}
