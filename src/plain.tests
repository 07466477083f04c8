// A slow, plain reading of the rules, for tests to compare the game with. It takes only data from
// the game, such as where each plot is, and calls none of the game's rules.
import ./bridges { Bridge }
import ./city { City }
import ./dawn { Move, Outcome, Pull }
import ./districts { Good, Plot, Square, plot_name }
import ./favors { Favor }
import ./layout { Layout }
import ./players { Name }
import ./position { Position }
import ./seasons { Result }
import ./shops { Shop }
import ./trips { Purpose, Trip }

const unreachable = 1_000_000

// ## Walks

// One way from a plot to another, with no plot between them.
data Way { from: Int, to: Int, steps: Int }

pub type Distances { ways: List<Way> }

fn gap(a: Square, b: Square) -> Int { (a.x - b.x).abs() + (a.y - b.y).abs() }

pub fn Distances.new(position: Position) -> Distances {
  squares = squares_of(position.layout)
  var ways = List<Way>()
  for from in 0..64 {
    for to in 0..64 {
      if gap(squares[from], squares[to]) != 1 { continue }
      ways.push(Way { from, to, steps: if from / 8 == to / 8 { 1 } else { 4 } })
    }
  }

  for bridge in position.bridges {
    steps = gap(squares[bridge.from], squares[bridge.to])
    ways.push(Way { from: bridge.from, to: bridge.to, steps })
    ways.push(Way { from: bridge.to, to: bridge.from, steps })
  }

  Distances { ways }
}

// Returns the steps from each plot, by trying every way until none makes a walk shorter.
pub fn Distances.to(self, place: Int) -> List<Int> {
  var steps = List.filled(64, unreachable), has_changed = true
  steps[place] = 0
  while has_changed {
    has_changed = false
    for way in @ways {
      if way.steps + steps[way.to] >= steps[way.from] { continue }
      steps[way.from] = way.steps + steps[way.to]
      has_changed = true
    }
  }

  steps
}

// No two plots share a square, and anyone can walk anywhere without a bridge.
pub fn is_one_city(layout: Layout) -> Bool { is_whole(squares_of(layout)) }

// One trip, made once.
pub data Walk { home: Int, place: Int, purpose: Purpose, spending: Int }

pub fn walks_of_day(city: City) -> List<Walk> {
  distances = Distances(city.position)
  steps = List.filled_by(64, plot => distances.to(plot))
  var walks = List<Walk>()
  for home in 0..64 {
    charter = districts.charters[home / 8]
    for good in charter.wants {
      sellers =
        city.shops.filter(shop => shop.good == good).sorted_by(shop => steps[home][shop.plot])
      place = sellers[0].plot
      if steps[home][place] <= 20 {
        walks.push(Walk { home, place, purpose: :errand(good), spending: charter.wealth })
      }
    }

    for festival in city.festivals {
      if festival.guests == home / 8 {
        walks.grow_by(6, Walk { home, place: festival.plot, purpose: :festival, spending: 0 })
      }
    }
  }

  walks
}

pub fn Distances.total(self, walks: [Walk]) -> Int {
  var steps = Map<Int, List<Int>>(), total = 0
  for walk in walks {
    total += steps.get_or_insert_by(walk.place, () => @to(walk.place))[walk.home]
  }

  total
}

// Where two ways are equally short a resident may take either. So the routes come from the game,
// and this checks that each of the day's walks has just one, which is a shortest way from its home
// to its place. Returns the route of each walk.
pub fn checked_routes(city: City, trips: [Trip]) -> List<List<Plot>> {
  distances = Distances(city.position)
  steps = List.filled_by(64, plot => distances.to(plot))
  walks = walks_of_day(city)
  expect trips.sum(trip => trip.times) == walks.size
  walks.map(walk => {
    [trip] = trips.filter(
      it => (it.home, it.place, it.purpose) == (walk.home, walk.place, walk.purpose)
    ) else panic("{walk} should be listed once")
    expect trip.times == walks.count(other => other == walk)
    expect trip.route.first() == walk.home and trip.route.last() == walk.place
    expect distances.along(trip.route) == steps[walk.place][walk.home]
    trip.route
  })
}

fn Distances.along(self, route: [Plot]) -> Int {
  var steps = 0
  for i in 1..route.size {
    ways = @ways.filter(way => way.from == route[i - 1] and way.to == route[i])
    steps += ways.map(way => way.steps).min() else unreachable
  }

  steps
}

// How often these routes go over a bridge, in either direction.
pub fn crossings(routes: [List<Plot>], bridge: Bridge) -> Int {
  var count = 0
  for route in routes {
    for i in 1..route.size {
      if [route[i - 1], route[i]].sorted() == [bridge.from, bridge.to].sorted() { count += 1 }
    }
  }

  count
}

// ## Slides

// Where each plot is, by its number.
type Squares = List<Square>

fn squares_of(layout: Layout) -> Squares { List.filled_by(64, plot => layout.square(plot)) }

fn beside(square: Square, east: Int, south: Int) -> Square {
  Square { x: square.x + east, y: square.y + south }
}

fn with_raft_moved(squares: Squares, raft: Int, east: Int, south: Int) -> Squares {
  List.filled_by(64, at => if at / 8 == raft {
    beside(squares[at], east, south)
  } else {
    squares[at]
  })
}

fn has_overlap(squares: Squares) -> Bool { Set.of(squares).size < 64 }

fn is_whole(squares: Squares) -> Bool {
  var unvisited = Set.of(squares), to_visit: List<Square> = [squares[0]]
  while to_visit.pop() is some(square) {
    if not unvisited.has(square) { continue }
    unvisited.swap_remove(square)
    for (east, south) in [(0, 1), (1, 0), (0, -1), (-1, 0)] {
      to_visit.push(beside(square, east, south))
    }
  }

  unvisited.is_empty() and not has_overlap(squares)
}

// Its ends are in one row or column, at most four apart, with no other plot between them.
fn stands(squares: Squares, bridge: Bridge) -> Bool {
  (a, b) = (squares[bridge.from], squares[bridge.to])
  between = squares.count(it => {
    min(a.x, b.x) <= it.x <= max(a.x, b.x) and min(a.y, b.y) <= it.y <= max(a.y, b.y)
  })

  (a.x == b.x or a.y == b.y) and gap(a, b) <= 4 and between == 2
}

// Where a raft ends up, the squares that it goes to get there, and the bridges that it spares.
data Slide { east: Int, south: Int, length: Int, standing: List<Bridge> }

// Returns every outcome of going to a place by a shortest way. A place comes up more than once if
// two such ways break different bridges.
fn slides(position: Position, raft: Int) -> List<Slide> {
  start = squares_of(position.layout)
  var found: List<Slide> = [Slide { east: 0, south: 0, length: 0, standing: position.bridges }]
  for length in 1..=12 {
    for from in found.filter(slide => slide.length == length - 1) {
      for east in from.east - 1..=from.east + 1 {
        for south in from.south - 1..=from.south + 1 {
          if found.any(it => it.east == east and it.south == south and it.length < length) {
            continue
          }

          squares = with_raft_moved(start, raft, east, south)
          if not is_whole(squares) { continue }
          is_squeezed = has_overlap(with_raft_moved(start, raft, east, from.south))
            and has_overlap(with_raft_moved(start, raft, from.east, south))
          if is_squeezed { continue }

          standing = from.standing.filter(bridge => stands(squares, bridge))
          found.push_unique(Slide { east, south, length, standing })
        }
      }
    }
  }

  found.split_off(1)
}

// The rules don't say which of two shortest ways a raft takes, so the game's answer is checked
// against all of them: it has each place once, nearest first, with the bridges that some way
// spares.
pub fn expect_every_slide(start: Position, raft: Int, options: [Position]) {
  possible = slides(start, raft)
  corner = start.layout.corners[raft]
  taken = options.map(option => {
    end = option.layout.corners[raft]
    possible.first_where(
      it => beside(corner, it.east, it.south) == end and it.standing == option.bridges
    ) else panic("no slide of raft {raft} ends at {end} with these bridges: {option.bridges}")
  })

  expect taken.map(it => (it.east, it.south)).sorted()
    == Set.of(possible.map(it => (it.east, it.south))).keys().sorted()
  expect taken.map(it => it.length).is_sorted()
}

// ## A raft's turn

pub fn outings(walks: [Walk], raft: Int) -> List<Walk> {
  walks.filter(walk => walk.home / 8 == raft and walk.place / 8 != raft)
}

fn total_in(position: Position, walks: [Walk]) -> Int { Distances(position).total(walks) }

// Returns what the dawn should say of a raft that has these options, and where that leaves the
// city.
pub fn turn(start: Position, walks: [Walk], raft: Int, options: [Position]) -> (Outcome, Position) {
  own = outings(walks, raft)
  if own.is_empty() { return (:stayed(:no_pull), start) }
  if options.is_empty() { return (:stayed(:wedged), start) }

  own_now = total_in(start, own)
  nearer = options.filter(option => total_in(option, own) < own_now)
  totals = nearer.map(option => total_in(option, walks))
  lowest = totals.min() else return (:stayed(:near_enough), start)
  best = nearer[totals.find(lowest) else panic("the lowest is one of them")]
  if lowest < total_in(start, walks) { return (:moved(move(start, best, walks, raft)), best) }

  others = walks.filter(walk => not own.has(walk))
  saving = own_now - total_in(best, own)
  cost = total_in(best, others) - total_in(start, others)
  (:stayed(:outweighed(saving, cost)), start)
}

fn move(start: Position, end: Position, walks: [Walk], raft: Int) -> Move {
  own = outings(walks, raft)
  var pulls = List<Pull>()
  for (place, purpose) in Set.of(own.map(walk => (walk.place, walk.purpose))) {
    alike = own.filter(walk => walk.place == place and walk.purpose == purpose)
    saving = total_in(start, alike) - total_in(end, alike)
    pulls.push(Pull { place, purpose, trips: alike.size, saving })
  }

  Move {
    east: end.layout.square(8 * raft).x - start.layout.square(8 * raft).x,
    south: end.layout.square(8 * raft).y - start.layout.square(8 * raft).y,
    steps_before: total_in(start, walks),
    steps_after: total_in(end, walks),
    pulls: strongest_first(pulls),
    broken: start.bridges.filter(bridge => not end.bridges.has(bridge)),
  }
}

// No rule orders pulls that are as strong as each other, so this does, for comparing them.
pub fn strongest_first(pulls: [Pull]) -> List<Pull> {
  pulls.sorted_by(pull => (-pull.saving, pull.place, pull.purpose is :festival))
}

// ## Favors

// Each district's favorite among the shops of the dusk, which are listed oldest first.
pub fn favorites(morning: Position, dusk_shops: [Shop]) -> List<Favor> {
  distances = Distances(morning)
  steps = dusk_shops.map(shop => distances.to(shop.plot))
  List.filled_by(8, raft => {
    var ranking = List<(Int, Int)>()
    for age, shop in dusk_shops {
      if shop.plot / 8 != raft {
        ranking.push((steps[age][8 * raft..8 * raft + 8].sum(), age))
      }
    }

    (total, age) = ranking.sorted()[0]
    Favor { district: raft, shop: dusk_shops[age], steps: total }
  })
}

// What the favors of a season come to for one player.
pub fn renown(won: [Favor], name: Name) -> Int {
  won
    .filter(favor => favor.shop.owner == name)
    .sum(favor => [4, 2, 3, 1, 1, 2, 2, 4][favor.district])
}

// The names are all of the players', in order.
pub fn result(won: [Favor], names: [Name]) -> Result {
  champions = names.filter(name => {
    renown(won, name) > 0 and names.all(other => renown(won, other) <= renown(won, name))
  })

  Result { champions, renown: champions.first().map(name => renown(won, name)) else 0 }
}

// ## Closing and reopening

// A shop that's open or may be reopened. `closed_when_cheap` has the ids of those that its keeper
// had closed when they bought this one, if they paid less than 60 coins.
data Entry {
  id: Int,
  plot: Plot,
  good: Good,
  keeper: Name,
  is_open: Bool = true,
  closed_when_cheap: List<Int>,
}

fn Entry.name(self) -> Text { "{@good.name} at {plot_name(@plot)}" }

// The players' shops, oldest first. Closing one only marks it, so it never leaves its place.
pub type Register { entries: List<Entry> = [], opened: Int = 0 }

pub fn Register.new() -> Register { Register {} }

// The players' open shops have to be just these, in the same order.
pub fn Register.expect_open(self, shops: [Shop]) {
  expect shops.map(shop => (shop.plot, shop.good, shop.owner))
    == @entries.filter(it => it.is_open).map(it => (it.plot, it.good, some(it.keeper)))
}

// Returns the reply's lines after the first.
pub fn Register.open(edit self, plot: Plot, good: Good, keeper: Name, paid: Int) -> List<Text> {
  @entries.retain(entry => entry.plot != plot)
  shut_out = @entries.filter(entry => paid < 60 and entry.keeper == keeper)
  closed_when_cheap = shut_out.map(entry => entry.id)
  @entries.push(Entry { id: @opened, plot, good, keeper, closed_when_cheap })
  @opened += 1

  names = shut_out.map(entry => entry.name())
  if names.is_empty() { [] } else { ["While it's open, you can't reopen {names.join(", ")}."] }
}

pub fn Register.close(edit self, plot: Plot) {
  for edit entry in @entries {
    if entry.plot == plot { entry.is_open = false }
  }
}

// Returns the reply.
pub fn Register.reopen(edit self, plot: Plot, keeper: Name) -> Text {
  kept = @entries.filter(entry => entry.is_open and entry.keeper == keeper)
  edit entry = @entries.first_where(
    it => it.plot == plot and it.keeper == keeper and not it.is_open
  ) else return "No: you have no shop to reopen there."
  if kept.size == 4 { return "No: a player may keep 4 shops at most." }
  to_close = kept
    .filter(it => it.closed_when_cheap.has(entry.id) or entry.closed_when_cheap.has(it.id))
    .map(it => plot_name(it.plot))
  if not to_close.is_empty() {
    return "No: a shop that cost less than 60 coins can't be kept together with an older one. "
      + "Close {to_close.join(", ")} first."
  }

  entry.is_open = true
  "You reopened {entry.name()}."
}

pub fn Register.end_day(edit self, closed_for_rent: [Plot]) {
  @entries.retain(entry => entry.is_open and not closed_for_rent.has(entry.plot))
}
