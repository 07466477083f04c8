// What a day's trips bring to each shop and bridge.
import ./bridges { Bridge }
import ./districts { Plot, district_count, district_of }
import ./shops { Shop }
import ./trips { Trip }

pub const toll = 1

pub data Takings { trips: Int, coins: Int }

// Each errand that ends at the plot is one sale, for what a resident of its district spends.
pub spec fn sales(trips: [Trip], plot: Plot) -> Int {
  trips.sum(trip => if trip.place == plot and trip.purpose is :errand(_) {
    trip.times * districts.charters[district_of(trip.home)].wealth
  } else {
    0
  })
}

// Each trip pays once if its route goes straight from either end of the bridge to the other.
pub spec fn tolls(trips: [Trip], bridge: Bridge) -> Int {
  trips.sum(trip => if goes(trip, bridge.from, bridge.to) or goes(trip, bridge.to, bridge.from) {
    trip.times * toll
  } else {
    0
  })
}

spec fn goes(trip: Trip, from: Plot, to: Plot) -> Bool {
  any i in 1..trip.route.size { trip.route[i - 1] == from and trip.route[i] == to }
}

pub fn of_shop(trips: [Trip], shop: Shop) -> Takings {
  claim result.coins == sales(trips, shop.plot)

  visits = trips.filter(trip => buys_at(trip, shop))
  Takings {
    trips: visits.sum(trip => trip.times),
    coins: visits.sum(trip => trip.times * districts.charter_of(trip.home).wealth),
  }
}

// A festival's guests buy nothing.
fn buys_at(trip: Trip, shop: Shop) -> Bool {
  trip.place == shop.plot and trip.purpose is :errand(_)
}

pub fn of_bridge(trips: [Trip], bridge: Bridge) -> Takings {
  claim result.coins == tolls(trips, bridge)

  crossings = trips.sum(trip => if crosses(trip, bridge) { trip.times } else { 0 })
  Takings { trips: crossings, coins: crossings * toll }
}

// A bridge is always the shortest way between its ends, so a walk from one to the other uses it.
fn crosses(trip: Trip, bridge: Bridge) -> Bool {
  any i in 1..trip.route.size { bridge.joins(trip.route[i - 1], trip.route[i]) }
}

// Says where a shop's customers come from, as in "A 16, E 3".
pub fn describe_customers(trips: [Trip], shop: Shop) -> Text {
  var counts = [0; district_count]
  for trip in trips {
    if buys_at(trip, shop) { counts[district_of(trip.home)] += trip.times }
  }

  var parts = List<Text>()
  for district, count in counts {
    if count > 0 { parts.push("{districts.letter(district)} {count}") }
  }

  if parts.is_empty() { "nobody" } else { parts.join(", ") }
}
