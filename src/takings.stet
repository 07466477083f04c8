// What a day's trips bring to each shop and bridge.
import ./bridges { Bridge }
import ./districts { district_count, district_of }
import ./shops { Shop }
import ./trips { Trip }

pub const toll = 1

pub data Takings { trips: Int, coins: Int }

pub fn of_shop(trips: [Trip], shop: Shop) -> Takings {
  visits = trips.filter(trip => buys_at(trip, shop))
  Takings {
    trips: visits.sum(trip => trip.times),
    coins: visits.sum(trip => trip.times * districts.charter_of(trip.home).wealth),
  }
}

// A festival's guests buy nothing.
fn buys_at(trip: Trip, shop: Shop) -> Bool {
  trip.place == shop.plot and trip.purpose is :errand(_)
}

pub fn of_bridge(trips: [Trip], bridge: Bridge) -> Takings {
  crossings = trips.sum(trip => if crosses(trip, bridge) { trip.times } else { 0 })
  Takings { trips: crossings, coins: crossings * toll }
}

// A bridge is always the shortest way between its ends, so a walk from one to the other uses it.
fn crosses(trip: Trip, bridge: Bridge) -> Bool {
  any i in 1..trip.route.size { bridge.joins(trip.route[i - 1], trip.route[i]) }
}

// Says where a shop's customers come from, as in "A 16, E 3".
pub fn describe_customers(trips: [Trip], shop: Shop) -> Text {
  var counts = [0; district_count]
  for trip in trips {
    if buys_at(trip, shop) { counts[district_of(trip.home)] += trip.times }
  }

  var parts = List<Text>()
  for district, count in counts {
    if count > 0 { parts.push("{districts.letter(district)} {count}") }
  }

  if parts.is_empty() { "nobody" } else { parts.join(", ") }
}
