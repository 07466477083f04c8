// The trips that residents make in a day. Sales, tolls and the night's pull are all read from this
// one list.
import ./city { City, Festival }
import ./districts { Good, Plot, district_of, plot_count }
import ./walking { Paths, Walks }

// A household goes without a good if its nearest shop is more steps away than this.
pub const patience = 20

// The trips that each invited household makes to a festival, however far away it is.
pub const festival_visits = 6

pub type Purpose = errand(Good) | festival

pub fn Purpose.text(self) -> Text {
  match self {
    :errand(good) => good.name
    :festival => "the festival"
  }
}

pub type Times = Int where 1 <= it <= 100

// A walk that a household completes `times` times in the day. The way home isn't another trip.
pub data Trip { home: Plot, place: Plot, purpose: Purpose, times: Times, route: List<Plot> }

// A shop as one household sees it.
data Choice { good: Good, steps: Int }

// Returns the position of the shop that a household goes to, if it goes at all.
fn choose(choices: [Choice], good: Good) -> Size? {
  claim (result is not none)
    == choices.any(choice => choice.good == good and choice.steps <= patience)
  claim if result is some(at) { at < choices.size and choices[at].good == good }

  // No shop with that good is nearer, and no older one is as near.
  claim if result is some(at) {
    every i, other in choices {
      if other.good == good {
        choices[at].steps < other.steps or (choices[at].steps == other.steps and at <= i)
      }
    }
  }

  var best: Size? = none, limit = patience + 1
  for at, choice in choices {
    invariant limit <= patience + 1 and (best is none) == (limit == patience + 1)
    invariant if best is some(i) { i < at and choices[i] == Choice { good, steps: limit } }

    if choice.good == good and choice.steps < limit {
      best = at
      limit = choice.steps
    }
  }

  best
}

// ## What the day's list has to be

spec fn is_same_errand(a: Trip, b: Trip) -> Bool {
  a.purpose is :errand(_) and a.purpose == b.purpose and a.home == b.home
}

spec fn has_no_errand_twice(trips: [Trip]) -> Bool {
  every i in 0..trips.size {
    every j in 0..i { not is_same_errand(trips[i], trips[j]) }
  }
}

// How often a household wants a good each day.
spec fn need(home: Plot, good: Good) -> Int {
  districts.charters[district_of(home)].wants.count(want => want == good)
}

spec fn steps(city: City, home: Plot, place: Plot) -> Int {
  Paths(city.position).walks_to(place).steps_from(home)
}

// The household goes for everything that it wants and can get.
spec fn has_every_errand(city: City, trips: [Trip], home: Plot) -> Bool {
  every shop in city.shops {
    if need(home, shop.good) > 0 and steps(city, home, shop.plot) <= patience {
      any trip in trips { trip.home == home and trip.purpose == :errand(shop.good) }
    }
  }
}

// The trip goes to a shop with that good. No other is nearer, and no older one is as near.
spec fn is_to_nearest(city: City, trip: Trip, good: Good) -> Bool {
  length = steps(city, trip.home, trip.place)
  length <= patience and any at, shop in city.shops {
    shop.plot == trip.place and shop.good == good and every i, other in city.shops {
      other_length = steps(city, trip.home, other.plot)
      other.good != good or length < other_length or (length == other_length and at <= i)
    }
  }
}

// The trip is made as often as the rules say, and by the way that was found to its place.
spec fn is_right(city: City, trip: Trip) -> Bool {
  trip.route == Paths(city.position).walks_to(trip.place).route_from(trip.home)
    and match trip.purpose {
      :errand(good) => trip.times == need(trip.home, good) and is_to_nearest(city, trip, good)
      :festival => trip.times == festival_visits
    }
}

spec fn visit_count(trips: [Trip], home: Plot, place: Plot) -> Int {
  trips.count(trip => trip.purpose is :festival and trip.home == home and trip.place == place)
}

// A household's visit to a place is listed once for each festival that invites it there.
spec fn has_each_visit_once(festivals: [Festival], trips: [Trip]) -> Bool {
  every home in 0..plot_count {
    every place in 0..plot_count {
      visit_count(trips, home, place) == festivals.count(
        festival => festival.guests == district_of(home) and festival.plot == place
      )
    }
  }
}

// ## Making it

// Returns the trips that are made if the city stays as it is until dusk.
pub fn of_day(city: City) -> List<Trip> {
  claim has_no_errand_twice(result)
  claim every home in 0..plot_count { has_every_errand(city, result, home) }
  claim has_each_visit_once(city.festivals, result)
  claim every trip in result { is_right(city, trip) }

  paths = Paths(city.position)
  walks = city.shops.map(shop => paths.walks_to(shop.plot))
  var trips = List<Trip>()
  for home in 0..plot_count {
    invariant has_no_errand_twice(trips)
    invariant every done in 0..home { has_every_errand(city, trips, done) }
    invariant every trip in trips { trip.home < home and trip.purpose is :errand(_) }
    invariant every trip in trips { is_right(city, trip) }

    trips.append(errands(city, walks, home))
  }

  for at, festival in city.festivals {
    invariant has_no_errand_twice(trips)
    invariant every home in 0..plot_count { has_every_errand(city, trips, home) }
    invariant has_each_visit_once(city.festivals[..at], trips)
    invariant every trip in trips { is_right(city, trip) }

    trips.append(visits(festival, paths.walks_to(festival.plot)))
  }

  trips
}

fn errands(city: City, walks: [Walks], home: Plot) -> List<Trip> {
  proved require walks.size == city.shops.size
  proved require every at, shop in city.shops {
    identical(walks[at], Paths(city.position).walks_to(shop.plot))
  }

  claim every trip in result { trip.home == home and trip.purpose is :errand(_) }
  claim every trip in result { is_right(city, trip) }
  claim has_every_errand(city, result, home)
  claim every i in 0..result.size {
    every j in 0..i { result[i].purpose != result[j].purpose }
  }

  choices = List.filled_by(city.shops.size, at => Choice {
    good: city.shops[at].good,
    steps: walks[at].steps_from(home),
  })

  Good.all.filter_map(good => {
    times = try Times.of(districts.charter_of(home).wants.count(want => want == good))
    at = try choose(choices, good)
    Trip {
      home,
      place: city.shops[at].plot,
      purpose: :errand(good),
      times,
      route: walks[at].route_from(home),
    }
  })
}

fn visits(festival: Festival, walks: Walks) -> List<Trip> {
  claim has_each_visit_once([festival], result)
  claim every trip in result {
    trip.purpose is :festival
      and trip.place == festival.plot
      and trip.times == festival_visits
      and trip.route == walks.route_from(trip.home)
  }

  districts.plots_of(festival.guests).map(home => {
    route = walks.route_from(home)
    Trip { home, place: festival.plot, purpose: :festival, times: festival_visits, route }
  })
}
