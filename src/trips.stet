// The trips that residents make in a day. Sales, tolls and the night's pull are all read from this
// one list.
import ./city { City, Festival }
import ./districts { Good, Plot, plot_count }
import ./walking { Walks }

// A household goes without a good if its nearest shop is more steps away than this.
pub const patience = 20

// The trips that each invited household makes to a festival, however far away it is.
pub const festival_visits = 6

pub type Purpose = errand(Good) | festival

pub fn Purpose.text(self) -> Text {
  match self {
    :errand(good) => good.name
    :festival => "the festival"
  }
}

pub type Times = Int where 1 <= it <= 100

// A walk that a household completes `times` times in the day. The way home isn't another trip.
pub data Trip { home: Plot, place: Plot, purpose: Purpose, times: Times, route: List<Plot> }

// A shop as one household sees it.
data Choice { good: Good, steps: Int }

// Returns the position of the shop that a household goes to, if it goes at all.
fn choose(choices: [Choice], good: Good) -> Size? {
  claim (result is not none)
    == choices.any(choice => choice.good == good and choice.steps <= patience)
  claim if result is some(at) { at < choices.size and choices[at].good == good }

  // No shop with that good is nearer, and no older one is as near.
  claim if result is some(at) {
    every i, other in choices {
      if other.good == good {
        choices[at].steps < other.steps or (choices[at].steps == other.steps and at <= i)
      }
    }
  }

  var best: Size? = none, limit = patience + 1
  for at, choice in choices {
    invariant limit <= patience + 1 and (best is none) == (limit == patience + 1)
    invariant if best is some(i) { i < at and choices[i] == Choice { good, steps: limit } }

    if choice.good == good and choice.steps < limit {
      best = at
      limit = choice.steps
    }
  }

  best
}

spec fn is_same_errand(a: Trip, b: Trip) -> Bool {
  a.purpose is :errand(_) and a.purpose == b.purpose and a.home == b.home
}

// Returns the trips that are made if the city stays as it is until dusk.
pub fn of_day(city: City) -> List<Trip> {
  // No household's errand for a good is listed twice.
  claim every i in 0..result.size {
    every j in 0..i { not is_same_errand(result[i], result[j]) }
  }

  paths = city.paths()
  walks = city.shops.map(shop => paths.walks_to(shop.plot))
  var trips = List<Trip>()
  for home in 0..plot_count { trips.append(errands(city, walks, home)) }
  for festival in city.festivals {
    trips.append(visits(festival, paths.walks_to(festival.plot)))
  }

  trips
}

// `walks` has an entry for each of the city's shops.
fn errands(city: City, walks: [Walks], home: Plot) -> List<Trip> {
  claim every trip in result { trip.home == home }
  claim every i in 0..result.size {
    every j in 0..i { result[i].purpose != result[j].purpose }
  }

  choices = List.filled_by(city.shops.size, at => Choice {
    good: city.shops[at].good,
    steps: walks[at].steps_from(home),
  })

  Good.all.filter_map(good => {
    times = try Times.of(districts.charter_of(home).wants.count(want => want == good))
    at = try choose(choices, good)
    Trip {
      home,
      place: city.shops[at].plot,
      purpose: :errand(good),
      times,
      route: walks[at].route_from(home),
    }
  })
}

fn visits(festival: Festival, walks: Walks) -> List<Trip> {
  claim every trip in result { trip.purpose is :festival }

  districts.plots_of(festival.guests).map(home => {
    route = walks.route_from(home)
    Trip { home, place: festival.plot, purpose: :festival, times: festival_visits, route }
  })
}
