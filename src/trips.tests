import ./helpers { bridge, plot }

fn destination(city: City, home: Str, good: Good) -> Text? {
  trip =
    try of_day(city).first_where(trip => trip.home == plot(home) and trip.purpose == :errand(good))
  districts.plot_name(trip.place)
}

test "a household goes to the nearest shop, and to the older of two that are as near" {
  var city = City {}
  expect destination(city, "B2", :bread) == "B5"
  _ = city.add_shop("ann", plot("B1"), :bread)
  expect destination(city, "B2", :bread) == "B5"
  expect destination(city, "A8", :bread) == "B1"
}

test "a household goes without what's over twenty steps away, until a bridge brings it near" {
  var city = City {}
  walks = Paths(city.position).walks_to(plot("C5"))
  expect walks.steps_from(plot("A2")) == 17 and walks.steps_from(plot("G3")) == 22
  expect destination(city, "A2", :silk) == "C5"
  expect destination(city, "G3", :silk) is none

  _ = city.add_bridge(bridge("G1", "B8"))
  expect destination(city, "G3", :silk) == "C5"
}

test "twenty steps is near enough, and twenty-one isn't" {
  expect choose([Choice { good: :tea, steps: 20 }], :tea) == 0
  expect choose([Choice { good: :tea, steps: 21 }], :tea) is none
  expect choose([], :tea) is none
}

test "a household makes a trip as often as it wants the good" {
  trips = of_day(City {}).filter(trip => trip.home == plot("A5"))
  expect trips.map(trip => "{trip.purpose.text()} {trip.times}") == ["bread 1", "fish 2", "silk 1"]
}

test "a festival adds six trips for each invited household, however far, and changes no errand" {
  festival = Festival { plot: plot("A1"), guests: 7, host: "ann" }
  trips = of_day(City { festivals: [festival] })
  expect trips.filter(trip => trip.purpose is :errand(_)) == of_day(City {})
  expect trips
      .filter(trip => trip.purpose is :festival)
      .map(trip => (Int(trip.home), Int(trip.times)))
    == List.filled_by(8, number => (plot("H1") + number, 6))
}
