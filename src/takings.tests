import ./city { City }
import ./helpers { bridge, plot }

test "a shop takes each customer's spending once for each trip" {
  var city = City {}
  shop = city.add_shop("ann", plot("A8"), :silk)
  today = trips.of_day(city)
  expect describe_customers(today, shop) == "A 8, F 8, G 6"
  expect of_shop(today, shop) == Takings { trips: 22, coins: 8 * 4 + 8 * 2 + 6 * 2 }
}

test "a bridge takes a toll from those who cross it either way, and not from those who pass by" {
  trips = [
    Trip { home: 7, place: 8, purpose: :errand(:tea), times: 2, route: [plot("A8"), plot("B1")] },
    Trip { home: 8, place: 7, purpose: :errand(:tea), times: 3, route: [plot("B1"), plot("A8")] },
    Trip { home: 8, place: 9, purpose: :errand(:tea), times: 9, route: [plot("B1"), plot("B2")] },
    Trip { home: 8, place: 8, purpose: :errand(:tea), times: 9, route: [plot("B1")] },
  ]
  expect of_bridge(trips, bridge("A8", "B1")) == Takings { trips: 5, coins: 5 }
}
