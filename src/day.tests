import ./helpers { bridge, plot }
import ./layout
import ./players

fn state_with_ann(coins: players.Coins) -> State {
  var state = State.new()
  state.join("ann", "key")
  state.player_to_edit("ann").coins = coins
  state
}

test "a day pays its sales and tolls once, less the rent, however often it's ended" {
  var state = state_with_ann(0)
  shop = state.city.add_shop("ann", plot("A8"), :silk)
  _ = state.city.add_bridge(bridge("G1", "B8"))
  today = trips.of_day(state.city)
  sales = takings.of_shop(today, shop).coins
  tolls = takings.of_bridge(today, bridge("G1", "B8")).coins
  expect sales > 0 and tolls > 0

  for _ in 0..2 {
    end(edit state, 1)
    expect state.city.day == 2
    expect state.player("ann").coins == sales + tolls - 10
  }
}

test "a shop closes if its keeper can't pay the rent" {
  // With rivals on every side, the only customer is the household at D3, which spends 1 coin.
  purse = each(8, 9)
  var state = state_with_ann(purse)
  state.join("bo", "key")
  for neighbor in ["D1", "D5"] { _ = state.city.add_shop("bo", plot(neighbor), :rope) }
  _ = state.city.add_shop("ann", plot("D3"), :rope)
  end(edit state, 1)

  expect state.city.shop_count("ann") == if purse == 9 { 1 } else { 0 }
  expect state.player("ann").coins == if purse == 9 { 0 } else { 9 }
}

test "the town's stalls stay open, and the rafts move, with no players at all" {
  var state = State.new()
  end(edit state, 1)
  expect state.city.shops == shops.town_stalls
  expect state.city.layout != layout.first()
}

test "a festival tugs a wealthy district closer, and wins its custom" {
  has_festival = each(false, true)
  var state = state_with_ann(0)
  shop = state.city.add_shop("ann", plot("C1"), :fish)
  end(edit state, 1)
  state.city.festivals.clear()  // The town's own would pull too.
  if has_festival {
    state.city.add_festival(city.Festival { plot: shop.plot, guests: 0, host: "ann" })
  }

  end(edit state, 2)
  expect state.city.festivals.all(festival => festival.host is none)
  expect takings.describe_customers(trips.of_day(state.city), shop).starts_with("A 16")
    == has_festival
}

test "a festival's guests buy nothing" {
  var state = state_with_ann(0)
  shop = state.city.add_shop("ann", plot("A8"), :silk)
  state.city.add_festival(city.Festival { plot: shop.plot, guests: 7, host: "ann" })
  end(edit state, 1)
  expect state.player("ann").coins == 60 - 10
}

test "the town's festivals keep the city moving" {
  var state = State.new()
  for today in 1..=10 { end(edit state, today) }
  settled = state.city.layout
  for today in 11..=15 { end(edit state, today) }

  expect state.city.layout != settled
}
