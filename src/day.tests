import random
import ./dawn { Move }
import ./gazette
import ./helpers {
  ask, bridge, names, new_game, nothing_to_reopen, play_at_random, plot, set_coins,
}
import ./layout
import ./plain
import ./sliding
import ./takings { Takings }

test "a day pays its sales and tolls once, less the rent, however often it's ended" {
  var state = new_game()
  set_coins(edit state, "ann", 0)
  shop = state.city.add_shop("ann", plot("A8"), :silk)
  _ = state.city.add_bridge(bridge("G1", "B8"))
  today = trips.of_day(state.city)
  sales = takings.of_shop(today, shop).coins
  tolls = takings.of_bridge(today, bridge("G1", "B8")).coins
  expect sales > 0 and tolls > 0

  for _ in 0..2 {
    end(edit state, 1)
    expect state.city.day == 2
    expect state.player("ann").coins == sales + tolls - 10
  }
}

test "a season's last night counts for it, and is settled once, however often it's ended" {
  var state = new_game()
  set_coins(edit state, "ann", 0)
  _ = state.city.add_shop("ann", plot("A8"), :silk)
  state.city.day = 30
  for _ in 0..2 {
    end(edit state, 30)
    expect state.results.all().to_list() == [(3, seasons.Result { champions: ["ann"], renown: 3 })]
    expect state.standings.of("ann") == 0
  }
}

test "a shop closes if its keeper can't pay the rent" {
  // With rivals on every side, the only customer is the household at D3, which spends 1 coin.
  purse = each(8, 9)
  var state = new_game()
  set_coins(edit state, "ann", purse)
  for neighbor in ["D1", "D5"] { _ = state.city.add_shop("bo", plot(neighbor), :rope) }
  _ = state.city.add_shop("ann", plot("D3"), :rope)
  end(edit state, 1)

  expect state.city.shop_count("ann") == if purse == 9 { 1 } else { 0 }
  expect state.player("ann").coins == if purse == 9 { 0 } else { 9 }
  expect state.city.reopen_shop("ann", plot("D3")) fails :nothing_to_reopen
}

test "a shop that was reopened isn't the newest when the rent runs short" {
  // With rivals on every side, Ann's shops take 2 coins between them.
  var state = new_game()
  set_coins(edit state, "ann", 8)
  for site in ["D1", "D5", "D6", "D7"] { _ = state.city.add_shop("bo", plot(site), :rope) }
  older = state.city.add_shop("ann", plot("D3"), :rope)
  _ = state.city.close_shop("ann", older.plot)
  _ = state.city.add_shop("ann", plot("D8"), :rope)
  _ = state.city.reopen_shop("ann", older.plot)
  end(edit state, 1)

  expect state.city.shops.filter(shop => shop.owner == "ann") == [older]
}

test "a shop that's still closed at dusk takes nothing, pays nothing and can't be reopened" {
  var state = new_game(["open A7 tea", "close A7"])
  end(edit state, 1)
  expect ask(state, "dawn").starts_with("Dawn of day 2.")
  expect ask(state, "reopen A7", "ann") == nothing_to_reopen
  expect ask(state, "me", "ann")
    == "ann has 90 coins, and keeps nothing yet.\nRenown this season: 0."
}

test "the town's stalls stay open, and the rafts move, with no players at all" {
  var state = State.new()
  end(edit state, 1)
  expect state.city.shops == shops.town_stalls
  expect state.city.position.layout != layout.first()
}

test "a festival tugs a wealthy district closer, and wins its custom" {
  has_festival = each(false, true)
  var state = new_game()
  set_coins(edit state, "ann", 0)
  shop = state.city.add_shop("ann", plot("C1"), :fish)
  end(edit state, 1)
  state.city.festivals.clear()  // The town's own would pull too.
  if has_festival {
    state.city.add_festival(city.Festival { plot: shop.plot, guests: 0, host: "ann" })
  }

  end(edit state, 2)
  expect state.city.festivals.all(festival => festival.host is none)
  expect takings.describe_customers(trips.of_day(state.city), shop).starts_with("A 16")
    == has_festival
}

test "a festival's guests buy nothing" {
  var state = new_game()
  set_coins(edit state, "ann", 0)
  shop = state.city.add_shop("ann", plot("A8"), :silk)
  state.city.add_festival(city.Festival { plot: shop.plot, guests: 7, host: "ann" })
  end(edit state, 1)
  expect state.player("ann").coins == 60 - 10
}

test "the town's festivals keep the city moving" {
  var state = State.new()
  for today in 1..=10 { end(edit state, today) }
  settled = state.city.position.layout
  for today in 11..=15 { end(edit state, today) }

  expect state.city.position.layout != settled
}

// ## Against the plain model

// Plays the night again in the model, and compares each raft's turn with the dawn's account of it.
fn expect_honest_night(dusk: city.City, dawn: Dawn, morning: city.City) {
  walks = plain.walks_of_day(dusk)
  expect dawn.trips == walks.size and dawn.dusk_layout == dusk.position.layout
  expect dawn.rafts.map(raft => Int(raft.district))
    == [0, 1, 2, 3, 4, 5, 6, 7].sorted_by(raft => (-plain.outings(walks, raft).size, raft))

  var position = dusk.position
  for raft in dawn.rafts {
    options = sliding.options(position, raft.district)
    plain.expect_every_slide(position, raft.district, options)
    (outcome, after) = plain.turn(position, walks, raft.district, options)
    if raft.outcome is :moved(move) {
      expect move.pulls.map(pull => -pull.saving).is_sorted()
      expect outcome == :moved(Move { ..move, pulls: plain.strongest_first(move.pulls) })
      expect move.steps_after < move.steps_before and move.pulls.sum(pull => pull.saving) > 0
    } else {
      expect outcome == raft.outcome
    }

    position = after
    expect plain.is_one_city(position.layout)
  }

  expect position == morning.position
  expect dawn.favors == plain.favorites(position, dusk.shops)
}

fn expect_honest_takings(dusk: State, dawn: Dawn, morning: State) {
  walks = plain.walks_of_day(dusk.city)
  routes = plain.checked_routes(dusk.city, trips.of_day(dusk.city))
  for owner in names {
    var receipts = List<Receipt>()
    for bridge in dusk.city.position.bridges.filter(bridge => bridge.owner == owner) {
      count = plain.crossings(routes, bridge)
      tolls = Takings { trips: count, coins: count }
      receipts.push(Receipt {
        owner,
        source: "bridge {bridge.name()}",
        takings: tolls,
        rent: :not_due,
      })
    }

    own_shops = dusk.city.shops.filter(shop => shop.owner == owner)
    sales = own_shops.map(shop => {
      customers = walks.filter(walk => walk.place == shop.plot and walk.purpose is :errand(_))
      Takings { trips: customers.size, coins: customers.sum(walk => walk.spending) }
    })

    purse =
      dusk.player(owner).coins + receipts.sum(it => it.takings.coins) + sales.sum(it => it.coins)
    kept = min(own_shops.size, purse / 10)
    for i, shop in own_shops {
      source = "{shop.good.name} shop at {districts.plot_name(shop.plot)}"
      receipts.push(Receipt {
        owner,
        source,
        takings: sales[i],
        rent: if i < kept { :paid } else { :unpaid },
      })
    }

    expect dawn.receipts.filter(receipt => receipt.owner == owner) == receipts
    expect morning.player(owner).coins == purse - 10 * kept
    expect morning.city.shops.filter(shop => shop.owner == owner) == own_shops[..kept]
  }
}

test "random games agree with a plain model" {
  set_time_limit(120s)
  var state = new_game(), rng = random.new(each(0..8))
  var won = List<favors.Favor>(), results = List<(seasons.Season, seasons.Result)>()
  for today in 1..=11 {
    play_at_random(edit state, edit rng)
    dusk = copy state
    end(edit state, today)

    dawn = state.dawn else panic("no dawn")
    expect state.city.festivals == city.town_festivals(today + 1)
    expect not gazette.report(state, "ann").contains("\n\n")
    expect_honest_night(dusk.city, dawn, state.city)
    expect_honest_takings(dusk, dawn, state)

    won.extend(dawn.favors)
    if today == 10 {
      results.push((1, plain.result(won, names)))
      won.clear()
    }

    expect state.results.all().to_list() == results
    for name in names { expect state.standings.of(name) == plain.renown(won, name) }
  }
}

test "where two bridges are as short a way as each other, a trip pays at just one" {
  var state = new_game()
  set_coins(edit state, "ann", 0)
  for built in [bridge("A5", "E1", "ann"), bridge("A6", "E2", "bo")] {
    _ = state.city.add_bridge(built)
  }

  dusk = copy state
  end(edit state, 1)
  expect_honest_takings(dusk, state.dawn else panic("no dawn"), state)

  // The only other way between A and E is a climb, so every trip between them takes a bridge.
  across = trips.of_day(dusk.city)
    .filter(trip => trip.route.any(it => it / 8 == 0) and trip.route.any(it => it / 8 == 4))
  expect state.player("ann").coins + state.player("bo").coins - 150
    == across.sum(trip => trip.times)
}

test "tolls and every shop's sales come in before any rent, and the newest shops close" {
  // With rivals on every side, each of Ann's shops sells only to its own household.
  var state = new_game()
  set_coins(edit state, "ann", each(0, 7, 8, 18))
  for site in ["D3", "D8"] { _ = state.city.add_shop("ann", plot(site), :rope) }
  for site in ["D1", "D5", "D6", "D7"] { _ = state.city.add_shop("bo", plot(site), :rope) }
  if each(false, true) { _ = state.city.add_bridge(bridge("A5", "E1")) }
  dusk = copy state
  end(edit state, 1)
  expect_honest_takings(dusk, state.dawn else panic("no dawn"), state)
}
