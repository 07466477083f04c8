// Ends a day. The trips, the money, the night's moves and the favors are all one change to the
// State, so a crash can't count a trip or a favor twice, or count it for one purpose and not
// another.
import ./bridges { Bridge }
import ./city { City, Day }
import ./dawn { Dawn, Receipt }
import ./districts
import ./drift
import ./favors { Favor }
import ./players { Name }
import ./seasons { Result, Season, Standings }
import ./shops { Shop }
import ./state { State }
import ./takings
import ./trips { Trip }

spec fn tolls_of(name: Name, bridges: [Bridge], today: [Trip]) -> Int {
  bridges.sum(bridge => if bridge.owner == name { takings.tolls(today, bridge) } else { 0 })
}

spec fn sales_of(name: Name, open_shops: [Shop], today: [Trip]) -> Int {
  open_shops.sum(shop => if shop.owner == name { takings.sales(today, shop.plot) } else { 0 })
}

spec fn closes_only_unpaid(open_shops: [Shop], state: State) -> Bool {
  every shop in open_shops {
    state.city.shops.has(shop) or (shop.owner is some(name) and state.purse(name) < shops.rent)
  }
}

spec fn keeps_keys(was: State, now: State) -> Bool {
  now.players.has_same_origin(was.players) and every name: Name {
    players.is_key_kept(was.players.row(name), now.players.row(name))
  }
}

spec fn renown_after(name: Name, standings: Standings, awarded: [Favor]) -> Int {
  standings.of(name) + seasons.won_by(name, awarded)
}

// The result has the most renown that anyone had, and its champions are all who had that, if it's
// more than none.
spec fn crowns_the_best(settled: Result, standings: Standings, awarded: [Favor]) -> Bool {
  settled.champions.is_empty() == (settled.renown == 0) and every name: Name {
    renown = renown_after(name, standings, awarded)
    renown <= settled.renown and settled.champions.has(name) == (0 < renown == settled.renown)
  }
}

// Does nothing if that day has ended already, so it's safe to try again after a doubtful save.
pub fn end(edit state: State, day: Day) {
  spec was = old state
  claim if was.city.day != day { identical(state, was) }

  // A purse gains its tolls and sales, and loses a night's rent for each shop that stays open.
  claim if was.city.day == day {
    made = trips.of_day(was.city)
    every name: Name {
      state.purse(name)
        == was.purse(name)
          + tolls_of(name, was.city.position.bridges, made)
          + sales_of(name, was.city.shops, made)
          - shops.rent * state.city.shop_count(name)
    }
  }

  // The night is given the day's own trips, and what it returns is what's saved and explained.
  claim if was.city.day == day {
    made = trips.of_day(was.city)
    night = drift.night(was.city.position, made)
    state.city.day == day + 1
      and state.city.position == drift.morning(night)
      and state.dawn is some(news)
      and news.dusk_layout == was.city.position.layout
      and news.trips == made.sum(trip => trip.times)
      and news.rafts == night.map(turn => dawn.explain(turn, made))
      and news.favors == favors.award(drift.morning(night), was.city.shops)
  }

  // The city never wakes up changed and no better off.
  claim if was.city.day == day {
    made = trips.of_day(was.city)
    before = was.city.position
    after = state.city.position
    after == before or drift.total_steps(after, made) < drift.total_steps(before, made)
  }

  // Renown grows by just the favors in the dawn. On every tenth night it then decides the season,
  // and returns to 0.
  claim if was.city.day == day {
    state.dawn is some(news)
      and if day % 10 == 0 {
        state.results.row(day / 10) is some(settled)
          and crowns_the_best(settled, was.standings, news.favors)
          and every name: Name { state.standings.of(name) == 0 }
      } else {
        every name: Name {
          state.standings.of(name) == renown_after(name, was.standings, news.favors)
        }
      }
  }

  // Nobody loses renown during a season, and nobody gains any without a shop.
  claim every name: Name {
    (had, has) = (was.standings.of(name), state.standings.of(name))
    (has >= had or day % 10 == 0) and (has <= had or was.city.shop_count(name) > 0)
  }

  // No other result is added, and none is changed.
  claim state.results.has_same_origin(was.results) and every season: Season {
    state.results.row(season) == was.results.row(season)
      or (day == 10 * season and was.results.row(season) is none)
  }

  // A shop closes only if its keeper is left without enough for its rent.
  claim closes_only_unpaid(was.city.shops, state)

  // No shop can be reopened on a later day, even one that closed tonight.
  claim if was.city.day == day { state.city.closed_shops.is_empty() }
  claim every shop in state.city.shops { was.city.shops.has(shop) }
  claim if was.city.has_shops_in_age_order() { state.city.has_shops_in_age_order() }

  claim keeps_keys(was, state)
  claim if was.city.has_no_duplicates() { state.city.has_no_duplicates() }

  if state.city.day != day { return }
  today = trips.of_day(state.city)

  // A shop that's about to close for rent still competes for tonight's favors.
  dusk_shops = copy state.city.shops

  // Tolls come first, since they may pay the rent.
  var receipts = collect_tolls(edit state, today)
  receipts.append(collect_sales_and_rent(edit state, today))

  dusk = state.city.position
  turns = drift.night(dusk, today)
  morning = drift.morning(turns)
  awarded = favors.award(morning, dusk_shops)
  state.standings.add(awarded)
  if seasons.is_last_day(day) { state.end_season(seasons.season_of(day)) }

  state.city.position = morning
  state.city.day += 1
  state.city.closed_shops.clear()
  state.city.festivals = city.town_festivals(state.city.day)
  state.dawn = Dawn {
    dusk_layout: dusk.layout,
    trips: today.sum(trip => trip.times),
    rafts: turns.map(turn => dawn.explain(turn, today)),
    receipts,
    favors: awarded,
  }
}

fn collect_tolls(edit state: State, today: [Trip]) -> List<Receipt> {
  claim state.city == (old state).city and keeps_keys(old state, state)
  claim state.keeps_seasons(old state)
  claim every name: Name {
    state.purse(name)
      == (old state).purse(name) + tolls_of(name, state.city.position.bridges, today)
  }

  receipts = state.city.position.bridges.map(bridge => Receipt {
    owner: bridge.owner,
    source: "bridge {bridge.name()}",
    takings: takings.of_bridge(today, bridge),
    rent: :not_due,
  })

  for at, receipt in receipts {
    invariant every name: Name {
      state.purse(name)
        == (old state).purse(name) + tolls_of(name, state.city.position.bridges[..at], today)
    }

    state.earn(receipt.owner, receipt.takings.coins)
  }

  receipts
}

// Every shop's takings come in before any rent is due, so a good shop can carry a poor one.
fn collect_sales_and_rent(edit state: State, today: [Trip]) -> List<Receipt> {
  claim state.city == City { ..(old state).city, shops: state.city.shops }
  claim every name: Name {
    state.purse(name)
      == (old state).purse(name)
        + sales_of(name, (old state).city.shops, today)
        - shops.rent * state.city.shop_count(name)
  }

  claim closes_only_unpaid((old state).city.shops, state)
  claim keeps_keys(old state, state) and state.keeps_seasons(old state)
  claim if (old state).city.has_no_duplicates() { state.city.has_no_duplicates() }
  claim every shop in state.city.shops { (old state).city.shops.has(shop) }
  claim if (old state).city.has_shops_in_age_order() { state.city.has_shops_in_age_order() }

  open_shops = copy state.city.shops
  for at, shop in open_shops {
    invariant every name: Name {
      state.purse(name) == (old state).purse(name) + sales_of(name, open_shops[..at], today)
    }

    owner = shop.owner else continue
    state.earn(owner, takings.of_shop(today, shop).coins)
  }

  var receipts = List<Receipt>()
  for at, shop in open_shops {
    invariant every name: Name {
      state.purse(name)
        == (old state).purse(name) + sales_of(name, open_shops, today) - shops.rent * (
          state.city.shop_count(name) - open_shops[at..].count(it => it.owner == name)
        )
    }

    invariant closes_only_unpaid(open_shops, state)

    owner = shop.owner else continue
    can_pay = state.player(owner).coins >= shops.rent
    if can_pay {
      state.spend(owner, shops.rent) catch _ { panic("the purse has enough") }
    } else {
      _ = state.city.remove_shop(owner, shop.plot) catch _ { panic("the shop is its owner's") }
    }

    receipts.push(Receipt {
      owner,
      source: "{shop.good.name} shop at {districts.plot_name(shop.plot)}",
      takings: takings.of_shop(today, shop),
      rent: if can_pay { :paid } else { :unpaid },
    })
  }

  receipts
}
