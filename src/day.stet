// Ends a day. The trips, the money, the night's moves and the favors are all one change to the
// State, so a crash can't count a trip or a favor twice, or count it for one purpose and not
// another.
part day/claims

import ./bridges { Bridge }
import ./city { City, Day }
import ./dawn { Dawn, Receipt }
import ./districts
import ./drift { Turn }
import ./favors { Favor }
import ./players { Name }
import ./position { Position }
import ./seasons { Result, Season, Standings }
import ./shops { Shop }
import ./state { State }
import ./takings
import ./trips { Trip }

// Does nothing if that day has ended already, so it's safe to try again after a doubtful save. Each
// claim is marked with its rule in NOTES.md, and day/claims.stet spells them out.
pub fn end(edit state: State, day: Day) {
  spec was = old state

  // Crashes
  claim if was.city.day != day { identical(state, was) } else { state.city.day == day + 1 }

  claim if was.city.day == day {
    made = trips.of_day(was.city)
    night = drift.night(was.city.position, made)
    pays_takings_and_rent(was, state, made)  // Trips
      and saves_and_explains(was, state, made, night)  // Moves
      and moves_only_for_the_better(was.city.position, state.city.position, made)  // Moves
      and adds_renown_or_ends_season(was, state)  // Renown and Seasons
      and state.city.closed_shops.is_empty()  // Reopening
  }

  // Renown and Seasons
  claim loses_or_invents_no_renown(was, state, day)
  claim changes_no_other_result(was, state, day)

  // Property
  claim closes_only_unpaid(was.city.shops, state) and opens_no_shop(was.city, state.city)

  // Keys
  claim keeps_keys(was, state)

  // Trips, Reopening and Prices
  claim state.city.keeps_invariants(was.city)

  if state.city.day != day { return }
  today = trips.of_day(state.city)

  // A shop that's about to close for rent still competes for tonight's favors.
  dusk_shops = copy state.city.shops

  // Tolls come first, since they may pay the rent.
  var receipts = collect_tolls(edit state, today)
  receipts.append(collect_sales_and_rent(edit state, today))

  dusk = state.city.position
  turns = drift.night(dusk, today)
  morning = drift.morning(turns)
  awarded = favors.award(morning, dusk_shops)
  state.standings.add(awarded)
  if seasons.is_last_day(day) { state.end_season(seasons.season_of(day)) }

  state.city.position = morning
  state.city.day += 1
  state.city.closed_shops.clear()
  state.city.festivals = city.town_festivals(state.city.day)
  state.dawn = Dawn {
    dusk_layout: dusk.layout,
    trips: today.sum(trip => trip.times),
    rafts: turns.map(turn => dawn.explain(turn, today)),
    receipts,
    favors: awarded,
  }
}

fn collect_tolls(edit state: State, today: [Trip]) -> List<Receipt> {
  claim state.city == (old state).city and keeps_keys(old state, state)
  claim state.keeps_seasons(old state)
  claim every name: Name {
    state.purse(name)
      == (old state).purse(name) + tolls_of(name, state.city.position.bridges, today)
  }

  receipts = state.city.position.bridges.map(bridge => Receipt {
    owner: bridge.owner,
    source: "bridge {bridge.name()}",
    takings: takings.of_bridge(today, bridge),
    rent: :not_due,
  })

  for at, receipt in receipts {
    invariant every name: Name {
      state.purse(name)
        == (old state).purse(name) + tolls_of(name, state.city.position.bridges[..at], today)
    }

    state.earn(receipt.owner, receipt.takings.coins)
  }

  receipts
}

// Every shop's takings come in before any rent is due, so a good shop can carry a poor one.
fn collect_sales_and_rent(edit state: State, today: [Trip]) -> List<Receipt> {
  claim state.city == City { ..(old state).city, shops: state.city.shops }
  claim every name: Name {
    state.purse(name)
      == (old state).purse(name)
        + sales_of(name, (old state).city.shops, today)
        - shops.rent * state.city.shop_count(name)
  }

  claim closes_only_unpaid((old state).city.shops, state)
  claim keeps_keys(old state, state) and state.keeps_seasons(old state)
  claim opens_no_shop((old state).city, state.city)
  claim state.city.keeps_invariants((old state).city)

  open_shops = copy state.city.shops
  for at, shop in open_shops {
    invariant every name: Name {
      state.purse(name) == (old state).purse(name) + sales_of(name, open_shops[..at], today)
    }

    owner = shop.owner else continue
    state.earn(owner, takings.of_shop(today, shop).coins)
  }

  var receipts = List<Receipt>()
  for at, shop in open_shops {
    invariant every name: Name {
      state.purse(name)
        == (old state).purse(name) + sales_of(name, open_shops, today) - shops.rent * (
          state.city.shop_count(name) - open_shops[at..].count(it => it.owner == name)
        )
    }

    invariant closes_only_unpaid(open_shops, state)

    owner = shop.owner else continue
    can_pay = state.player(owner).coins >= shops.rent
    if can_pay {
      state.spend(owner, shops.rent) catch _ { panic("the purse has enough") }
    } else {
      _ = state.city.remove_shop(owner, shop.plot) catch _ { panic("the shop is its owner's") }
    }

    receipts.push(Receipt {
      owner,
      source: "{shop.good.name} shop at {districts.plot_name(shop.plot)}",
      takings: takings.of_shop(today, shop),
      rent: if can_pay { :paid } else { :unpaid },
    })
  }

  receipts
}
