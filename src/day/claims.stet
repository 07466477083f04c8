// What `end` claims of a night. `was` is at dusk, `now` is at dawn, and `made` is the day's trips.
part of day

// ## Trips

// A purse gains its tolls and sales, and loses a night's rent for each shop that stays open.
spec fn pays_takings_and_rent(was: State, now: State, made: [Trip]) -> Bool {
  every name: Name {
    now.purse(name)
      == was.purse(name)
        + tolls_of(name, was.city.position.bridges, made)
        + sales_of(name, was.city.shops, made)
        - shops.rent * now.city.shop_count(name)
  }
}

spec fn tolls_of(name: Name, bridges: [Bridge], today: [Trip]) -> Int {
  bridges.sum(bridge => if bridge.owner == name { takings.tolls(today, bridge) } else { 0 })
}

spec fn sales_of(name: Name, open_shops: [Shop], today: [Trip]) -> Int {
  open_shops.sum(shop => if shop.owner == name { takings.sales(today, shop.plot) } else { 0 })
}

// ## Moves

// What the night returns is what's saved and explained.
spec fn saves_and_explains(was: State, now: State, made: [Trip], night: [Turn]) -> Bool {
  now.city.position == drift.morning(night)
    and now.dawn is some(news)
    and news.dusk_layout == was.city.position.layout
    and news.trips == made.sum(trip => trip.times)
    and news.rafts == night.map(turn => dawn.explain(turn, made))
    and news.favors == favors.award(drift.morning(night), was.city.shops)
}

// The city never wakes up changed and no better off.
spec fn moves_only_for_the_better(was: Position, now: Position, made: [Trip]) -> Bool {
  now == was or drift.total_steps(now, made) < drift.total_steps(was, made)
}

// ## Renown and Seasons

// Renown grows by just the favors in the dawn. On every tenth night it then decides the season, and
// returns to 0.
spec fn adds_renown_or_ends_season(was: State, now: State) -> Bool {
  news = now.dawn else return false
  if was.city.day % 10 == 0 {
    now.results.row(was.city.day / 10) is some(settled)
      and crowns_the_best(settled, was.standings, news.favors)
      and every name: Name { now.standings.of(name) == 0 }
  } else {
    every name: Name {
      now.standings.of(name) == renown_after(name, was.standings, news.favors)
    }
  }
}

spec fn renown_after(name: Name, standings: Standings, awarded: [Favor]) -> Int {
  standings.of(name) + seasons.won_by(name, awarded)
}

// The result has the most renown that anyone had, and its champions are all who had that, if it's
// more than none.
spec fn crowns_the_best(settled: Result, standings: Standings, awarded: [Favor]) -> Bool {
  settled.champions.is_empty() == (settled.renown == 0) and every name: Name {
    renown = renown_after(name, standings, awarded)
    renown <= settled.renown and settled.champions.has(name) == (0 < renown == settled.renown)
  }
}

// Nobody loses renown during a season, and nobody gains any without a shop.
spec fn loses_or_invents_no_renown(was: State, now: State, day: Day) -> Bool {
  every name: Name {
    (had, has) = (was.standings.of(name), now.standings.of(name))
    (has >= had or day % 10 == 0) and (has <= had or was.city.shop_count(name) > 0)
  }
}

// No result is changed, and none is added but that of a season that ends on this day.
spec fn changes_no_other_result(was: State, now: State, day: Day) -> Bool {
  now.results.has_same_origin(was.results) and every season: Season {
    now.results.row(season) == was.results.row(season)
      or (day == 10 * season and was.results.row(season) is none)
  }
}

// ## Property

// A shop closes only if its keeper is left without enough for its rent.
spec fn closes_only_unpaid(open_shops: [Shop], state: State) -> Bool {
  every shop in open_shops {
    state.city.shops.has(shop) or (shop.owner is some(name) and state.purse(name) < shops.rent)
  }
}

spec fn opens_no_shop(was: City, now: City) -> Bool {
  every shop in now.shops { was.shops.has(shop) }
}

// ## Keys

spec fn keeps_keys(was: State, now: State) -> Bool {
  now.players.has_same_origin(was.players) and every name: Name {
    players.is_key_kept(was.players.row(name), now.players.row(name))
  }
}
