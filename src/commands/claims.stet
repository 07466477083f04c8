// What `run` claims of every command. `was` is before the command, and `now` is after it.
part of commands

// ## Property

// Whatever belongs to another player or to the town is as it was, and in the same order.
spec fn spares_others(was: State, now: State, player: Name) -> Bool {
  now.city.shops.filter(it => it.owner != player) == was.city.shops.filter(it => it.owner != player)
    and now.city.position.bridges.filter(it => it.owner != player)
      == was.city.position.bridges.filter(it => it.owner != player)
    and now.city.festivals.filter(it => it.host != player)
      == was.city.festivals.filter(it => it.host != player)
    and every other: Name {
      other == player or now.players.row(other) == was.players.row(other)
    }
}

// ## Prices

// The prices that `rules` tells players.
spec fn price_of(command: Command, state: State, player: Name) -> Int {
  match command {
    :open(_, _) => if owns_nothing(state.city, player) { min(state.purse(player), 60) } else { 60 }
    :bridge(from, to) => {
      rafts = state.city.position.layout
      (start, end) = (rafts.square(from), rafts.square(to))
      30 + 10 * ((end.x - start.x).abs() + (end.y - start.y).abs() - 1)
    }
    :festival(_, _) => 50
    :close(_) | :reopen(_) | :unbridge(_, _) => 0
  }
}

// Whoever owns nothing can open any shop that a free plot allows.
spec fn keeps_nobody_out(was: City, player: Name, command: Command, has_succeeded: Bool) -> Bool {
  if command is :open(plot, good) and owns_nothing(was, player) {
    has_succeeded == is_free_for(good, plot, was)
  } else {
    true
  }
}

spec fn owns_nothing(city: City, player: Name) -> Bool {
  city.shops.all(it => it.owner != player) and city.position.bridges.all(it => it.owner != player)
}

spec fn is_free_for(good: Good, plot: Plot, city: City) -> Bool {
  city.shops.all(it => it.plot != plot) and districts.charter_of(plot).trades.has(good)
}

// ## Reopening

// No shop or its age is altered. One is only added by `open`, and only lost to an `open` on its
// plot.
spec fn alters_no_shop(was: City, now: City, command: Command) -> Bool {
  every shop: Shop {
    is_known(shop, now) == is_known(shop, was) or (command is :open(plot, _) and shop.plot == plot)
  }
}

// A new shop is as it was asked for, is the newest, and leaves nothing to reopen on its plot.
spec fn opens_the_newest_shop(was: State, now: State, player: Name, command: Command) -> Bool {
  :open(plot, good) = command else return true
  now.city.shops.last() is some(newest)
    and now.city.shops == was.city.shops + [newest]
    and newest.plot == plot
    and newest.good == good
    and newest.owner == player
    and newest.is_cheap == (now.purse(player) > was.purse(player) - 60)
    and every shop: Shop {
      if is_known(shop, was.city) { shop.age_rank < newest.age_rank }
    }
    and every shop in now.city.closed_shops { shop.plot != plot }
}

// Only its keeper's `close` makes a shop one to reopen, and only their `reopen` brings it back.
spec fn only_its_keeper_closes_or_reopens(
  was: City,
  now: City,
  player: Name,
  command: Command,
) -> Bool {
  every shop in now.closed_shops {
    was.closed_shops.has(shop) or (command == :close(shop.plot) and shop.owner == player)
  }
    and every shop in now.shops {
      was.shops.has(shop)
        or command is :open(_, _)
        or (command == :reopen(shop.plot) and shop.owner == player)
    }
}

// `reopen` brings back the player's closed shop if there's room for it, and is otherwise refused.
spec fn reopens_just_if_allowed(
  was: City,
  now: City,
  player: Name,
  command: Command,
  has_succeeded: Bool,
) -> Bool {
  :reopen(plot) = command else return true
  match was.closed_shops.first_where(it => it.plot == plot and it.owner == player) {
    some(shop) =>
      has_succeeded == has_room_for(shop, was) and (not has_succeeded or now.shops.has(shop))
    none => not has_succeeded
  }
}

// The shop is open, or closed and waiting to be reopened.
spec fn is_known(shop: Shop, city: City) -> Bool {
  city.shops.has(shop) or city.closed_shops.has(shop)
}

// The rules for shops allow this one to be open as well.
spec fn has_room_for(shop: Shop, city: City) -> Bool {
  own = city.shops.filter(it => it.owner == shop.owner)
  is_free_for(shop.good, shop.plot, city) and own.size < 4 and every it in own {
    not (if it.age_rank < shop.age_rank { shop.is_cheap } else { it.is_cheap })
  }
}

// ## Moves, Renown and Seasons

// Only a night changes the day, the rafts, the dawn, anyone's renown or a result.
spec fn leaves_the_rest_to_the_night(was: State, now: State) -> Bool {
  now.city.day == was.city.day
    and now.city.position.layout == was.city.position.layout
    and identical(now.dawn, was.dawn)
    and now.keeps_seasons(was)
}
