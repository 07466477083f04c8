// The commands that change something. Each edits a draft of the State, which is discarded if the
// command is refused, so a command doesn't have to undo its earlier edits.
import ./bridges { Bridge }
import ./city { City, Festival }
import ./districts
import ./players { Coins, Name }
import ./protocol { Command }
import ./shops { Shop }
import ./state { State }

// Whatever belongs to another player or to the town is as it was, and in the same order.
spec fn spares_others(was: City, now: City, player: Name) -> Bool {
  now.shops.filter(it => it.owner != player) == was.shops.filter(it => it.owner != player)
    and now.position.bridges.filter(it => it.owner != player)
      == was.position.bridges.filter(it => it.owner != player)
    and now.festivals.filter(it => it.host != player)
      == was.festivals.filter(it => it.host != player)
}

spec fn owns_nothing(city: City, player: Name) -> Bool {
  city.shops.all(it => it.owner != player) and city.position.bridges.all(it => it.owner != player)
}

// The shop is open, or closed and waiting to be reopened.
spec fn is_known(shop: Shop, city: City) -> Bool {
  city.shops.has(shop) or city.closed_shops.has(shop)
}

// The rules for shops allow this one to be open as well.
spec fn has_room_for(shop: Shop, city: City) -> Bool {
  own = city.shops.filter(it => it.owner == shop.owner)
  city.shops.all(it => it.plot != shop.plot)
    and districts.charter_of(shop.plot).trades.has(shop.good)
    and own.size < 4
    and every it in own {
      not (if it.age_rank < shop.age_rank { shop.is_cheap } else { it.is_cheap })
    }
}

// The prices that `rules` tells players.
spec fn price_of(command: Command, state: State, player: Name) -> Int {
  match command {
    :open(_, _) => if owns_nothing(state.city, player) { min(state.purse(player), 60) } else { 60 }
    :bridge(from, to) => {
      (start, end) =
        (state.city.position.layout.square(from), state.city.position.layout.square(to))
      30 + 10 * ((end.x - start.x).abs() + (end.y - start.y).abs() - 1)
    }
    :festival(_, _) => 50
    :close(_) | :reopen(_) | :unbridge(_, _) => 0
  }
}

// Returns the reply.
pub fn run(edit state: State, player: Name, command: Command) -> Text {
  spec was = old state
  claim every other: Name {
    other == player or state.players.row(other) == was.players.row(other)
  }

  claim spares_others(was.city, state.city, player)
  claim players.is_key_kept(was.players.row(player), state.players.row(player))
  claim if was.city.has_no_duplicates() { state.city.has_no_duplicates() }
  claim state.city.day == was.city.day and state.city.position.layout == was.city.position.layout
  claim identical(state.dawn, was.dawn) and state.keeps_seasons(was)
  claim state.purse(player)
    == was.purse(player) - if succeeds { price_of(command, was, player) } else { 0 }

  // Nobody is out of the game: whoever owns nothing can open any shop that a free plot allows.
  claim if command is :open(plot, good) and owns_nothing(was.city, player) {
    succeeds
      == (was.city.shops.all(it => it.plot != plot) and districts.charter_of(plot).trades.has(good))
  }

  // No command alters a shop or its age. One is only added by `open`, and only lost to an `open` on
  // its plot.
  claim if was.city.has_shops_in_age_order() { state.city.has_shops_in_age_order() }
  claim every shop: Shop {
    is_known(shop, state.city) == is_known(shop, was.city)
      or (command is :open(plot, _) and shop.plot == plot)
  }

  // A new shop is the newest, and leaves nothing to reopen on its plot.
  claim if succeeds and command is :open(plot, good) {
    state.city.shops.last() is some(newest)
      and state.city.shops == was.city.shops + [newest]
      and newest.plot == plot
      and newest.good == good
      and newest.owner == player
      and newest.is_cheap == (state.purse(player) > was.purse(player) - 60)
      and every shop: Shop {
        if is_known(shop, was.city) { shop.age_rank < newest.age_rank }
      }
      and every shop in state.city.closed_shops { shop.plot != plot }
  }

  // Only its keeper's `close` makes a shop one to reopen, and only their `reopen` brings it back.
  claim every shop in state.city.closed_shops {
    was.city.closed_shops.has(shop) or (command == :close(shop.plot) and shop.owner == player)
  }

  claim if command is :reopen(plot) {
    match was.city.closed_shops.first_where(it => it.plot == plot and it.owner == player) {
      some(shop) =>
        succeeds == has_room_for(shop, was.city) and (fails or state.city.shops.has(shop))
      none => fails
    }
  }

  claim every shop in state.city.shops {
    was.city.shops.has(shop)
      or command is :open(_, _)
      or (command == :reopen(shop.plot) and shop.owner == player)
  }

  claim if was.city.has_no_extra_cheap_shop() { state.city.has_no_extra_cheap_shop() }

  match command {
    :open(plot, good) => {
      price = shops.price(state.player(player).coins, state.city.has_anything_of(player))
      shop = state.city.add_shop(player, plot, good, is_cheap: price < shops.full_price)
      "You opened {shop.name()} {pay(edit state, player, price)}"
        + warn_of(shop.clashes(state.city.closed_shops))
    }
    :close(plot) => "You closed {state.city.close_shop(player, plot).name()}."
    :reopen(plot) => "You reopened {state.city.reopen_shop(player, plot).name()}."
    :bridge(from, to) => {
      bridge = Bridge { from, to, owner: player }
      price = state.city.add_bridge(bridge)
      "You built the bridge {bridge.name()} {pay(edit state, player, price)}"
    }
    :unbridge(from, to) => {
      bridge = state.city.remove_bridge(player, from, to)
      "You took down the bridge {bridge.name()}."
    }
    :festival(plot, guests) => {
      state.city.add_festival(Festival { plot, guests, host: player })
      "You invited {districts.charters[guests].name} to a festival at {districts.plot_name(plot)} "
        + "on day {state.city.day} {pay(edit state, player, city.festival_price)}"
    }
  }
}

// Returns the end of the reply.
fn pay(edit state: State, name: Name, price: Coins) -> Text {
  state.spend(name, price)
  "for {players.coins_text(price)}, and have {state.player(name).coins} left."
}

// Returns a further line for the reply, if a new shop keeps any closed ones from reopening.
fn warn_of(shut_out: [Shop]) -> Text {
  if shut_out.is_empty() { return "" }
  "\nWhile it's open, you can't reopen {shut_out.map(shop => shop.name()).join(", ")}."
}
