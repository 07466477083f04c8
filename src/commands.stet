// The commands that change something. Each edits a draft of the State, which is discarded if the
// command is refused, so a command doesn't have to undo its earlier edits.
part commands/claims

import ./bridges { Bridge }
import ./city { City, Festival }
import ./districts { District, Good, Plot }
import ./players { Coins, Name }
import ./protocol { Command }
import ./shops { Shop }
import ./state { State }

// Returns the reply. Each claim is marked with its rule in NOTES.md, and commands/claims.stet
// spells them out.
pub fn run(edit state: State, player: Name, command: Command) -> Text {
  spec was = old state

  // Property
  claim spares_others(was, state, player)

  // Prices
  claim state.purse(player)
    == was.purse(player) - if succeeds { price_of(command, was, player) } else { 0 }
  claim keeps_nobody_out(was.city, player, command, succeeds)

  // Reopening
  claim alters_no_shop(was.city, state.city, command)
  claim if succeeds { opens_the_newest_shop(was, state, player, command) }
  claim only_its_keeper_closes_or_reopens(was.city, state.city, player, command)
  claim reopens_just_if_allowed(was.city, state.city, player, command, succeeds)

  // Moves, Renown, Seasons and Keys
  claim leaves_the_rest_to_the_night(was, state)
  claim players.is_key_kept(was.players.row(player), state.players.row(player))

  // Trips, Reopening and Prices
  claim state.city.keeps_invariants(was.city)

  match command {
    :open(plot, good) => open(edit state, player, plot, good)
    :close(plot) => close(edit state, player, plot)
    :reopen(plot) => reopen(edit state, player, plot)
    :bridge(from, to) => build_bridge(edit state, Bridge { from, to, owner: player })
    :unbridge(from, to) => take_down_bridge(edit state, player, from, to)
    :festival(plot, guests) => hold_festival(edit state, player, plot, guests)
  }
}

fn open(edit state: State, player: Name, plot: Plot, good: Good) -> Text {
  price = shops.price(state.player(player).coins, state.city.has_anything_of(player))
  shop = state.city.add_shop(player, plot, good, is_cheap: price < shops.full_price)
  state.spend(player, price)

  reply = "You opened {shop.name()} {describe_payment(state, player, price)}"
  shut_out = shop.clashes(state.city.closed_shops)
  if shut_out.is_empty() { return reply }
  "{reply}\nWhile it's open, you can't reopen {shut_out.map(it => it.name()).join(", ")}."
}

fn close(edit state: State, player: Name, plot: Plot) -> Text {
  shop = state.city.close_shop(player, plot)
  "You closed {shop.name()}."
}

fn reopen(edit state: State, player: Name, plot: Plot) -> Text {
  shop = state.city.reopen_shop(player, plot)
  "You reopened {shop.name()}."
}

fn build_bridge(edit state: State, bridge: Bridge) -> Text {
  price = state.city.add_bridge(bridge)
  state.spend(bridge.owner, price)
  "You built the bridge {bridge.name()} {describe_payment(state, bridge.owner, price)}"
}

fn take_down_bridge(edit state: State, player: Name, from: Plot, to: Plot) -> Text {
  bridge = state.city.remove_bridge(player, from, to)
  "You took down the bridge {bridge.name()}."
}

fn hold_festival(edit state: State, host: Name, plot: Plot, guests: District) -> Text {
  state.city.add_festival(Festival { plot, guests, host })
  state.spend(host, city.festival_price)
  "You invited {districts.charters[guests].name} to a festival at {districts.plot_name(plot)} "
    + "on day {state.city.day} {describe_payment(state, host, city.festival_price)}"
}

// Ends a reply, once the player has paid.
fn describe_payment(state: State, player: Name, price: Coins) -> Text {
  "for {players.coins_text(price)}, and have {state.player(player).coins} left."
}
