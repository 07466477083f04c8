// The commands that change something. Each edits a draft of the State, which is discarded if the
// command is refused, so a command doesn't have to undo its earlier edits.
import ./bridges { Bridge }
import ./city { Festival }
import ./districts
import ./players { Coins, Name }
import ./protocol { Command }
import ./shops
import ./state { State }

// Returns the reply.
pub fn run(edit state: State, player: Name, command: Command) -> Text {
  match command {
    :open(plot, good) => {
      price = shops.price(state.player(player).coins, state.city.shop_count(player) > 0)
      shop = state.city.add_shop(player, plot, good)
      "You opened {shop.name()} {pay(edit state, player, price)}"
    }
    :close(plot) => "You closed {state.city.remove_shop(player, plot).name()}."
    :bridge(from, to) => {
      bridge = Bridge { from, to, owner: player }
      price = state.city.add_bridge(bridge)
      "You built the bridge {bridge.name()} {pay(edit state, player, price)}"
    }
    :unbridge(from, to) => {
      bridge = state.city.remove_bridge(player, from, to)
      "You took down the bridge {bridge.name()}."
    }
    :festival(plot, guests) => {
      state.city.add_festival(Festival { plot, guests, host: player })
      "You invited {districts.charters[guests].name} to a festival at {districts.plot_name(plot)} "
        + pay(edit state, player, city.festival_price)
    }
  }
}

// Returns the end of the reply.
fn pay(edit state: State, name: Name, price: Coins) -> Text {
  state.spend(name, price)
  "for {players.coins_text(price)}, and have {state.player(name).coins} left."
}
