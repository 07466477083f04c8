// Helpers that several modules' tests share.
import ./bridges { Bridge }
import ./districts { Plot }
import ./players { Coins, Name }
import ./state { State }

pub fn plot(name: Str) -> Plot {
  districts.parse_plot(name.lower_ascii()) else panic("{name} isn't a plot")
}

pub fn bridge(from: Str, to: Str, owner: Name = "ann") -> Bridge {
  Bridge { from: plot(from), to: plot(to), owner }
}

pub fn set_coins(edit state: State, name: Name, coins: Coins) {
  state.spend(name, state.player(name).coins)
  state.earn(name, coins)
}
