// Helpers that several modules' tests share.
import random
import ./bridges { Bridge }
import ./commands
import ./districts { Plot }
import ./players { Coins, Name }
import ./protocol
import ./state { State }

pub fn plot(name: Str) -> Plot {
  districts.parse_plot(name.lower_ascii()) else panic("{name} isn't a plot")
}

pub fn bridge(from: Str, to: Str, owner: Name = "ann") -> Bridge {
  Bridge { from: plot(from), to: plot(to), owner }
}

pub fn set_coins(edit state: State, name: Name, coins: Coins) {
  state.spend(name, state.player(name).coins)
  state.earn(name, coins)
}

// Has a player give commands, none of which may be refused.
pub fn play(edit state: State, player: Name, lines: [Str]) {
  for line in lines {
    :command(command) = protocol.parse(line) else panic("{line} isn't a command")
    _ = commands.run(edit state, player, command)
  }
}

// A new city, in which Ann has joined and given these commands.
pub fn with_ann(lines: [Str]) -> State {
  var state = State.new()
  state.join("ann", "key")
  play(edit state, "ann", lines)
  state
}

// Has three players try things at random, many of which are refused.
pub fn play_at_random(edit state: State, edit rng: random.Rng) {
  for _ in 0..rng.below(12) {
    player = Name("p{rng.below(3)}")
    site = Plot(rng.below(64))
    own_site = rng.choice(state.city.shops.filter(shop => shop.owner == player))?.plot else site
    command: protocol.Command = match rng.below(8) {
      0 | 1 => :open(site, districts.charter_of(site).trades[rng.below(2)])
      2 => :close(own_site)
      3 | 4 => :festival(own_site, rng.below(8))
      5 => :reopen(
        rng.choice(state.city.closed_shops.filter(it => it.owner == player))?.plot else site
      )
      else => {
        ends = List
          .filled_by(64, to => Bridge { from: site, to, owner: player })
          .filter(bridge => bridge.span(state.city.layout) is not none)
        :bridge(site, rng.choice(ends)?.to else site)
      }
    }

    var draft = copy state
    _ = commands.run(edit draft, player, command) catch _ { continue }
    state = draft
  }
}
