// Helpers that several modules' tests share.
import random
import ./bridges { Bridge }
import ./clock { Hall, Presence }
import ./commands
import ./day
import ./districts { Plot }
import ./players { Coins, Name }
import ./protocol
import ./queries
import ./refusal { Refusal }
import ./state { State }

// The players of a `new_game`.
pub const names: List<Name> = ["ann", "bo", "cy"]

pub const nothing_to_reopen = "No: you have no shop to reopen there."

pub const cheap_refusal =
  "No: a shop that cost less than 60 coins can't be kept together with an older one."

pub fn plot(name: Str) -> Plot {
  districts.parse_plot(name.lower_ascii()) else panic("{name} isn't a plot")
}

pub fn bridge(from: Str, to: Str, owner: Name = "ann") -> Bridge {
  Bridge { from: plot(from), to: plot(to), owner }
}

// The coins that a reply to `shops` gives for the shop on a plot, if it lists one.
pub fn listed_coins(listing: Str, site: Str) -> Int? {
  line = try listing.lines().first_where(it => it.contains(" at {site} "))
  line.words().get(4)?.to_int()
}

pub fn set_coins(edit state: State, name: Name, coins: Coins) {
  state.spend(name, state.player(name).coins)
  state.earn(name, coins)
}

// Answers a player's or a visitor's line as the server does, keeping a command's edits only if it
// isn't refused.
pub fn reply_to(edit state: State, sender: Name?, line: Str) -> Text {
  var draft = copy state
  reply = {
    match protocol.parse(line) {
      :query(query) => with Hall = Presence.new() { queries.run(draft, sender, query) }
      :command(command) => commands.run(edit draft, sender else fail Refusal.not_signed_in, command)
      else => panic("{line} needs a connection")
    }
  } catch refusal {
    return "No: {refusal.explain()}"
  }

  state = draft
  reply.trim_end()
}

// Returns the reply that a line would get, and leaves the city as it is.
pub fn ask(state: State, line: Str, asker: Name? = none) -> Text {
  var trial = copy state
  reply_to(edit trial, asker, line)
}

// Has a player give commands, none of which may be refused.
pub fn play(edit state: State, player: Name, lines: [Str]) {
  for line in lines {
    expect reply_to(edit state, player, line).starts_with("You ")
  }
}

// A new city, which three players have joined, and in which Ann has given these commands.
pub fn new_game(anns_lines: [Str] = [], anns_key: Str = "key") -> State {
  var state = State.new()
  for name in names {
    state.join(name, if name == "ann" { anns_key } else { "key" })
  }

  play(edit state, "ann", anns_lines)
  state
}

pub fn next_morning(dusk: State) -> State {
  var state = copy dusk
  day.end(edit state, dusk.city.day)
  state
}

// Has the players try things at random, many of which are refused.
pub fn play_at_random(edit state: State, edit rng: random.Rng) {
  for _ in 0..rng.below(12) {
    player = names[rng.below(3)]
    site = Plot(rng.below(64))
    own_site = rng.choice(state.city.shops.filter(shop => shop.owner == player))?.plot else site
    command: protocol.Command = match rng.below(8) {
      0 | 1 => :open(site, districts.charter_of(site).trades[rng.below(2)])
      2 => :close(own_site)
      3 | 4 => :festival(own_site, rng.below(8))
      5 => :reopen(
        rng.choice(state.city.closed_shops.filter(it => it.owner == player))?.plot else site
      )
      else => {
        ends = List
          .filled_by(64, to => Bridge { from: site, to, owner: player })
          .filter(bridge => bridge.span(state.city.position.layout) is not none)
        :bridge(site, rng.choice(ends)?.to else site)
      }
    }

    var draft = copy state
    _ = commands.run(edit draft, player, command) catch _ { continue }
    state = draft
  }
}
