// Parses a line that a player typed. Case doesn't matter.
import ./city { Festival }
import ./districts { District, Good, Plot }
import ./forecast { SupposedShop }
import ./help
import ./players { Name }
import ./refusal { Refusal }

pub type Query =
  | help
  | rules
  | me
  | top
  | season
  | champions
  | today
  | map
  | dawn
  | districts
  | shops
  | bridges
  | scout(SupposedShop)
  | favors(SupposedShop?)
  | forecast(Festival, SupposedShop?)  // A festival on an empty plot needs a shop there.
  | walk(from: Plot, to: Plot)

pub type Command =
  | open(Plot, Good)
  | close(Plot)
  | reopen(Plot)
  | bridge(from: Plot, to: Plot)
  | unbridge(from: Plot, to: Plot)
  | festival(Plot, guests: District)

pub type Request =
  | join(Name)
  | login(Name, key: Text)
  | sleep
  | quit
  | query(Query)
  | command(Command)

pub fn parse(line: Str) -> Request fails Refusal {
  lower = line.lower_ascii()
  match lower.words().list() {
    ["join", name] => :join(parse_name(name))
    ["login", name, key] => :login(parse_name(name), key)
    ["sleep"] => :sleep
    ["quit"] => :quit
    ["help", ..] => :query(:help)
    ["rules"] => :query(:rules)
    ["me"] => :query(:me)
    ["top"] => :query(:top)
    ["season"] => :query(:season)
    ["champions"] => :query(:champions)
    ["today"] => :query(:today)
    ["map"] => :query(:map)
    ["districts"] => :query(:districts)
    ["dawn"] => :query(:dawn)
    ["shops"] => :query(:shops)
    ["bridges"] => :query(:bridges)
    ["scout", plot, good] => :query(:scout(parse_shop(plot, good)))
    ["favors"] => :query(:favors(none))
    ["favors", plot, good] => :query(:favors(parse_shop(plot, good)))
    ["forecast", plot, guests] => :query(:forecast(parse_festival(plot, guests), none))
    ["forecast", plot, guests, good] =>
      :query(:forecast(parse_festival(plot, guests), parse_shop(plot, good)))
    ["walk", from, to] => :query(:walk(parse_plot(from), parse_plot(to)))
    ["open", plot, good] => :command(:open(parse_plot(plot), parse_good(good)))
    ["close", plot] => :command(:close(parse_plot(plot)))
    ["reopen", plot] => :command(:reopen(parse_plot(plot)))
    ["bridge", from, to] => :command(:bridge(parse_plot(from), parse_plot(to)))
    ["unbridge", from, to] => :command(:unbridge(parse_plot(from), parse_plot(to)))
    ["festival", plot, guests] => :command(:festival(parse_plot(plot), parse_district(guests)))
    [word, ..] if help.usage(word) is some(form) => fail Refusal.usage(form)
    else => fail Refusal.unknown_command
  }
}

fn parse_shop(plot: Str, good: Str) -> SupposedShop {
  SupposedShop { plot: parse_plot(plot), good: parse_good(good) }
}

fn parse_festival(plot: Str, guests: Str) -> Festival {
  Festival { plot: parse_plot(plot), guests: parse_district(guests) }
}

fn parse_name(word: Str) -> Name { Name.of(word) else fail Refusal.bad_name }

fn parse_plot(word: Str) -> Plot { districts.parse_plot(word) else fail Refusal.bad_plot }

fn parse_good(word: Str) -> Good { Good.from_name(word) else fail Refusal.bad_good }

fn parse_district(word: Str) -> District {
  districts.parse_district(word) else fail Refusal.bad_district
}
