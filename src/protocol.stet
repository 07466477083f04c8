// Parses a line that a player typed. Case doesn't matter.
import ./districts { Plot }
import ./players { Name }
import ./refusal { Refusal }

pub type Query = map | walk(from: Plot, to: Plot)
pub type Command = bridge(from: Plot, to: Plot) | unbridge(from: Plot, to: Plot)
pub type Request = join(Name) | login(Name, key: Text) | quit | query(Query) | command(Command)

pub fn parse(line: Str) -> Request fails Refusal {
  lower = line.lower_ascii()
  match lower.words().list() {
    ["join", name] => :join(parse_name(name))
    ["login", name, key] => :login(parse_name(name), key)
    ["quit"] => :quit
    ["map"] => :query(:map)
    ["walk", from, to] => :query(:walk(parse_plot(from), parse_plot(to)))
    ["bridge", from, to] => :command(:bridge(parse_plot(from), parse_plot(to)))
    ["unbridge", from, to] => :command(:unbridge(parse_plot(from), parse_plot(to)))
    else => fail Refusal.unknown_command
  }
}

fn parse_name(word: Str) -> Name { Name.of(word) else fail Refusal.bad_name }

fn parse_plot(word: Str) -> Plot { districts.parse_plot(word) else fail Refusal.bad_plot }
