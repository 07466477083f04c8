// Tells a shopkeeper what tonight would bring, and what a festival would do before they pay for it.
// Other players can still change the answer before dusk.
import ./bridges { Bridge }
import ./city { City, Festival }
import ./day
import ./districts
import ./drift { Turn }
import ./favors { Favor }
import ./gazette
import ./refusal { Refusal }
import ./sliding { Position }
import ./state { State }
import ./trips
import ./walking { Paths }

// What tonight brings, if the city stays as it is until dusk.
data Outlook { turns: List<Turn>, morning: Position, favors: List<Favor> }

fn look_ahead(city: City) -> Outlook {
  turns = drift.night(Position { layout: city.layout, bridges: city.bridges }, trips.of_day(city))
  morning = drift.morning(turns)
  Outlook { turns, morning, favors: favors.award(morning, city.shops) }
}

// The bridges and favors that are foreseen for a city are those that its night leaves. Nothing
// calls this, which isn't a `proof fn` only because a claim can't end a day.
pub fn outlook_comes_true(edit state: State) -> Bool {
  claim result

  foreseen = look_ahead(state.city)
  day.end(edit state, state.city.day)
  state.city.bridges == foreseen.morning.bridges and state.dawn?.favors == foreseen.favors
}

pub fn describe_favors(city: City) -> Text {
  look_ahead(city).favors
    .map(favor => "{would_favor(favor)}, {favors.average_text(favor.steps)} steps away.")
    .join("\n")
}

pub fn describe(city: City, festival: Festival) -> Text {
  // A festival needs a shop, and what that shop sells changes the day's trips.
  if city.shop_at(festival.plot) is none { fail Refusal.no_shop_yet }
  city.check_festival(festival)
  held = look_ahead(City { ..city, festivals: city.festivals + [festival] })
  without = look_ahead(city)

  var text = "As things stand, {districts.title(festival.guests)} would wake "
    + "{average_steps(held.morning, festival)} steps from "
    + "{districts.plot_name(festival.plot)} with the festival, and "
    + "{average_steps(without.morning, festival)} without.\n"
  turn =
    held.turns.first_where(it => it.district == festival.guests) else panic("every raft has a turn")
  if turn.choice is :stay(hindrance) {
    text.add("It wouldn't move: {gazette.describe_hindrance(hindrance)}.\n")
  }

  text
    + describe_bridges(city.bridges, held.morning, without.morning)
    + describe_changes(held.favors, without.favors)
}

// Has a line for each bridge that would stand on only one of the two mornings.
fn describe_bridges(standing: [Bridge], held: Position, without: Position) -> Text {
  standing
    .filter(bridge => held.bridges.has(bridge) != without.bridges.has(bridge))
    .map(bridge => {
      verb = if held.bridges.has(bridge) { "spare" } else { "break" }
      "The festival would {verb} {bridge.owner}'s bridge {bridge.name()}.\n"
    })
    .join("")
}

fn describe_changes(held: [Favor], without: [Favor]) -> Text {
  var lines = List<Text>()
  for district, favor in held {
    rival = without[district].shop
    if favor.shop != rival {
      lines.push("{would_favor(favor)} instead of {rival.name()}.")
    }
  }

  if lines.is_empty() { "It would change no district's favor." } else { lines.join("\n") }
}

fn would_favor(favor: Favor) -> Text {
  "{districts.title(favor.district)} would favor {favor.shop.name()}"
}

// How far the guests' homes are from the festival's plot.
fn average_steps(position: Position, festival: Festival) -> Text {
  walks = Paths(position.layout, position.bridges).walks_to(festival.plot)
  favors.average_text(favors.steps_from(festival.guests, walks))
}
