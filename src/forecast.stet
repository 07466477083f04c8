// Answers `scout`, `favors` and `forecast`, which say what today and tonight would bring, perhaps
// with one more shop or a festival. Other players can still change the answer before dusk.
import cores
import ./bridges { Bridge }
import ./city { City, Festival }
import ./day
import ./districts { Good, Plot }
import ./drift { Turn }
import ./favors { Favor }
import ./gazette
import ./players { Name }
import ./position { Position }
import ./refusal { Refusal }
import ./shops { Shop }
import ./state { State }
import ./takings
import ./trips
import ./walking { Paths }

// ## The city that a question is about

// A shop that a question takes to be open. It's the one that the reader could reopen, if that has
// this plot and this good, and otherwise a new one.
pub data SupposedShop { plot: Plot, good: Good }

// The city to answer for, and the reader's closed shop if that has been put back in it.
data Premise { city: City, reopened: Shop? = none }

fn suppose(city: City, reader: Name?, supposed: SupposedShop?) -> Premise {
  SupposedShop { plot, good } = supposed else return Premise { city }
  reopened =
    city.closed_shops.first_where(it => it.plot == plot and it.good == good and it.owner == reader)
  shop = reopened else Shop { plot, good, age_rank: city.next_age_rank() }
  Premise { city: city.with_shop(shop), reopened }
}

fn Premise.reply(self, lines: [Text]) -> Text {
  answer = lines.join("\n")
  shop = @reopened else return answer
  "This is for your closed {shop.name()}, if you reopen it.\n{answer}"
}

// ## The answers

pub fn of_takings(city: City, reader: Name?, supposed: SupposedShop) -> Text {
  premise = suppose(city, reader, supposed)
  premise.reply([takings_line(premise.city, supposed.plot)])
}

// This and `of_festival` play out whole nights, which mustn't hold up the other players.
pub fn of_favors(city: City, reader: Name?, supposed: SupposedShop?) -> Text {
  premise = suppose(city, reader, supposed)
  lines = cores.compute(() => favor_lines(premise.city)) else fail Refusal.busy
  premise.reply(lines)
}

pub fn of_festival(city: City, reader: Name?, supposed: SupposedShop?, festival: Festival) -> Text {
  premise = suppose(city, reader, supposed)
  lines = cores.compute(() => festival_lines(premise.city, festival)) else fail Refusal.busy
  premise.reply(lines)
}

// ## Looking ahead

// What tonight brings, if the city stays as it is until dusk.
data Outlook { turns: List<Turn>, morning: Position, favors: List<Favor> }

fn look_ahead(city: City) -> Outlook {
  turns = drift.night(city.position, trips.of_day(city))
  morning = drift.morning(turns)
  Outlook { turns, morning, favors: favors.award(morning, city.shops) }
}

// The rafts, bridges and favors that are foreseen for a city are those that its night leaves.
// Nothing calls this, which isn't a `proof fn` only because a claim can't end a day.
pub fn outlook_comes_true(edit state: State) -> Bool {
  claim result

  foreseen = look_ahead(state.city)
  day.end(edit state, state.city.day)
  state.city.position == foreseen.morning and state.dawn?.favors == foreseen.favors
}

// ## The words

fn takings_line(city: City, plot: Plot) -> Text {
  shop = city.shop_at(plot) else panic("the supposed shop is in the city")
  today = trips.of_day(city)
  coins = players.coins_text(takings.of_shop(today, shop).coins)
  "Today {shop.name()} would take {coins}. Customers: {takings.describe_customers(today, shop)}."
}

fn favor_lines(city: City) -> List<Text> {
  look_ahead(city).favors
    .map(favor => "{would_favor(favor)}, {favors.average_text(favor.steps)} steps away.")
}

fn festival_lines(city: City, festival: Festival) -> List<Text> {
  // A festival needs a shop, and what that shop sells changes the day's trips.
  if city.shop_at(festival.plot) is none { fail Refusal.no_shop_yet }
  city.check_festival(festival)
  held = look_ahead(City { ..city, festivals: city.festivals + [festival] })
  without = look_ahead(city)

  distance_lines(festival, held, without)
    + changed_bridge_lines(city.position.bridges, held.morning, without.morning)
    + changed_favor_lines(held.favors, without.favors)
}

// Says how near the guests would wake, and why their raft wouldn't move if it wouldn't.
fn distance_lines(festival: Festival, held: Outlook, without: Outlook) -> List<Text> {
  distances = "As things stand, {districts.title(festival.guests)} would wake "
    + "{average_steps(held.morning, festival)} steps from "
    + "{districts.plot_name(festival.plot)} with the festival, and "
    + "{average_steps(without.morning, festival)} without."
  turn =
    held.turns.first_where(it => it.district == festival.guests) else panic("every raft has a turn")
  match turn.choice {
    :move(_) => [distances]
    :stay(hindrance) => [distances, "It wouldn't move: {gazette.describe_hindrance(hindrance)}."]
  }
}

// Has a line for each bridge that would stand on only one of the two mornings.
fn changed_bridge_lines(standing: [Bridge], held: Position, without: Position) -> List<Text> {
  standing.filter(bridge => held.bridges.has(bridge) != without.bridges.has(bridge)).map(bridge => {
    verb = if held.bridges.has(bridge) { "spare" } else { "break" }
    "The festival would {verb} {bridge.owner}'s bridge {bridge.name()}."
  })
}

fn changed_favor_lines(held: [Favor], without: [Favor]) -> List<Text> {
  var lines = List<Text>()
  for district, favor in held {
    rival = without[district].shop
    if favor.shop != rival {
      lines.push("{would_favor(favor)} instead of {rival.name()}.")
    }
  }

  if lines.is_empty() { ["It would change no district's favor."] } else { lines }
}

fn would_favor(favor: Favor) -> Text {
  "{districts.title(favor.district)} would favor {favor.shop.name()}"
}

// How far the guests' homes are from the festival's plot.
fn average_steps(position: Position, festival: Festival) -> Text {
  walks = Paths(position).walks_to(festival.plot)
  favors.average_text(walks.total_from(festival.guests))
}
