// Tells a shopkeeper what tonight would bring, and what a festival would do before they pay for it.
// Other players can still change the answer before dusk.
import ./city { City, Festival }
import ./districts
import ./drift
import ./favors
import ./gazette
import ./refusal { Refusal }
import ./sliding { Position }
import ./trips
import ./walking { Paths }

pub fn describe_favors(city: City) -> Text {
  dusk = Position { layout: city.layout, bridges: city.bridges }
  favors.award(drift.morning(drift.night(dusk, trips.of_day(city))), city.shops)
    .map(favor => {
      "{districts.title(favor.district)} would favor {favor.shop.name()}, "
        + "{favors.average_text(favor.steps)} steps away."
    })
    .join("\n")
}

pub fn describe(city: City, festival: Festival) -> Text {
  // A festival needs a shop, and what that shop sells changes the day's trips.
  if city.shop_at(festival.plot) is none { fail Refusal.no_shop_yet }
  city.check_festival(festival)
  dusk = Position { layout: city.layout, bridges: city.bridges }
  turns = drift.night(dusk, trips.of_day(City { ..city, festivals: city.festivals + [festival] }))
  turns_without = drift.night(dusk, trips.of_day(city))

  text = "As things stand, {districts.title(festival.guests)} would wake "
    + "{average_steps(drift.morning(turns), festival)} steps from "
    + "{districts.plot_name(festival.plot)} with the festival, and "
    + "{average_steps(drift.morning(turns_without), festival)} without."
  turn = turns.first_where(it => it.district == festival.guests) else panic("every raft has a turn")
  match turn.choice {
    :move(_) => text
    :stay(hindrance) => "{text}\nIt wouldn't move: {gazette.describe_hindrance(hindrance)}."
  }
}

// How far the guests' homes are from the festival's plot.
fn average_steps(position: Position, festival: Festival) -> Text {
  walks = Paths(position.layout, position.bridges).walks_to(festival.plot)
  favors.average_text(favors.steps_from(festival.guests, walks))
}
