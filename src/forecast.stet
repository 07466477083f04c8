// Tells a shopkeeper what a festival would do, before they pay for it. Other players can still
// change the answer before dusk.
import ./city { City, Festival }
import ./districts { plots_per_district }
import ./drift
import ./gazette
import ./refusal { Refusal }
import ./sliding { Position }
import ./trips
import ./walking { Paths }

pub fn describe(city: City, festival: Festival) -> Text {
  // A festival needs a shop, and what that shop sells changes the day's trips.
  if city.shop_at(festival.plot) is none { fail Refusal.no_shop_yet }
  city.check_festival(festival)
  dusk = Position { layout: city.layout, bridges: city.bridges }
  turns = drift.night(dusk, trips.of_day(City { ..city, festivals: city.festivals + [festival] }))
  turns_without = drift.night(dusk, trips.of_day(city))

  text = "As things stand, {districts.title(festival.guests)} would wake "
    + "{average_steps(drift.morning(turns), festival)} steps from "
    + "{districts.plot_name(festival.plot)} with the festival, and "
    + "{average_steps(drift.morning(turns_without), festival)} without."
  turn = turns.first_where(it => it.district == festival.guests) else panic("every raft has a turn")
  match turn.choice {
    :move(_) => text
    :stay(hindrance) => "{text}\nIt wouldn't move: {gazette.describe_hindrance(hindrance)}."
  }
}

// How far the guests' homes are from the festival's plot.
fn average_steps(position: Position, festival: Festival) -> Text {
  walks = Paths(position.layout, position.bridges).walks_to(festival.plot)
  total = districts.plots_of(festival.guests).sum(home => walks.steps_from(home))
  (F64(total) / F64(plots_per_district)).to_fixed(1)
}
