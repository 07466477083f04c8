import ./day
import ./helpers { plot }
import ./plain
import ./state { State }

fn after_night(festivals: [Festival]) -> State {
  var state = State.new()
  state.city.festivals = festivals
  day.end(edit state, 1)
  state
}

fn average_text(city: City, festival: Festival) -> Text {
  steps = plain.Distances(city.layout, city.bridges).to(festival.plot)
  (F64(steps[8 * festival.guests..8 * festival.guests + 8].sum()) / 8.0).to_fixed(1)
}

test "a forecast has what the night does with the festival and without, and why a raft would stay" {
  set_time_limit(120s)
  festival = Festival { plot: plot("A1"), guests: each(1..8) }
  held = after_night([festival])
  expected = "As things stand, {districts.title(festival.guests)} would wake "
    + "{average_text(held.city, festival)} steps from A1 with the festival, and "
    + "{average_text(after_night([]).city, festival)} without."

  raft = held.dawn?.rafts.first_where(it => it.district == festival.guests) else panic("no turn")
  expect describe(City {}, festival) == match raft.outcome {
    :moved(_) => expected
    :stayed(reason) => "{expected}\nIt wouldn't move: {gazette.describe_hindrance(reason)}."
  }
}
