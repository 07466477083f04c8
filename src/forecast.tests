import random
import ./clock { Hall, Presence }
import ./commands
import ./day
import ./districts { District, Good, Plot }
import ./helpers { play_at_random, plot }
import ./plain
import ./players { Name }
import ./protocol
import ./queries
import ./state { State }

with Hall = Presence.new()

fn after_night(festivals: [Festival]) -> State {
  var state = State.new()
  state.city.festivals = festivals
  day.end(edit state, 1)
  state
}

fn average_text(city: City, festival: Festival) -> Text {
  steps = plain.Distances(city.layout, city.bridges).to(festival.plot)
  (F64(steps[8 * festival.guests..8 * festival.guests + 8].sum()) / 8.0).to_fixed(1)
}

test "a forecast has what the night does with the festival and without, and why a raft would stay" {
  set_time_limit(120s)
  festival = Festival { plot: plot("A1"), guests: each(1..8) }
  held = after_night([festival])
  expected = "As things stand, {districts.title(festival.guests)} would wake "
    + "{average_text(held.city, festival)} steps from A1 with the festival, and "
    + "{average_text(after_night([]).city, festival)} without."

  raft = held.dawn?.rafts.first_where(it => it.district == festival.guests) else panic("no turn")
  expect describe(City {}, festival) == match raft.outcome {
    :moved(_) => expected
    :stayed(reason) => "{expected}\nIt wouldn't move: {gazette.describe_hindrance(reason)}."
  }
}

// ## Against what a player's commands really do

// Returns what a visitor is told.
fn ask(state: State, line: Str) -> Text {
  {
    :query(query) = protocol.parse(line) else panic("{line} isn't a query")
    queries.run(state, none, query)
  } catch refusal {
    "No: {refusal.explain()}"
  }
}

fn next_morning(dusk: State) -> State {
  var state = copy dusk
  day.end(edit state, dusk.city.day)
  state
}

// Has the host pay for a festival, and tells of the night with it and the night without.
fn what_happens(state: State, host: Name, festival: Festival) -> Text {
  var paid = copy state
  _ = commands.run(edit paid, host, :festival(festival.plot, festival.guests))
  held = next_morning(paid)
  text = "As things stand, {districts.title(festival.guests)} would wake "
    + "{average_text(held.city, festival)} steps from {districts.plot_name(festival.plot)} with "
    + "the festival, and {average_text(next_morning(state).city, festival)} without."

  raft = held.dawn?.rafts.first_where(it => it.district == festival.guests) else panic("no turn")
  match raft.outcome {
    :moved(_) => text
    :stayed(reason) => "{text}\nIt wouldn't move: {gazette.describe_hindrance(reason)}."
  }
}

// Asks about a plot in every way, and then has a newcomer open the shop and hold the festival.
// Each answer has to be what then happens, or the refusal that the newcomer gets.
fn expect_true_answers(take state: State, site: Plot, guests: District, good: Good) {
  question = "forecast {districts.plot_name(site)} {districts.letter(guests)}"
  without_good = ask(state, question)
  with_good = ask(state, "{question} {good.name}")
  scouted = ask(state, "scout {districts.plot_name(site)} {good.name}")
  if state.city.shop_at(site) is none { expect without_good.starts_with("No: ") }

  state.join("new", "key")
  _ = commands.run(edit state, "new", :open(site, good)) catch refusal {
    expect with_good == "No: {refusal.explain()}" and scouted == with_good
    return
  }

  outcome = what_happens(state, "new", Festival { plot: site, guests }) catch refusal {
    "No: {refusal.explain()}"
  }

  expect with_good == outcome
  expect ask(state, question) == outcome

  receipt = next_morning(state).dawn?.receipts.last() else panic("the newest shop has a receipt")
  expect scouted.contains("would take {players.coins_text(receipt.takings.coins)}.")
}

test "in any city, a forecast and a scout say what opening the shop would bring" (seed: Int) {
  set_time_limit(120s)
  var state = State.new(), rng = random.new(seed)
  for i in 0..3 { state.join(Name("p{i}"), "key") }
  play_at_random(edit state, edit rng)
  for _ in 0..rng.below(3) {
    state = next_morning(state)
    play_at_random(edit state, edit rng)
  }

  // Now and then the plot has a festival already, or the good may not be allowed there.
  for _ in 0..2 {
    busy = if rng.below(6) == 0 { rng.choice(state.city.festivals)?.plot } else { none }
    site = busy else Plot(rng.below(64))
    goods = if rng.below(6) == 0 { Good.all[..] } else { districts.charter_of(site).trades[..] }
    expect_true_answers(copy state, site, rng.below(8), goods[rng.below(goods.size)])
  }
}
