// Puts the dawn into words: the map, why each raft moved or stayed, the favors, and the reader's
// own takings.
import ./chart
import ./city { City, Day }
import ./dawn { Move, Raft, Receipt }
import ./districts
import ./drift { Hindrance }
import ./favors { Favor }
import ./players { Name, coins_text }
import ./seasons
import ./shops
import ./state { State }

pub fn report(state: State, reader: Name?) -> Text {
  dawn = state.dawn else return "It's the first day, and no night has passed yet."
  var text = "Dawn of day {state.city.day}. Yesterday residents made {trips_text(dawn.trips)}.\n"
  text.add(chart.draw(state.city, dawn.dusk_layout))
  if dawn.dusk_layout != state.city.position.layout {
    text.add("Arrows mark the rafts that moved, and ~a~ is where raft A was.\n")
  }

  // Those that moved come first, and stay in the order that they moved in.
  for raft in dawn.rafts.sorted_by(raft => raft.outcome is :stayed(_)) { text.add(describe(raft)) }
  for favor in dawn.favors { text.add(describe_favor(favor)) }
  if announce_result(state) is some(line) { text.add("{line}\n") }
  text.add(list_festivals(state.city))
  for receipt in dawn.receipts {
    if receipt.owner == reader { text.add(describe_receipt(receipt)) }
  }

  text
}

fn describe(raft: Raft) -> Text {
  title = districts.title(raft.district)
  match raft.outcome {
    :moved(move) => "{title} slid {describe_move(move)}"
    :stayed(hindrance) => "{title} stayed: {describe_hindrance(hindrance)}.\n"
  }
}

fn describe_move(move: Move) -> Text {
  var text = "{course(move)}, which cuts the day's trips from {move.steps_before} steps to "
    + "{move.steps_after}.\n"
  for pull in move.pulls {
    if pull.saving == 0 { continue }
    place = districts.plot_name(pull.place)
    text.add(
      "    its {trips_text(pull.trips)} for {pull.purpose.text()} at {place}: {change(pull.saving)}\n"
    )
  }

  others = move.steps_before - move.steps_after - move.pulls.sum(pull => pull.saving)
  if others != 0 { text.add("    all other trips: {change(others)}\n") }
  for bridge in move.broken {
    text.add("    It broke {bridge.owner}'s bridge {bridge.name()}.\n")
  }

  text
}

fn course(move: Move) -> Text {
  var parts = List<Text>()
  if move.east != 0 {
    parts.push("{move.east.abs()} {if move.east > 0 { "east" } else { "west" }}")
  }

  if move.south != 0 {
    parts.push("{move.south.abs()} {if move.south > 0 { "south" } else { "north" }}")
  }

  parts.join(" and ")
}

fn change(saving: Int) -> Text {
  "{steps_text(saving.abs())} {if saving > 0 { "shorter" } else { "longer" }}"
}

pub fn describe_hindrance(hindrance: Hindrance) -> Text {
  match hindrance {
    :no_pull => "its residents didn't leave it"
    :wedged => "at its turn it's wedged in, or is holding the city together"
    :near_enough => "nowhere that it can reach is better for its residents"
    :outweighed(saving, cost) =>
      "moving would save its residents {steps_text(saving)}, but cost others {cost}"
  }
}

fn describe_favor(favor: Favor) -> Text {
  keeper = favor.shop.owner else "the town"
  gain = if favor.shop.owner is none { "" } else { ": {favor.renown()} renown" }
  "{districts.title(favor.district)} favors {keeper}'s {favor.shop.name()}, "
    + "{favors.average_text(favor.steps)} steps away{gain}.\n"
}

// Returns none unless a season was settled last night. One that ended before seasons were part of
// the game has no result.
fn announce_result(state: State) -> Text? {
  yesterday = try Day.of(state.city.day - 1)
  if not seasons.is_last_day(yesterday) { return none }
  season = seasons.season_of(yesterday)
  state.results.get(season)?.describe(season)
}

pub fn list_festivals(city: City) -> Text {
  city.festivals
    .map(festival => {
      guests = districts.title(festival.guests)
      host = festival.host else "the town"
      "Today {guests} goes to {host}'s festival at {districts.plot_name(festival.plot)}.\n"
    })
    .join("")
}

fn describe_receipt(receipt: Receipt) -> Text {
  ending = match receipt.rent {
    :not_due => ""
    :paid => ", and paid {shops.rent} in rent"
    :unpaid => ", and has closed, since you couldn't pay the rent"
  }

  takings = receipt.takings
  "Your {receipt.source} took {coins_text(takings.coins)} from {trips_text(takings.trips)}{ending}.\n"
}

fn trips_text(count: Int) -> Text { count.with_noun("trip", "trips") }

fn steps_text(count: Int) -> Text { count.with_noun("step", "steps") }
