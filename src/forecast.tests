import random
import ./commands
import ./districts { District }
import ./helpers {
  ask, listed_coins, names, new_game, next_morning, play, play_at_random, plot, reply_to, set_coins,
}
import ./plain

// ## Scouts

test "a shop that's opened takes what the scout said it would" {
  var state = new_game()
  expect ask(state, "scout A8 silk", "ann")
    == "Today silk at A8 would take 60 coins. Customers: A 8, F 8, G 6."
  expect ask(state, "scout A8 rope", "ann").starts_with("No: Amber Quay only allows")
  play(edit state, "ann", ["open A8 silk"])
  expect ask(state, "shops").contains("silk at A8   ann        60  A 8, F 8, G 6")
}

// ## Festivals

const coral_row_at_a7 = """
  As things stand, C Coral Row would wake 6.6 steps from A7 with the festival, and 13.4 without.
  C Coral Row would favor tea at A7 instead of rope at D4.
  D Dredgers would favor bread at B5 instead of tea at G8.
  H High Tide would favor tea at G8 instead of rope at D4.
  """

test "a forecast for an empty plot counts the shop, and so depends on its good" {
  state = State.new()
  expect ask(state, "forecast A7 C tea") == coral_row_at_a7
  expect ask(state, "forecast A7 C silk").lines() == [
    "As things stand, C Coral Row would wake 13.4 steps from A7 with the festival, and 13.4 without.",
    "It wouldn't move: nowhere that it can reach is better for its residents.",
    "It would change no district's favor.",
  ]
}

test "once the shop is open, the same forecast is asked for without its good" {
  state = new_game(["open A7 tea"])
  expect ask(state, "forecast A7 C") == coral_row_at_a7
  expect ask(state, "forecast A7 C tea") == "No: there's a shop there already."
}

test "a forecast can be for one of the town's stalls" {
  expect ask(State.new(), "forecast B5 A").lines() == [
    "As things stand, A Amber Quay would wake 8.0 steps from B5 with the festival, and 8.0 without.",
    "It wouldn't move: nowhere that it can reach is better for its residents.",
    "It would change no district's favor.",
  ]
}

test "a forecast says why a raft wouldn't move" {
  expect ask(State.new(), "forecast H8 A rope").lines() == [
    "As things stand, A Amber Quay would wake 26.0 steps from H8 with the festival, and 26.0 without.",
    "It wouldn't move: moving would save its residents 8 steps, but cost others 732.",
    "It would change no district's favor.",
  ]
}

test "a forecast is refused for a shop or a festival that couldn't be, and for the shop first" {
  var state = State.new()
  state.city.festivals.push(Festival { plot: plot("C1"), guests: 7 })
  expect ask(state, "forecast {each("H8 A", "A1 A", "C1 A")}")
    == "No: there's no shop there, so say what yours would sell: forecast PLOT DISTRICT GOOD"
  expect ask(state, "forecast A1 {each("C", "A")} bread")
    == "No: Amber Quay only allows tea and silk shops."
  expect ask(state, "forecast A1 A tea")
    == "No: a raft can't be tugged toward itself. Invite another district."
  expect ask(state, "forecast C1 A fish") == "No: there's a festival there today already."
  expect ask(state, "forecast A1 C gold") == ask(state, "scout A1 gold")
}

test "the help has an example of each form, which works in a new city" {
  examples = ask(State.new(), "help").lines().filter_map(line => line.cut_text("as in: forecast").1)
  expect examples.map(example => example.words().count()) == [2, 3]
  for example in examples {
    expect ask(State.new(), "forecast{example}").starts_with("As things stand")
  }
}

// Asks how far each of a district's homes is from a plot.
fn average_walk(state: State, district: Str, site: Str) -> Text {
  steps = List.filled_by(8, i => {
    ask(state, "walk {district}{i + 1} {site}").cut(' ').0.to_int() else panic("no walk")
  })

  (F64(steps.sum()) / 8.0).to_fixed(1)
}

test "a forecast comes true if nobody else acts" {
  var state = new_game(["open A1 tea"])
  expect ask(state, "forecast A1 A", "ann").starts_with("No: a raft can't be tugged toward itself.")
  expect ask(state, "forecast A1 H", "ann").contains("\nIt wouldn't move: ")
  promise = ask(state, "forecast A1 C", "ann")
  play(edit state, "ann", ["festival A1 C"])

  morning = next_morning(state)
  expect ask(morning, "dawn").contains("its 48 trips for the festival at A1: ")
  expect promise.contains("would wake {average_walk(morning, "C", "A1")} steps from A1 with")
}

test "a forecast for an empty plot doesn't promise what the shop and its festival won't do" {
  (site, guests, good) = each(("H8", "A", "rope"), ("A7", "C", "tea"))
  expect ask(new_game(), "forecast {site} {guests}", "ann").starts_with("No:")
  promise = ask(new_game(), "forecast {site} {guests} {good}", "ann")

  morning = next_morning(new_game(["open {site} {good}", "festival {site} {guests}"]))
  expect promise.contains("wake {average_walk(morning, guests, site)} steps from {site} with")
}

test "a forecast names the bridge that its festival would break" {
  var state = new_game(["open A1 tea", "bridge C1 B3"])
  expect ask(state, "forecast A1 B", "ann").lines() == [
    "As things stand, B Bellmoor would wake 8.8 steps from A1 with the festival, and 9.8 without.",
    "The festival would break ann's bridge C1-B3.",
    "A Amber Quay would favor bread at B5 instead of fish at E5.",
    "B Bellmoor would favor tea at A1 instead of silk at C5.",
    "C Coral Row would favor rope at D4 instead of bread at B5.",
  ]

  harmless = ask(state, "forecast A1 C", "ann")
  expect harmless.starts_with("As things stand") and not harmless.contains("bridge")

  expect reply_to(edit state, "ann", "festival A1 B")
    == "You invited Bellmoor to a festival at A1 on day 1 for 50 coins, and have 10 left."
  expect ask(next_morning(state), "bridges") == "There are no bridges."
}

test "a forecast names anyone's bridge that would be spared or broken, but not one that breaks anyway" {
  var state = new_game()
  play(edit state, "bo", ["bridge E1 A5"])
  play(edit state, "ann", ["bridge H3 D7", "bridge C1 B3"])

  harmless = ask(state, "forecast A1 C tea")
  expect harmless.starts_with("As things stand") and not harmless.contains("bridge")
  promise = ask(state, "forecast A1 E tea")
  lines = promise.lines()
  expect lines[..4] == [
    "As things stand, E Eel Corner would wake 4.3 steps from A1 with the festival, and 9.3 without.",
    "It wouldn't move: nowhere that it can reach is better for its residents.",
    "The festival would spare bo's bridge E1-A5.",
    "The festival would break ann's bridge H3-D7.",
  ]

  expect lines.size == 8 and lines[4..].all(line => line.contains(" would favor "))

  play(edit state, "bo", ["open A1 tea", "festival A1 E"])
  expect ask(next_morning(state), "bridges").lines()[1..].map(line => line.first_bytes(5))
    == ["E1-A5", "C1-B3"]
}

// ## Favors

const first_favors: List<Text> = [
  "A Amber Quay would favor fish at E5, 7.5 steps away.",
  "B Bellmoor would favor fish at E5, 8.0 steps away.",
  "C Coral Row would favor rope at D4, 6.9 steps away.",
  "D Dredgers would favor tea at G8, 9.0 steps away.",
  "E Eel Corner would favor bread at B5, 6.3 steps away.",
  "F Fogbank would favor fish at E5, 5.8 steps away.",
  "G Gull Court would favor rope at D4, 8.8 steps away.",
  "H High Tide would favor rope at D4, 7.8 steps away.",
]

test "in a new city, each district would favor one of the town's stalls" {
  expect ask(State.new(), "favors") == first_favors.join("\n")
}

test "favors can count a new shop, and are the same once it's open" {
  var expected = copy first_favors
  expected[0] = "A Amber Quay would favor bread at B5, 7.0 steps away."
  expected[1] = "B Bellmoor would favor tea at A7, 6.5 steps away."
  expected[4] = "E Eel Corner would favor tea at A7, 6.3 steps away."
  expect ask(State.new(), "favors A7 tea") == expected.join("\n")
  expect ask(new_game(["open A7 tea"]), "favors") == expected.join("\n")
}

test "favors for a new shop are refused as a scout is" {
  state = State.new()
  expect ask(state, "favors A1 bread") == "No: Amber Quay only allows tea and silk shops."
  shop = each("A1 bread", "B5 rope", "B5 tea", "A9 tea", "A1 gold", "A9 gold")
  expect ask(state, "favors {shop}").starts_with("No: ")
  expect ask(state, "favors {shop}") == ask(state, "scout {shop}")
}

// ## Closed shops

const for_closed_tea = "This is for your closed tea at G4, if you reopen it."

// Ann's tea at G4 would win its ties with Bo's at G6, but she has closed it.
fn with_older_tea_closed() -> State {
  var state = new_game(["open G4 tea"])
  play(edit state, "bo", ["open G6 tea"])
  play(edit state, "ann", ["close G4"])
  state
}

test "a keeper who asks about their closed shop is answered for that shop, which stays closed" {
  var state = with_older_tea_closed()
  expect reply_to(edit state, "ann", "scout G4 tea")
    == "{for_closed_tea}\nToday tea at G4 would take 98 coins. Customers: C 6, D 8, E 8, H 16."

  favored = reply_to(edit state, "ann", "favors G4 tea")
  expect favored.starts_with("{for_closed_tea}\nA Amber Quay would favor ")
  expect favored.ends_with("\nH High Tide would favor tea at G4, 7.5 steps away.")

  promise = reply_to(edit state, "ann", "forecast G4 D tea")
  expect promise.starts_with("{for_closed_tea}\nAs things stand, ")
  expect promise.ends_with("\nIt would change no district's favor.")
  expect listed_coins(ask(state, "shops"), "G4") is none
}

test "for anyone else, another good or a later day, a closed shop's plot is just an empty one" {
  state = with_older_tea_closed()
  for asker in [some(Name("bo")), none] {
    expect ask(state, "scout G4 tea", asker)
      == "Today tea at G4 would take 0 coins. Customers: nobody."
    promise = ask(state, "forecast G4 D tea", asker)
    expect promise.starts_with("As things stand, ")
    expect promise.ends_with("\nH High Tide would favor tea at G8 instead of tea at G6.")
  }

  expect ask(state, "scout G4 bread", "ann")
    == "Today bread at G4 would take 56 coins. Customers: E 8, F 8, H 8."
  expect ask(state, "forecast G4 G tea", "ann")
    == "No: a raft can't be tugged toward itself. Invite another district."

  morning = next_morning(state)
  scouted = ask(morning, "scout G4 tea", "ann")
  expect scouted.lines().size == 1 and scouted == ask(morning, "scout G4 tea", "bo")
}

test "a keeper is told of a closed shop even while they can't reopen it" {
  var state = with_older_tea_closed()
  (purse, others) = each((0, ["A1"][..]), (240, ["A1", "A2", "A3", "A4"][..]))
  set_coins(edit state, "ann", purse)
  for site in others { play(edit state, "ann", ["open {site} silk"]) }

  expect ask(state, "scout G4 tea", "ann").lines()
    == [for_closed_tea, "Today tea at G4 would take 98 coins. Customers: C 6, D 8, E 8, H 16."]

  expect ask(state, "reopen G4", "ann").starts_with("No: ")
}

test "an answer about a closed shop counts even the shop that keeps it from reopening" {
  var state = new_game(["open G4 tea", "festival G4 A", "close G4", "open A7 tea"])
  expect ask(state, "scout G4 tea", "ann")
    == "{for_closed_tea}\nToday tea at G4 would take 72 coins. Customers: D 8, H 16."

  play(edit state, "ann", ["close A7"])
  expect ask(state, "scout G4 tea", "ann")
    == "{for_closed_tea}\nToday tea at G4 would take 98 coins. Customers: C 6, D 8, E 8, H 16."
}

test "a forecast that's refused says nothing of the closed shop on its plot" {
  state = new_game(["open G4 tea", "festival G4 A", "close G4"])
  expect ask(state, "forecast G4 D", "ann")
    == "No: there's no shop there, so say what yours would sell: forecast PLOT DISTRICT GOOD"
  expect ask(state, "forecast G4 D tea", "ann") == "No: there's a festival there today already."
}

// ## Against what a player's commands really do

fn average_text(city: City, festival: Festival) -> Text {
  steps = plain.Distances(city.position).to(festival.plot)
  (F64(steps[8 * festival.guests..8 * festival.guests + 8].sum()) / 8.0).to_fixed(1)
}

// Has the host pay for a festival, and tells of the night with it and the night without.
fn what_happens(state: State, host: Name, festival: Festival) -> Text {
  var paid = copy state
  _ = commands.run(edit paid, host, :festival(festival.plot, festival.guests))
  (held, without) = (next_morning(paid), next_morning(state))
  text = "As things stand, {districts.title(festival.guests)} would wake "
    + "{average_text(held.city, festival)} steps from {districts.plot_name(festival.plot)} with "
    + "the festival, and {average_text(without.city, festival)} without."

  var lines: List<Text> = [text]
  raft = held.dawn?.rafts.first_where(it => it.district == festival.guests) else panic("no turn")
  if raft.outcome is :stayed(reason) {
    lines.push("It wouldn't move: {gazette.describe_hindrance(reason)}.")
  }

  for bridge in state.city.position.bridges {
    name = "{bridge.owner}'s bridge {bridge.name()}"
    match (is_broken(bridge, held), is_broken(bridge, without)) {
      (true, false) => lines.push("The festival would break {name}.")
      (false, true) => lines.push("The festival would spare {name}.")
      else => {}
    }
  }

  (won, lost) = (dawn_favors(held), dawn_favors(without))
  changes = won.filter(it => it.shop.plot != lost[it.district].shop.plot).map(it => {
    "{districts.title(it.district)} would favor {it.shop.name()} instead of "
      + "{lost[it.district].shop.name()}."
  })

  if changes.is_empty() { lines.push("It would change no district's favor.") }
  (lines + changes).join("\n")
}

// Whether the dawn says that a raft broke the bridge.
fn is_broken(bridge: Bridge, morning: State) -> Bool {
  rafts = morning.dawn?.rafts else panic("no dawn")
  rafts.any(raft => raft.outcome is :moved(move) and move.broken.has(bridge))
}

fn dawn_favors(morning: State) -> List<Favor> { morning.dawn?.favors else panic("no dawn") }

// What `favors` should have said on the day before.
fn foretold(morning: State) -> List<Text> {
  dawn_favors(morning).map(favor => {
    "{districts.title(favor.district)} would favor {favor.shop.name()}, "
      + "{(F64(favor.steps) / 8.0).to_fixed(1)} steps away."
  })
}

test "a forecast has what the night does with the festival and without, and why a raft would stay" {
  set_time_limit(120s)
  festival = Festival { plot: plot("A1"), guests: each(1..8) }
  state = new_game(["open A1 tea"])
  expect of_festival(state.city, none, none, festival) == what_happens(state, "ann", festival)
}

// Asks about a plot in every way, and then has a newcomer open the shop and hold the festival.
// Each answer has to be what then happens, or the refusal that the newcomer gets.
fn expect_true_answers(take state: State, site: Plot, guests: District, good: Good) {
  question = "forecast {districts.plot_name(site)} {districts.letter(guests)}"
  without_good = ask(state, question)
  with_good = ask(state, "{question} {good.name}")
  scouted = ask(state, "scout {districts.plot_name(site)} {good.name}")
  favored = ask(state, "favors {districts.plot_name(site)} {good.name}")
  if state.city.shop_at(site) is none { expect without_good.starts_with("No: ") }

  state.join("new", "key")
  _ = commands.run(edit state, "new", :open(site, good)) catch refusal {
    expect with_good == "No: {refusal.explain()}" and scouted == with_good and favored == scouted
    return
  }

  outcome = what_happens(state, "new", Festival { plot: site, guests }) catch refusal {
    "No: {refusal.explain()}"
  }

  expect with_good == outcome
  expect ask(state, question) == outcome

  morning = next_morning(state)
  expect ask(state, "favors") == favored and favored == foretold(morning).join("\n")

  receipt = morning.dawn?.receipts.last() else panic("the newest shop has a receipt")
  expect scouted.contains("would take {players.coins_text(receipt.takings.coins)}.")
}

test "in any city, a forecast, a scout and favors say what opening the shop would bring" (
  seed: Int,
) {
  set_time_limit(120s)
  var state = new_game(), rng = random.new(seed)
  play_at_random(edit state, edit rng)
  for _ in 0..rng.below(3) {
    state = next_morning(state)
    play_at_random(edit state, edit rng)
  }

  // Now and then the plot has a festival already, or the good may not be allowed there.
  for _ in 0..2 {
    busy = if rng.below(6) == 0 { rng.choice(state.city.festivals)?.plot } else { none }
    site = busy else Plot(rng.below(64))
    goods = if rng.below(6) == 0 { Good.all[..] } else { districts.charter_of(site).trades[..] }
    expect_true_answers(copy state, site, rng.below(8), goods[rng.below(goods.size)])
  }
}

// A new city, in which each of three players runs up to four bridges.
fn city_of_bridges(edit rng: random.Rng) -> State {
  var state = new_game()
  sites = List
    .filled_by(64 * 64, i => Bridge { from: i / 64, to: i % 64, owner: "ann" })
    .filter(bridge => bridge.span(state.city.position.layout) is not none)
  for owner in names {
    for site in rng.sample(sites, 4) {
      _ = state.city.add_bridge(Bridge { ..site, owner }) catch :bridged_already { continue }
    }
  }

  state
}

test "in cities with many bridges, a festival breaks and spares just those that its forecast named" {
  set_time_limit(300s)
  var told = ""
  for seed in 0..24 {
    var rng = random.new(seed), state = city_of_bridges(edit rng)
    site = rng.choice(List.filled_by(64, i => Plot(i)).filter(it => state.city.shop_at(it) is none))
      else panic("most plots are free")
    good = districts.charter_of(site).trades[rng.below(2)]
    festival = Festival { plot: site, guests: (site / 8 + rng.between(1, 7)) % 8 }
    question = "forecast {districts.plot_name(site)} {districts.letter(festival.guests)}"
    promise = ask(state, "{question} {good.name}")

    _ = commands.run(edit state, "ann", :open(site, good))
    expect promise == what_happens(state, "ann", festival) and ask(state, question) == promise
    told.add(promise)
  }

  // Most festivals change no bridge, so this checks that enough cities were drawn.
  expect told.count("would break") >= 5 and told.count("would spare") >= 5
}

// Three players fill a raft with shops of one good, so that their ages decide some ties. Then they
// close some, in any order.
fn city_of_rivals(edit rng: random.Rng) -> State {
  var state = new_game()
  for name in names { state.earn(name, 1000) }

  raft = District(rng.below(8))
  good = districts.charters[raft].trades[rng.below(2)]
  sites = districts.plots_of(raft).filter(site => state.city.shop_at(site) is none)
  opened = rng.sample(sites, 7)
  for i, site in opened {
    _ = commands.run(edit state, names[i % 3], :open(site, good))
  }

  for site in rng.sample(opened, 3) {
    keeper = state.city.shop_at(site)?.owner else panic("a player opened it")
    _ = commands.run(edit state, keeper, :close(site))
  }

  state
}

test "in cities with ties, a keeper is told of a closed shop just what reopening it brings" {
  set_time_limit(300s)
  var times_age_mattered = 0
  for seed in 0..100 {
    var rng = random.new(seed), state = city_of_rivals(edit rng)
    shop = rng.choice(state.city.closed_shops) else panic("some are closed")
    keeper = shop.owner else panic("the town closes nothing")
    festival = Festival { plot: shop.plot, guests: (shop.plot / 8 + rng.between(1, 7)) % 8 }
    (site, good) = (districts.plot_name(shop.plot), shop.good.name)
    questions = [
      "scout {site} {good}",
      "favors {site} {good}",
      "forecast {site} {districts.letter(festival.guests)} {good}",
    ]
    closed = copy state
    _ = commands.run(edit state, keeper, :reopen(shop.plot))
    customers = takings.describe_customers(trips.of_day(state.city), shop)

    // Nights are slow, so later cities are only played if a new shop would have other customers.
    does_age_matter = not ask(closed, questions[0]).ends_with("Customers: {customers}.")
    if does_age_matter { times_age_mattered += 1 } else if seed >= 12 { continue }

    morning = next_morning(state)
    receipt = morning.dawn?.receipts.first_where(it => it.source == "{good} shop at {site}")
      else panic("it was open at dusk")
    brought = [
      "Today {good} at {site} would take {players.coins_text(receipt.takings.coins)}. "
        + "Customers: {customers}.",
      foretold(morning).join("\n"),
      what_happens(state, keeper, festival),
    ]

    for i, question in questions {
      expect ask(closed, question, keeper)
        == "This is for your closed {good} at {site}, if you reopen it.\n{brought[i]}"
    }
  }

  expect times_age_mattered >= 3
}
