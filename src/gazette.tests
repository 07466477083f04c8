import ./dawn { Pull }
import ./helpers { new_game, next_morning, plot }
import ./takings { Takings }

// A morning on which rafts have moved, and one has broken a bridge of Ann's.
fn after_a_break() -> State {
  next_morning(new_game(["open A8 silk", "bridge A8 E8", "bridge D7 H3"]))
}

test "the dawn map shows where a raft was, and which way it went" {
  lines = report(after_a_break(), none).lines()
  expect lines[0] == "Dawn of day 2. Yesterday residents made 214 trips."
  expect lines[10] == " ~e~ ~e~|E5f E6> E7> E8>| . |D3< D4r|~d~ ~d~  ."
}

test "a move's reasons add up to what it saved" {
  expected = """
    E Eel Corner slid 2 east, which cuts the day's trips from 2303 steps to 2077.
        its 16 trips for bread at B5: 84 steps shorter
        its 8 trips for tea at G8: 40 steps shorter
        all other trips: 102 steps shorter
        It broke ann's bridge A8-E8.
    D Dredgers slid 2 west, which cuts the day's trips from 2077 steps to 1981.
    """
  expect report(after_a_break(), none).contains(expected)
}

test "every raft is explained, and readers get only their own takings" {
  text = report(after_a_break(), "ann")
  for district in 0..8 { expect text.count("\n{districts.title(district)} s") == 1 }

  expect text.ends_with("Your silk shop at A8 took 80 coins from 32 trips, and paid 10 in rent.\n")
  expect not report(after_a_break(), each(none, some("bo"))).contains("Your")
}

fn describe_slide(east: Int, south: Int, pulls: [Pull] = []) -> Text {
  move = Move { east, south, steps_before: 100, steps_after: 90, pulls, broken: [] }
  describe(Raft { district: 0, outcome: :moved(move) })
}

fn course_text(east: Int, south: Int) -> Text { describe_slide(east, south).cut(',').0 }

test course_text {
  0, -1  => "A Amber Quay slid 1 north"
  0, 1   => "A Amber Quay slid 1 south"
  1, 0   => "A Amber Quay slid 1 east"
  -1, 0  => "A Amber Quay slid 1 west"
  2, -3  => "A Amber Quay slid 2 east and 3 north"
  -11, 2 => "A Amber Quay slid 11 west and 2 south"
}

test "trips that got longer are called longer, and those that didn't change aren't listed" {
  pulls = [
    Pull { place: plot("C1"), purpose: :festival, trips: 48, saving: 30 },
    Pull { place: plot("G8"), purpose: :errand(:tea), trips: 8, saving: 0 },
    Pull { place: plot("B5"), purpose: :errand(:bread), trips: 1, saving: -1 },
  ]
  expected = """
    A Amber Quay slid 1 east, which cuts the day's trips from 100 steps to 90.
        its 48 trips for the festival at C1: 30 steps shorter
        its 1 trip for bread at B5: 1 step longer
        all other trips: 19 steps longer
    """
  expect describe_slide(1, 0, pulls) == "{expected}\n"
}

test "other trips aren't mentioned if the raft's own account for the whole saving" {
  pull = Pull { place: plot("C1"), purpose: :festival, trips: 48, saving: 10 }
  expect describe_slide(1, 0, [pull]).ends_with("at C1: 10 steps shorter\n")
}

fn describe_stay(hindrance: Hindrance) -> Text {
  describe(Raft { district: 1, outcome: :stayed(hindrance) })
}

test "a raft that stayed is given its own reason" {
  expect describe_stay(:no_pull) == "B Bellmoor stayed: its residents didn't leave it.\n"
  expect describe_stay(:wedged)
    == "B Bellmoor stayed: at its turn it's wedged in, or is holding the city together.\n"
  expect describe_stay(:near_enough)
    == "B Bellmoor stayed: nowhere that it can reach is better for its residents.\n"
  expect describe_stay(:outweighed(saving: 7, cost: 39))
    == "B Bellmoor stayed: moving would save its residents 7 steps, but cost others 39.\n"
}

test "a receipt says whether rent was due, and whether it was paid" {
  receipt = Receipt {
    owner: "ann",
    source: "shop",
    takings: Takings { trips: 1, coins: 4 },
    rent: :paid,
  }

  expect describe_receipt(receipt) == "Your shop took 4 coins from 1 trip, and paid 10 in rent.\n"
  expect describe_receipt(Receipt { ..receipt, rent: :unpaid })
    == "Your shop took 4 coins from 1 trip, and has closed, since you couldn't pay the rent.\n"
  expect describe_receipt(Receipt { ..receipt, source: "bridge", rent: :not_due })
    == "Your bridge took 4 coins from 1 trip.\n"
}

test "the dawn lists the moves in order, the rafts that stayed, the favors and the festivals" {
  state = after_a_break()
  rafts = state.dawn?.rafts else panic("no dawn")
  moved = rafts.filter(raft => raft.outcome is :moved(_))
  stayed = rafts.filter(raft => raft.outcome is :stayed(_))
  expect moved + stayed != rafts

  accounts = (moved + stayed).map(raft => describe(raft)).join("")
  favored = state.dawn?.favors.map(favor => describe_favor(favor)).join("") else panic("no dawn")
  expect favored.lines().size == 8
  expect report(state, none).ends_with("was.\n{accounts}{favored}{list_festivals(state.city)}")
}

test "festivals are listed with their hosts" {
  festivals = [
    city.Festival { plot: plot("C1"), guests: 0 },
    city.Festival { plot: plot("A8"), guests: 7, host: "ann" },
  ]
  expect list_festivals(City { festivals }).lines() == [
    "Today A Amber Quay goes to the town's festival at C1.",
    "Today H High Tide goes to ann's festival at A8.",
  ]
}

test "arrows and wakes are shown and explained only if a raft moved" {
  var state = after_a_break()
  expect report(state, none).contains("Arrows mark")

  edit news = state.dawn else panic("no dawn")
  news.dusk_layout = state.city.position.layout
  expect not report(state, none).contains("~")
}

// ## Favors

// The first dawn, in a new city where Ann has typed these lines.
fn first_dawn(lines: [Str], reader: Name? = none) -> Text {
  report(next_morning(new_game(lines)), reader)
}

test "every reader sees each district's favor" {
  expected = """
    A Amber Quay favors the town's bread at B5, 7.0 steps away.
    B Bellmoor favors ann's tea at A7, 6.5 steps away: 2 renown.
    C Coral Row favors ann's tea at A7, 6.6 steps away: 3 renown.
    D Dredgers favors the town's bread at B5, 7.0 steps away.
    E Eel Corner favors ann's tea at A7, 6.3 steps away: 1 renown.
    F Fogbank favors the town's fish at E5, 7.0 steps away.
    G Gull Court favors the town's rope at D4, 8.5 steps away.
    H High Tide favors the town's tea at G8, 8.5 steps away.
    """
  reader = each(none, some(Name("ann")), some(Name("bo")))
  expect first_dawn(["open A7 tea", "festival A7 C"], reader).contains("\n{expected}\nToday ")
}

test "a stall wins a tie with a player's shop" {
  expect first_dawn(["open A7 silk"])
    .contains("\nE Eel Corner favors the town's bread at B5, 6.3 steps away.\n")
}

test "the walk to a favorite goes over the bridges that still stand" {
  expect first_dawn(["open A7 tea", "bridge A8 B1"])
    .contains("\nB Bellmoor favors ann's tea at A7, 3.8 steps away: 2 renown.\n")
}

test "a shop that closes for rent can still be favored that night" {
  text = first_dawn(["open A1 tea", "open A2 silk", "close A1", "close A2", "open G1 tea"], "ann")
  expect text.contains("\nD Dredgers favors ann's tea at G1, 8.0 steps away: 1 renown.\n")
  expect text.contains("Your tea shop at G1 took 8 coins") and text.contains("and has closed")
}
