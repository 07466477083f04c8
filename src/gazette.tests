import ./day
import ./helpers { bridge, plot }

fn second_day() -> State {
  var state = State.new()
  state.join("ann", "key")
  _ = state.city.add_shop("ann", plot("A8"), :silk)
  _ = state.city.add_bridge(bridge("A8", "E8"))
  _ = state.city.add_bridge(bridge("D7", "H3"))
  day.end(edit state, 1)
  state
}

test "the dawn map shows where a raft was, and which way it went" {
  lines = report(second_day(), none).lines()
  expect lines[0] == "Dawn of day 2. Yesterday residents made 214 trips."
  expect lines[10] == " ~e~ ~e~|E5f E6> E7> E8>| . |D3< D4r|~d~ ~d~  ."
}

test "a move's reasons add up to what it saved" {
  expected = """
    E Eel Corner slid 2 east, which cuts the day's trips from 2303 steps to 2077.
        its 16 trips for bread at B5: 84 steps shorter
        its 8 trips for tea at G8: 40 steps shorter
        all other trips: 102 steps shorter
        It broke ann's bridge A8-E8.
    D Dredgers slid 2 west, which cuts the day's trips from 2077 steps to 1981.
    """
  expect report(second_day(), none).contains(expected)
}

test "every raft is explained, and readers get only their own takings" {
  text = report(second_day(), "ann")
  for district in 0..8 { expect text.count("\n{districts.title(district)} s") == 1 }

  expect text.ends_with("Your silk shop at A8 took 80 coins from 32 trips, and paid 10 in rent.\n")
  expect not report(second_day(), each(none, some("bo"))).contains("Your")
}
