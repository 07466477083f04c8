// These tests break each rule in `State.rules` on purpose, which the game never does.
import ./helpers { bridge }

fn is_allowed(make_edit: fn(edit State)) -> Bool {
  var before = State.new()
  before.players.insert("ann", Player("key"))
  before.city.day = 2

  var after = copy before, tx = saved_state.fake_tx("", Moment.epoch())
  make_edit(edit after)
  saved_state.run_rules(before, after, edit tx)
  tx.broken_rule is none
}

fn move_a_raft(edit state: State) {
  state.city.layout = state.city.layout.shifted(0, -1, 0) else panic("A still touches E")
}

test "a player keeps their name and key" {
  expect is_allowed(state => state.players.put("bo", Player("other")))
  expect not is_allowed(state => state.players.put("ann", Player("other")))
  expect not is_allowed(state => state.players.remove("ann"))
}

test "a bridge has to reach both of its ends" {
  expect is_allowed(state => state.city.bridges.push(bridge("A8", "B1")))
  expect not is_allowed(state => state.city.bridges.push(bridge("A8", "H1")))
}

test "days pass one at a time, and rafts move only between them" {
  expect not is_allowed(state => { state.city.day = each(1, 4) })
  expect not is_allowed(move_a_raft)
  expect is_allowed(state => {
    state.city.day = 3
    move_a_raft(edit state)
  })
}

test "there's room for 100,000 names, and no more" {
  var state = State.new()
  player = Player("key")
  for i in 1..100_000 { state.players.insert(Name("p{i}"), player) }

  state.join("last", "key")
  expect state.join("late", "key") fails :too_many_players
}
