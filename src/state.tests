// These tests break each rule in `State.rules` on purpose, which the game never does.
import ./favors { Favor }
import ./helpers { bridge }
import ./shops { Shop }

const nobody = Result { champions: [], renown: 0 }

fn is_allowed(make_edit: fn(edit State), today: city.Day = 2) -> Bool {
  var before = State.new()
  before.players.insert("ann", Player("key"))
  before.city.day = today
  for season in 1..seasons.season_of(today) { before.results.insert(season, nobody) }

  var after = copy before, tx = saved_state.fake_tx("", Moment.epoch())
  make_edit(edit after)
  saved_state.run_rules(before, after, edit tx)
  tx.broken_rule is none
}

fn move_a_raft(edit state: State) {
  state.city.position.layout =
    state.city.position.layout.shifted(0, -1, 0) else panic("A still touches E")
}

test "a player keeps their name and key" {
  expect is_allowed(state => state.players.put("bo", Player("other")))
  expect not is_allowed(state => state.players.put("ann", Player("other")))
  expect not is_allowed(state => state.players.remove("ann"))
}

test "a bridge has to reach both of its ends" {
  expect is_allowed(state => state.city.position.bridges.push(bridge("A8", "B1")))
  expect not is_allowed(state => state.city.position.bridges.push(bridge("A8", "H1")))
}

test "days pass one at a time, and rafts move only between them" {
  expect not is_allowed(state => { state.city.day = each(1, 4) })
  expect not is_allowed(move_a_raft)
  expect is_allowed(state => {
    state.city.day = 3
    move_a_raft(edit state)
  })
}

fn win_a_favor(edit state: State) {
  shop = Shop { plot: 8, good: :bread, owner: "ann" }
  state.standings.add([Favor { district: 0, shop, steps: 48 }])
}

test "renown changes only between days" {
  expect not is_allowed(win_a_favor)
  expect is_allowed(state => {
    state.city.day = 3
    win_a_favor(edit state)
  })
}

fn may_settle(today: city.Day, tomorrow: city.Day, settled: [Season]) -> Bool {
  is_allowed(today: today, make_edit: state => {
    state.city.day = tomorrow
    for season in settled { state.end_season(season) }
  })
}

test "a season is settled on its last night, and on no other" {
  expect may_settle(20, 21, [2]) and may_settle(19, 20, [])
  expect not may_settle(20, 21, []) and not may_settle(20, 21, [2, 3])
  expect not may_settle(19, 20, [2]) and not may_settle(20, 20, [2])
}

test "a result is never changed or removed, even as another season ends" {
  is_removed = each(false, true)
  expect not is_allowed(today: 20, make_edit: state => {
    if each(false, true) {
      state.city.day = 21
      state.end_season(2)
    }

    state.results.remove(1)
    if not is_removed {
      state.results.put(1, Result { champions: ["ann"], renown: 4 })
    }
  })
}

test "there's room for 100,000 names, and no more" {
  var state = State.new()
  player = Player("key")
  for i in 1..100_000 { state.players.insert(Name("p{i}"), player) }

  state.join("last", "key")
  expect state.join("late", "key") fails :too_many_players
}
