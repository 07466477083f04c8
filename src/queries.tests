import ./day
import ./favors { Favor }
import ./helpers { ask, new_game, next_morning, play, plot }
import ./shops { Shop }

// A morning on which Ann has receipts for a shop and a bridge, and Bo has one for a shop.
fn with_receipts(anns_key: Str) -> State {
  var state = new_game(["open A8 silk", "bridge G1 B8"], anns_key)
  play(edit state, "bo", ["open C1 fish"])
  next_morning(state)
}

// Returns all that someone is told if they try every kind of request, including the refusals.
fn replies(state: State, reader: Name?) -> List<Text> {
  lines = [
    "help", "rules", "me", "top", "today", "map", "dawn", "districts", "shops", "bridges",
    "scout A8 tea", "scout A7 silk", "forecast A8 C", "walk A8 C1", "open A8 tea", "open A7 tea",
    "close A8", "close C1", "bridge G1 B8", "bridge A1 H8", "unbridge G1 B8", "festival A8 C",
    "festival C1 A", "forecast A7 C", "forecast A7 C tea", "favors", "favors A7 tea", "season",
    "champions", "reopen A8", "reopen C1",
  ]
  lines.map(line => ask(state, line, reader))
}

test "nothing that others are told depends on a player's key, or on the receipts in their dawn" {
  set_time_limit(120s)
  state = with_receipts("one key")
  var other = with_receipts("another")
  edit news = other.dawn else panic("no dawn")
  news.receipts.retain(receipt => receipt.owner != "ann")

  expect replies(state, "ann") != replies(other, "ann")
  for reader in [none, some(Name("bo"))] { expect replies(state, reader) == replies(other, reader) }
}

test "the list of bridges has the tolls that they go on to take" {
  var state = with_receipts("key")
  listed = ask(state, "bridges").lines()[1].words().list().map(word => "{word}")
  day.end(edit state, 2)
  receipt = state.dawn?.receipts.first() else panic("Ann's bridge has a receipt")
  expect receipt.takings.coins > 0
  expect listed == ["G1-B8", "ann", "{receipt.takings.coins}"]
}

test "players can see what they own, and who's richest" {
  expect ask(new_game(), "top", "cy") == "Nobody keeps a shop or a bridge yet."
  var state = new_game(["open C1 fish", "bridge B8 G1"])
  play(edit state, "bo", ["bridge A8 B1"])

  expect ask(state, "me", "ann")
    == "ann has 50 coins, and keeps fish at C1, bridge B8-G1.\nRenown this season: 0."
  expect ask(state, "me", "cy")
    == "cy has 150 coins, and keeps nothing yet.\nRenown this season: 0."
  expect ask(state, "top", "cy") == "bo   120\nann   50"
}

test "the ten richest keepers are ranked, and in a tie by their names" {
  var state = State.new()
  for i, name in "kjihgfedcba".char_list().map(letter => Name("{letter}")) {
    state.join(name, "key")
    _ = state.city.add_shop(name, 40 + i, :tea)
  }

  state.earn("k", 1)
  expect ask(state, "top").lines().map(line => line.first_bytes(1)).join("") == "kabcdefghi"
}

test "each district is listed with what it pays, allows and wants" {
  expect ask(State.new(), "districts").lines()[1].words().list().join(" ")
    == "A Amber Quay 4 tea, silk bread, fish, fish, silk"
}

test "the rules say who has a cheap shop" {
  expect ask(State.new(), "rules")
    .replace("\n", " ")
    .words()
    .list()
    .join(" ")
    .contains(
      "A shop costs 60 coins. If you keep no shop and run no bridge, it costs what you can pay, up to 60."
    )
}

// ## Seasons

fn season_lines(state: State) -> List<Text> { ask(state, "season").lines().map(it => "{it}") }

test "a season is ten days" {
  (today, heading) = each(
    (1, "Season 1, day 1 of 10."),
    (10, "Season 1, day 10 of 10."),
    (11, "Season 2, day 1 of 10."),
    (1234, "Season 124, day 4 of 10."),
  )
  var state = State.new()
  state.city.day = today
  expect season_lines(state) == [heading, "Nobody has any renown yet."]
}

test "a keeper gains what each district that favors their shop pays, and the town gains nothing" {
  state = next_morning(new_game(["open A7 tea", "festival A7 C"]))
  expect ask(state, "me", "ann") == "ann has 94 coins, and keeps tea at A7.\nRenown this season: 6."
  expect season_lines(state) == ["Season 1, day 2 of 10.", "ann  6"]
}

test "a favor that's lost in a tie brings no renown" {
  state = next_morning(new_game(["open A7 silk"]))
  expect season_lines(state) == ["Season 1, day 2 of 10.", "ann  2"]
}

test "renown outlasts the shop that won it" {
  var state = new_game(["open A1 tea", "open A2 silk", "close A1", "close A2", "open G1 tea"])
  for today in 1..=2 {
    day.end(edit state, today)
    expect season_lines(state) == ["Season 1, day {today + 1} of 10.", "ann  1"]
    expect ask(state, "top") == "Nobody keeps a shop or a bridge yet."
  }
}

// Amber Quay's favor is worth 4.
fn amber_favor(keeper: Name) -> Favor {
  Favor { district: 0, shop: Shop { plot: plot("B1"), good: :bread, owner: keeper }, steps: 48 }
}

test "the ten with the most renown are ranked, and in a tie by their names" {
  var state = State.new()
  state.standings.add("kkkjihgfedcba".char_list().map(letter => amber_favor(Name("{letter}"))))
  expect season_lines(state)[1..]
    == ["k  12", "a   4", "b   4", "c   4", "d   4", "e   4", "f   4", "g   4", "h   4", "i   4"]
}

test "those who tie share a season, and nobody wins one without renown" {
  set_time_limit(120s)
  var state = new_game()
  expect ask(state, "champions") == "No season has ended yet."
  for today in 1..=19 { day.end(edit state, today) }
  play(edit state, "bo", ["open B2 bread"])
  play(edit state, "ann", ["open C3 fish"])
  day.end(edit state, 20)

  keepers = state.dawn?.favors.map(favor => favor.shop.owner else "(town)") else panic("no dawn")
  expect keepers == ["bo", "ann", "(town)", "(town)", "(town)", "bo", "(town)", "ann"]
  expect ask(state, "champions")
    == "Season 2 went to ann and bo, with 6 renown.\nSeason 1 went to nobody."
}

test "everyone with the most renown is champion, however many they are, and nobody else is" {
  var state = State.new()
  state.standings.add("lkjihgfedcbazlkjihgfedcba".char_list().map(it => amber_favor(Name("{it}"))))
  state.end_season(1)
  expect ask(state, "champions")
    == "Season 1 went to {"abcdefghijkl".char_list().map(it => "{it}").join(" and ")}, with 8 renown."
}

test "the latest ten results are listed, newest first" {
  var state = State.new()
  for season in 1..=12 {
    state.standings.add([amber_favor(Name("p{season}"))])
    state.end_season(season)
  }

  expect ask(state, "champions")
    == List.filled_by(10, i => "Season {12 - i} went to p{12 - i}, with 4 renown.").join("\n")
}

test "the help and the rules say how to win" {
  forms = ask(State.new(), "help").lines().map(line => "{line.cut_text("  ").0}")
  expect forms.has(each("season", "champions", "favors", "favors PLOT GOOD"))

  rules = ask(State.new(), "rules").replace("\n", " ").words().list().join(" ")
  expect rules.contains("each district favors one shop on another raft")
  expect rules.contains("gains renown equal to what the district pays")
  expect rules.contains("A season is 10 days.") and rules.contains("most renown is champion")
}

test "the help and the rules say how to reopen a shop" {
  expect ask(State.new(), "help").contains("\nreopen PLOT ")

  rules = ask(State.new(), "rules").replace("\n", " ").words().list().join(" ")
  expect rules.contains(
    "A shop that you closed today can be reopened for nothing, as old as it was, until dusk or until anyone opens another on its plot."
  )
  expect rules.contains("one that cost less than 60 can't be kept together with an older one")
  expect rules.contains("scout, favors and forecast answer for that shop")
}
