// These tests run the real main on a simulated network, disk and clock.
import tasks
import server/rules
import server/scenarios {
  checkpoint, close, kill, power_loss, send_sigterm, set_disk_fault, start, wait, write_bytes,
}
import ./helpers { listed_coins, nothing_to_reopen }

with scenarios

fn with_server(scenario: fn(), day: Str = "5m") {
  scenarios.run(main, settings: ["--listen", "127.0.0.1:8090", "--day", day], scenario)
}

// Starts the server on the files that an older build left in its data folder.
fn with_saved_city(saved: [(Str, [u8])], scenario: fn()) {
  paths = saved.map(((name, _)) => "data/{name}")
  files = List.filled_by(paths.size, i => (paths[i][..], saved[i].1))
  scenarios.run(main, settings: ["--listen", "127.0.0.1:8090"], files: files, scene: scenario)
}

// Sends a line on the named connection, which stays open, and returns what arrives within a second.
fn send(connection: Str, line: Str) -> Text {
  write_bytes(connection, "{line}\n", 1s).bytes().utf8_lossy().trim_end()
}

fn receive(connection: Str) -> Text { send(connection, "") }

fn connect(connection: Str) {
  expect receive(connection).starts_with("Welcome to the Drifting Districts")
}

fn login_line(reply: Str) -> Text? { reply.cut_text("to come back with: ").1?.cut('\n').0 }

// Joins on a connection that's named after the player, and returns the line that signs them in
// again.
fn join(name: Str) -> Text {
  connect(name)
  reply = send(name, "join {name}")
  expect reply.starts_with("Welcome, {name}.")
  login_line(reply) else panic("{name} has no key")
}

// Signs in on a new connection, and returns the welcome.
fn log_in(connection: Str, login: Str) -> Text {
  connect(connection)
  welcome = send(connection, login)
  expect welcome.starts_with("Welcome back, ")
  welcome
}

// Has a player give commands, or go to sleep. None of the lines may be refused.
fn act(connection: Str, lines: [Str]) {
  for line in lines { expect send(connection, line).starts_with("You ") }
}

// Has the last player who's awake sleep, and returns the dawn.
fn sleep(connection: Str) -> Text {
  seen = send(connection, "sleep") + receive(connection)
  expect seen.starts_with("You turn in.") and seen.contains("Dawn of day ")
  send(connection, "dawn")
}

// Sends lines on their connections at once, in each order that the server could see them.
fn race(orders: [(Str, Str)]) -> List<Text> {
  simulate(only: [], () => tasks.map(orders, ((connection, line)) => send(connection, line)))
}

// Stops the server in the given way, and starts it again. Each of these players then logs in, on a
// connection that's named after them.
fn restart(stop: fn(), logins: [Text] = []) {
  stop()
  start([])
  for login in logins {
    name = login.words().get(1) else panic("a login has a name")
    close(name)
    _ = log_in(name, login)
  }
}

test "a name belongs to whoever joins with it first, even after a power failure" {
  with_server(() => {
    _ = join("ann")
    expect send("ann", "join bo") == "No: you're signed in already."

    restart(power_loss)
    connect("other")
    expect send("other", "JOIN Ann") == "No: that name is taken."
  })
}

test "only a player's own key signs them in, and a wrong one ends the connection" {
  with_server(() => {
    login = join("ann")
    bos_key = join("bo").cut_last(' ').1 else panic("a login ends with its key")
    restart(power_loss)

    for attempt in ["login ann {bos_key}", "login ann 0", "login nobody {bos_key}"] {
      connect(attempt)
      reply = write_bytes(attempt, "{attempt}\n{login}\n", 1s)
      expect reply.bytes() == "No: that name and key don't match.\n\n"
      expect reply.is_closed()
    }

    expect log_in("again", login) == "Welcome back, ann. You have 150 coins."
  })
}

test "a key is 16 random bytes, and a player who's signed in can't become another" {
  with_server(() => {
    logins = [join("ann"), join("bo")]
    keys = logins.map(login => login.cut_last(' ').1 else panic("a login ends with its key"))
    expect keys.all(key => key.size == 32) and keys[0] != keys[1]
    expect send("ann", logins[1]) == "No: you're signed in already."
    expect send("ann", "me").starts_with("ann has")
  })
}

test "when several players ask for one name at once, one gets it" {
  with_server(() => {
    for connection in ["first", "second", "third"] { connect(connection) }
    replies = race([("first", "join ann"), ("second", "join ann"), ("third", "join ann")])
    expect replies.count(reply => reply.starts_with("Welcome, ann.")) == 1
    expect replies.count(reply => reply == "No: that name is taken.") == 2
  })
}

test "one address can't take names without end" {
  with_server(() => {
    for i in 0..60 { _ = join("player{i}") }
    connect("late")
    expect send("late", "join late").starts_with("No: too many players have joined")
  })
}

test "a mistake is explained, but a line that's too long ends the connection" {
  with_server(() => {
    connect("ann")
    expect send("ann", "jion ann") == "No: that isn't a command. Try: help"
    expect send("ann", "join a!") == "No: a name is 1 to 16 letters or digits."

    reply = write_bytes("ann", "{"x".repeat(300)}\njoin ann\n", 1s)
    expect reply.bytes() == "That line is too long.\n\n"
    expect reply.is_closed()
  })
}

test "a line can be 256 bytes, and a connection can be silent for up to an hour" {
  with_server(() => {
    connect("visitor")
    wait(59m)
    expect send("visitor", "walk A1 A2".pad_end(256)) == "1 step: A1 A2"
    wait(61m)
    expect receive("visitor") == "You've been quiet for too long."
  })
}

test "a visitor can look around without joining" {
  with_server(() => {
    connect("visitor")
    expect send("visitor", "map").contains("|A5  A6  A7  A8 |B1  B2  B3 |C1")
    expect send("visitor", "walk a7 B2") == "6 steps: A7 A8 B1 B2"
    expect send("visitor", "walk A7 B9").starts_with("No: a plot is")
  })
}

test "a visitor can't give commands" {
  with_server(() => {
    connect("visitor")
    for line in ["bridge A8 E8", "reopen A7"] {
      expect send("visitor", line) == "No: join or log in first."
    }
  })
}

test "what a player can't pay for isn't built" {
  with_server(() => {
    _ = join("ann")
    act("ann", ["bridge B8 D1", "bridge A8 E8"])
    expect send("ann", "bridge A7 E7") == "No: that costs 50 coins, and you have 40."
    expect send("ann", "unbridge A7 E7") == "No: you have no bridge there."
    expect send("ann", "bridge F3 G1").ends_with("and have 0 left.")
  })
}

test "when two players want one plot at once, one gets it, and only that one pays" {
  with_server(() => {
    for name in ["ann", "bo"] { _ = join(name) }
    replies = race([("ann", "open A1 tea"), ("bo", "open A1 tea")])
    expect replies.sorted() == [
      "No: there's a shop there already.",
      "You opened tea at A1 for 60 coins, and have 90 left.",
    ]

    loser = if replies[0].starts_with("No") { "ann" } else { "bo" }
    expect send(loser, "open A2 tea").ends_with("have 90 left.")
  })
}

test "a player with two connections can't spend the same coins on both at once" {
  with_server(() => {
    login = join("ann")
    act("ann", ["open A1 tea"])
    _ = log_in("second", login)

    replies = race([("ann", "open A2 tea"), ("second", "open A3 tea")])
    expect replies.count(reply => reply == "No: that costs 60 coins, and you have 30.") == 1
    bought = if replies[0].starts_with("No") { "A3" } else { "A2" }
    expect send("ann", "me")
      == "ann has 30 coins, and keeps tea at A1, tea at {bought}.\nRenown this season: 0."
  })
}

// This runs many times, with a crash, a power loss or a bad disk at each step of the command.
test "whatever fails, a shop is opened and paid for or neither, and the reply is true" {
  with_server(() => {
    login = join("ann")
    reply = simulate(() => send("ann", "open A8 silk"))
    restart(power_loss, [login])

    owned = send("ann", "me")
    is_open = owned == "ann has 90 coins, and keeps silk at A8.\nRenown this season: 0."
    expect is_open or owned == "ann has 150 coins, and keeps nothing yet.\nRenown this season: 0."
    if reply.starts_with("You opened") { expect is_open }
    if reply.ends_with("nothing has changed.") { expect not is_open }
  })
}

test "a player isn't told that nothing has changed if it may have been saved" {
  with_server(() => {
    _ = join("ann")
    set_disk_fault(:error)
    expect send("ann", "open A8 silk").starts_with("Trouble: that may or may not have been saved.")
  })
}

// Has Ann join, and stops the server a second later. Returns all that she's told.
fn join_during_shutdown() -> Text {
  tasks.all(
    () => write_bytes("ann", "join ann\n", 60s).bytes().utf8_lossy(),
    () => {
      wait(1s)
      send_sigterm()
    },
  ).0
}

test "a player whose name is saved as the server stops is given its key" {
  with_server(() => {
    connect("ann")
    set_disk_fault(:slow(20s))
    reply = join_during_shutdown()
    set_disk_fault(:ok)
    start([])

    connect("again")
    expect reply.starts_with("Trouble: that may or may not have been saved.")
    expect send("again", "join ann") == "No: that name is taken."
    expect login_line(reply) is some(login) and send("again", login).starts_with("Welcome back")
  })
}

// Restarts the server, and checks what Ann was told when she tried to join. Only a crash can leave
// her with no reply.
fn expect_key_if_name_is_taken(reply: Str) {
  if each(false, true) { power_loss() }
  set_disk_fault(:ok)
  start([])

  connect("again")
  is_taken = send("again", "join ann") == "No: that name is taken."
  if reply.starts_with("Welcome") { expect is_taken }
  if reply.contains("nothing has changed.") { expect not is_taken }
  if is_taken and reply != "" {
    expect login_line(reply) is some(login) and send("again", login).starts_with("Welcome back")
  }
}

test "whatever fails, a player who's answered has their key, or else their name is still free" {
  with_server(() => {
    connect("ann")
    expect_key_if_name_is_taken(simulate(() => send("ann", "join ann")))
  })
}

test "however the disk behaves during a shutdown, a player has their key or their name is free" {
  with_server(() => {
    connect("ann")
    set_disk_fault(each(:ok, :full, :error, :slow(2s), :slow(5s), :slow(20s)))
    reply = join_during_shutdown()
    expect reply != ""
    expect_key_if_name_is_taken(reply)
  })
}

test "a reply doesn't wait for the lines that were sent after its own" {
  with_server(() => {
    connect("ann")
    set_disk_fault(:slow(2s))
    reply = write_bytes("ann", "join ann\nopen A1 tea\nopen A2 tea\n", 3s)
    expect reply.bytes().starts_with("Welcome, ann.")
  })
}

test "a shutdown doesn't wait for an idle player" {
  with_server(() => {
    _ = join("ann")
    since = checkpoint()
    send_sigterm()
    expect since.exit_codes() == [0]
    expect checkpoint().at - since.at < 1000
  })
}

// ## Days and nights

test "night falls on time, and everyone who's connected gets the dawn map once" {
  with_server(() => {
    _ = join("ann")
    act("ann", ["open A8 silk"])
    connect("visitor")
    wait(290s)
    expect receive("ann") == ""

    wait(10s)
    news = receive("ann")
    expect news.starts_with("Dawn of day 2.") and news.count("Dawn") == 1
    expect news.ends_with("Your silk shop at A8 took 60 coins from 22 trips, and paid 10 in rent.")
    expect send("ann", "dawn") == news
    expect receive("visitor").starts_with("Dawn of day 2.")
  })
}

test "a day ends early once everyone sleeps or leaves, and they're all awake for the next" {
  with_server(() => {
    for name in ["ann", "bo", "cy"] { _ = join(name) }
    expect send("ann", "sleep").ends_with("seconds, or when 2 more players sleep.")
    expect send("bo", "sleep").ends_with("seconds, or when 1 more player sleeps.")
    expect receive("ann") == ""

    close("cy")
    expect receive("ann").starts_with("Dawn of day 2.")
    expect receive("bo").starts_with("Dawn of day 2.")
    expect send("bo", "sleep").ends_with("seconds, or when 1 more player sleeps.")
  })
}

test "players who sleep at once end just one day" {
  with_server(() => {
    for name in ["ann", "bo", "cy"] { _ = join(name) }
    replies = race([("ann", "sleep"), ("bo", "sleep"), ("cy", "sleep")])
    expect replies.all(reply => reply.starts_with("You turn in."))
    wait(10s)
    connect("visitor")
    expect send("visitor", "dawn").starts_with("Dawn of day 2.")
  })
}

test "a shop that opens as night falls is paid for the whole of that day, or for none of it" {
  with_server(() => {
    for name in ["ann", "bo"] { _ = join(name) }
    act("ann", ["sleep"])
    wait(2s)
    replies = race([("bo", "sleep"), ("ann", "open A8 silk")])
    expect replies[1].contains("You opened")
    _ = receive("ann")

    news = send("ann", "dawn")
    (coins, renown) = if news.contains("Your silk shop at A8 took 60 coins") {
      (140, 3)
    } else {
      (90, 0)
    }

    expect news.starts_with("Dawn of day 2.")
    expect send("ann", "me")
      == "ann has {coins} coins, and keeps silk at A8.\nRenown this season: {renown}."
  })
}

test "a player with two connections stays in the game until both have closed" {
  with_server(() => {
    login = join("ann")
    _ = join("bo")
    _ = log_in("second", login)
    close("ann")
    expect send("bo", "sleep").ends_with("or when 1 more player sleeps.")
  })
}

test "a day lasts a second, even if everyone sleeps at once" {
  with_server(() => {
    connect("ann")
    expect not write_bytes("ann", "join ann\nsleep\n", 800ms).bytes().contains("Dawn")
    expect receive("ann").starts_with("Dawn of day 2.")
  })
}

test "no days pass while no player is signed in" {
  with_server(() => {
    _ = join("ann")
    expect send("ann", "quit") == "Fair winds."
    connect("visitor")
    wait(20m)
    expect send("visitor", "dawn") == "It's the first day, and no night has passed yet."
  })
}

test "night isn't falling when the only player has come and gone" {
  with_server(() => {
    connect("visitor")
    _ = join("ann")
    expect send("ann", "quit") == "Fair winds."
    expect send("visitor", "today") == "Day 1. The day's clock starts when a player signs in."
  })
}

test "whoever signs in to an empty city gets a whole day, whenever the last player left" {
  with_server(day: "2s", scenario: () => {
    connect("bo")
    _ = join("ann")
    wait(each(0s, 500ms, 1500ms))
    close("ann")
    wait(each(10ms, 300ms, 3s))

    // This returns 100 ms after the reply.
    expect send("bo", "join bo").starts_with("Welcome, bo.")
    expect write_bytes("bo", "", 1850ms).bytes().is_empty()
    expect write_bytes("bo", "", 100ms).bytes().starts_with("Dawn of day 2.")
  })
}

// Shuts the server down, and half a second later sends a line. A visitor who's partway through a
// line keeps the server up for that long.
fn send_during_shutdown(connection: Str, line: Str) -> Text {
  connect("slow typist")
  _ = write_bytes("slow typist", "ma", 100ms)
  tasks.all(
    () => send_sigterm(),
    () => {
      wait(500ms)
      send(connection, line)
    },
  ).1
}

// Asks on a new connection.
fn today() -> Text {
  connect("onlooker")
  reply = send("onlooker", "today")
  close("onlooker")
  reply
}

test "a shutdown doesn't end the day for a player who's still awake" {
  with_server(() => {
    for name in ["ann", "bo"] { _ = join(name) }
    act("ann", ["sleep"])
    expect send_during_shutdown("bo", "open A1 tea").starts_with("You opened")

    start([])
    expect today().starts_with("Day 1.")
  })
}

// What each player is doing decides the order in which a shutdown closes their connections.
test "whatever the players are doing, stopping the server leaves the day as it was" {
  with_server(() => {
    for name in ["sleeper", "awake"] { _ = join(name) }
    act("sleeper", ["sleep"])
    (first, second) = each(("sleeper", "awake"), ("awake", "sleeper"))
    _ = write_bytes(first, each("", "half a li", "bridge A8 E8\n"), 100ms)
    _ = send_during_shutdown(second, each("me", "open A1 tea", "sleep", "quit"))

    start([])
    expect today().starts_with("Day 1.")
  })
}

test "a night that can't be saved isn't announced, and is tried again" {
  with_server(() => {
    _ = join("ann")
    set_disk_fault(:full)
    expect send("ann", "open A8 silk")
      == "Trouble: that couldn't be saved, and nothing has changed."
    expect send("ann", "sleep") == "You turn in. Night is falling."
    wait(5s)
    expect receive("ann") == ""

    set_disk_fault(:ok)
    wait(5s)
    news = receive("ann")
    expect news.starts_with("Dawn of day 2.") and news.count("Dawn") == 1
  })
}

// This runs many times, with a crash, a power loss or a bad disk at each step of the night.
test "whatever fails, a day is paid once or is still going on, and a dawn that was seen is kept" {
  set_time_limit(300s)
  with_server(() => {
    login = join("ann")
    act("ann", ["open A8 silk"])
    wait(2s)
    seen = simulate(() => send("ann", "sleep") + receive("ann"))
    restart(power_loss)

    welcome = log_in("again", login)
    news = send("again", "dawn")
    season = send("again", "season")
    has_ended = news.starts_with("Dawn of day 2.")
      and welcome.ends_with("have 140 coins.")
      and season == "Season 1, day 2 of 10.\nann  3"
    goes_on = news.starts_with("It's the first day")
      and welcome.ends_with("have 90 coins.")
      and season == "Season 1, day 1 of 10.\nNobody has any renown yet."
    expect has_ended or (goes_on and not seen.contains("Dawn"))
  })
}

test "everyone can see the time and today's festivals" {
  with_server(() => {
    connect("visitor")
    expect send("visitor", "today") == "Day 1. The day's clock starts when a player signs in."
    _ = join("ann")
    act("ann", ["open C1 fish", "festival C1 A"])

    [time, festival] = send("visitor", "today").lines() else panic("there should be two lines")
    expect time.starts_with("Day 1. Night falls in 29")
    expect festival == "Today A Amber Quay goes to ann's festival at C1."
  })
}

test "anyone can have a forecast for an empty plot, which builds nothing and costs nothing" {
  with_server(() => {
    connect("visitor")
    stalls = send("visitor", "shops")
    expect send("visitor", "forecast H8 A rope").starts_with("As things stand")
    expect send("visitor", "shops") == stalls and stalls.count("(town)") == 5

    // Ann is left without enough for the shop or for its festival.
    _ = join("ann")
    act("ann", ["open A1 tea", "open A2 tea", "close A2"])
    expect send("ann", "forecast H8 A rope") == send("visitor", "forecast H8 A rope")
    expect send("ann", "me") == "ann has 30 coins, and keeps tea at A1.\nRenown this season: 0."
  })
}

// ## Seasons

test "a season goes to its champion, and the next begins with no renown, even after a kill" {
  set_time_limit(120s)
  with_server(() => {
    connect("visitor")
    expect send("visitor", "season") == "Season 1, day 1 of 10.\nNobody has any renown yet."
    expect send("visitor", "champions") == "No season has ended yet."
    expect send("visitor", "favors").starts_with("A Amber Quay would favor fish at E5, 7.5 steps")

    login = join("ann")
    act("ann", ["open A7 tea", "festival A7 C"])
    for _ in 1..=9 { expect not sleep("ann").contains("Season") }
    expect send("ann", "season") == "Season 1, day 10 of 10.\nann  48"

    result = "Season 1 went to ann, with 54 renown."
    news = sleep("ann")
    won = news.lines()
      .filter(line => line.contains(" favors ann's "))
      .map(line => line.first_bytes(1))
    expect won == ["B", "H"] and news.contains(" steps away: 4 renown.\n{result}\nToday ")

    restart(kill, [login])
    expect send("ann", "champions") == result and send("ann", "dawn") == news
    expect send("ann", "season") == "Season 2, day 1 of 10.\nNobody has any renown yet."
    expect send("ann", "me") == "ann has 674 coins, and keeps tea at A7.\nRenown this season: 0."

    expect not sleep("ann").contains("Season")
    expect send("ann", "me").ends_with("\nRenown this season: 6.")
    expect send("ann", "champions") == result
  })
}

test "a keeper who's away still gains renown" {
  with_server(() => {
    _ = join("ann")
    act("ann", ["open A7 silk"])
    expect send("ann", "quit") == "Fair winds."
    _ = join("bo")
    expect sleep("bo").contains("\nB Bellmoor favors ann's silk at A7")
    expect send("bo", "season") == "Season 1, day 2 of 10.\nann  2"
  })
}

// Moves a new city on to day 10, which is quicker than playing nine nights.
fn skip_to_last_day() {
  with saved_state.Store = database.open_in("data") {
    while database.state().city.day < 10 {
      database.change(rules.no_caller(), (state, _) => { state.city.day += 1 })
    }
  }
}

fn main_on_last_day() -> u8 {
  skip_to_last_day() catch _ { return 1 }
  main()
}

// This runs many times, with a crash, a power loss or a bad disk at each step of the night.
test "whatever fails, a season is settled once or is still going on, and a result that was seen is kept" {
  set_time_limit(300s)
  scenarios.run(main_on_last_day, settings: ["--listen", "127.0.0.1:8090"], () => {
    login = join("ann")
    act("ann", ["open A8 silk"])
    wait(2s)
    seen = simulate(() => send("ann", "sleep") + receive("ann"))
    restart(power_loss, [login])

    if send("ann", "season") == "Season 1, day 10 of 10.\nNobody has any renown yet." {
      expect not seen.contains("Dawn") and send("ann", "champions") == "No season has ended yet."
      _ = sleep("ann")
    }

    expect send("ann", "season") == "Season 2, day 1 of 10.\nNobody has any renown yet."
    expect send("ann", "champions") == "Season 1 went to ann, with 3 renown."
    expect send("ann", "dawn").count("\nSeason 1 went to ann, with 3 renown.\n") == 1
  })
}

// The last build without seasons wrote these. Ann joined, typed `open A7 tea` and `festival A7 C`,
// and slept ten times.
const store_before_seasons = embed "../test/before_seasons/data/"
const dawn_before_seasons: [u8] = embed "../test/before_seasons/dawn.txt"
const login_before_seasons = "login ann 905dcf6700c9359943b7e23b806a05e7"

test "a city that was saved before there were seasons carries on, with no renown and no results" {
  with_saved_city(store_before_seasons, () => {
    expect log_in("ann", login_before_seasons) == "Welcome back, ann. You have 674 coins."
    expect send("ann", "me") == "ann has 674 coins, and keeps tea at A7.\nRenown this season: 0."
    expect send("ann", "dawn") == dawn_before_seasons.utf8_lossy().trim_end()
    expect send("ann", "champions") == "No season has ended yet."
    expect send("ann", "season") == "Season 2, day 1 of 10.\nNobody has any renown yet."

    _ = sleep("ann")
    restart(kill, [login_before_seasons])
    expect send("ann", "me").ends_with("\nRenown this season: 6.")
  })
}

// ## Reopening

test "a shop that's reopened wins its ties again, even after a kill" {
  with_server(() => {
    logins = [join("ann"), join("bo")]
    act("ann", ["open G4 tea"])
    act("bo", ["open G6 tea"])
    expect listed_coins(send("ann", "shops"), "G4") == 98
      and listed_coins(send("ann", "shops"), "G6") == 0
    views = [send("ann", "shops"), send("ann", "favors")]
    act("ann", ["close G4"])
    expect listed_coins(send("ann", "shops"), "G6") == 98

    restart(kill, logins)
    expect send("ann", "reopen G4") == "You reopened tea at G4."
    expect [send("ann", "shops"), send("ann", "favors")] == views

    act("bo", ["sleep"])
    _ = sleep("ann")
    _ = receive("bo")
    expect send("ann", "me") == "ann has 178 coins, and keeps tea at G4.\nRenown this season: 5."
    expect send("bo", "me") == "bo has 80 coins, and keeps tea at G6.\nRenown this season: 0."
  })
}

test "when a shop is reopened from two connections as a rival opens there, just one of them gets it" {
  with_server(() => {
    login = join("ann")
    _ = join("bo")
    _ = log_in("second", login)
    act("ann", ["open A7 tea", "close A7"])

    orders = each(
      [("second", "reopen A7"), ("ann", "reopen A7"), ("bo", "open A7 silk")],
      [("bo", "open A7 silk"), ("ann", "reopen A7"), ("second", "reopen A7")],
    )
    replies = race(orders).sorted()
    if send("ann", "me").starts_with("ann has 90 coins, and keeps tea at A7.") {
      expect replies
        == ["No: there's a shop there already.", nothing_to_reopen, "You reopened tea at A7."]
    } else {
      expect replies == [
        nothing_to_reopen,
        nothing_to_reopen,
        "You opened silk at A7 for 60 coins, and have 90 left.",
      ]
    }

    expect send("ann", "shops").count(" at A7 ") == 1
  })
}

test "a shop that's reopened as night falls is open for that day, or stays closed for good" {
  with_server(() => {
    for name in ["ann", "bo"] { _ = join(name) }
    act("ann", ["open A8 silk", "close A8", "sleep"])
    wait(2s)
    orders = each([("bo", "sleep"), ("ann", "reopen A8")], [("ann", "reopen A8"), ("bo", "sleep")])
    replies = race(orders)
    _ = receive("ann")

    expect send("ann", "dawn").starts_with("Dawn of day 2.")
    expect send("ann", "reopen A8") == nothing_to_reopen
    expect send("ann", "me")
      == if replies.any(reply => reply.contains("You reopened")) {
        "ann has 140 coins, and keeps silk at A8.\nRenown this season: 3."
      } else {
        "ann has 90 coins, and keeps nothing yet.\nRenown this season: 0."
      }
  })
}

// This runs many times, with a crash, a power loss or a bad disk at each step of the command.
test "whatever fails as a shop is closed or reopened, it isn't lost, and the reply is true" {
  is_closing = each(true, false)
  with_server(() => {
    login = join("ann")
    act("ann", ["open A7 tea", "open A1 silk"])
    if not is_closing { act("ann", ["close A7"]) }
    reply = simulate(() => send("ann", if is_closing { "close A7" } else { "reopen A7" }))
    restart(power_loss, [login])

    was_closed = send("ann", "reopen A7") == "You reopened tea at A7."
    expect send("ann", "me").starts_with("ann has 30 coins, and keeps tea at A7, silk at A1.")
    if reply.starts_with("You ") { expect was_closed == is_closing }
    if reply.ends_with("nothing has changed.") { expect was_closed != is_closing }
  })
}

// The last build without `reopen` wrote this. Ann typed `open G4 tea`, Bo typed `open G6 tea`, and
// Ann typed `open A7 tea` and `close A7`.
const store_before_reopening = embed "../test/before_reopening/"
const login_before_reopening = "login ann 76271a971e0b7cedf8b8d3f490952400"

test "a city that was saved before there was reopening carries on, with its shops as old as they were" {
  with_saved_city(store_before_reopening, () => {
    expect log_in("ann", login_before_reopening) == "Welcome back, ann. You have 30 coins."
    expect listed_coins(send("ann", "shops"), "G4") == 98
      and listed_coins(send("ann", "shops"), "G6") == 0

    expect send("ann", "reopen A7") == nothing_to_reopen
    act("ann", ["close G4", "reopen G4"])
    expect listed_coins(send("ann", "shops"), "G4") == 98
      and listed_coins(send("ann", "shops"), "G6") == 0
  })
}

test "a question is answered for whoever is signed in on its connection" {
  with_server(() => {
    for name in ["ann", "bo"] { _ = join(name) }
    act("ann", ["open G4 tea", "close G4"])
    connect("visitor")
    for asker in ["ann", "bo", "visitor"] {
      for line in ["scout G4 tea", "favors G4 tea", "forecast G4 D tea"] {
        expect send(asker, line).starts_with("This is for your closed tea") == (asker == "ann")
      }
    }

    expect listed_coins(send("ann", "shops"), "G4") is none
  })
}

// ## The day of a festival

const anns_festival = "Today A Amber Quay goes to ann's festival at G4."

test "a festival that's sent as night falls is held the next day, and its reply says so" {
  with_server(() => {
    _ = join("ann")
    act("ann", ["open G4 tea"])
    wait(2s)
    is_night_slow = each(true, false)
    if is_night_slow { set_disk_fault(:slow(300ms)) }
    falling = send("ann", "sleep")
    expect falling.starts_with("You turn in. Night is falling.")

    seen = falling + send("ann", "festival G4 A") + receive("ann")
    (before_reply, reply) = seen.cut_text("You invited ")
    expect before_reply.contains("Dawn of day 2.") != is_night_slow
    expect reply is some(text)
      and text.starts_with(
        "Amber Quay to a festival at G4 on day 2 for 50 coins, and have 128 left."
      )
    expect send("ann", "today").ends_with(anns_festival)
  })
}

// This runs many times, in any order, and with a crash, a power loss or a bad disk at each step.
test "whatever fails as a festival races the night, it's held on just the day that its reply names" {
  set_time_limit(300s)
  with_server(() => {
    for name in ["ann", "bo"] { _ = join(name) }
    act("ann", ["open A1 tea", "sleep"])
    wait(2s)
    orders =
      each([("bo", "sleep"), ("ann", "festival A1 C")], [("ann", "festival A1 C"), ("bo", "sleep")])
    seen = simulate(() => tasks.map(orders, ((from, line)) => send(from, line) + receive(from)))
    restart(power_loss)

    connect("visitor")
    (now, news) = (send("visitor", "today"), send("visitor", "dawn"))
    var held_on = List<Int>()
    if news.contains("its 48 trips for the festival at A1") { held_on.push(1) }
    if now.contains("ann's festival") {
      held_on.push(if now.starts_with("Day 1.") { 1 } else { 2 })
    }

    expect held_on.size <= 1
    if seen.join("").cut_text("You invited ").1 is some(reply) {
      expect held_on.any(day => reply.starts_with("Coral Row to a festival at A1 on day {day} for"))
    }
  })
}
