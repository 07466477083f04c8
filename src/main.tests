// What outlasts a shutdown, a crash, a bad disk or a new version.
import tasks
import server/rules
import server/scenarios {
  checkpoint, close, kill, power_loss, send_sigterm, set_disk_fault, start, wait, write_bytes,
}
import ./helpers { cheap_refusal, listed_coins, nothing_to_reopen }
import ./scenes {
  act, connect, join, log_in, login_line, receive, restart, send, sleep, with_server,
}

with scenarios

// ## Shutdowns

test "a shutdown doesn't wait for an idle player" {
  with_server(() => {
    _ = join("ann")
    since = checkpoint()
    send_sigterm()
    expect since.exit_codes() == [0]
    expect checkpoint().at - since.at < 1000
  })
}

// Shuts the server down, and half a second later sends a line. A visitor who's partway through a
// line keeps the server up for that long.
fn send_during_shutdown(connection: Str, line: Str) -> Text {
  connect("slow typist")
  _ = write_bytes("slow typist", "ma", 100ms)
  tasks.all(
    () => send_sigterm(),
    () => {
      wait(500ms)
      send(connection, line)
    },
  ).1
}

// Asks on a new connection.
fn today() -> Text {
  connect("onlooker")
  reply = send("onlooker", "today")
  close("onlooker")
  reply
}

test "a shutdown doesn't end the day for a player who's still awake" {
  with_server(() => {
    for name in ["ann", "bo"] { _ = join(name) }
    act("ann", ["sleep"])
    expect send_during_shutdown("bo", "open A1 tea").starts_with("You opened")

    start([])
    expect today().starts_with("Day 1.")
  })
}

// What each player is doing decides the order in which a shutdown closes their connections.
test "whatever the players are doing, stopping the server leaves the day as it was" {
  with_server(() => {
    for name in ["sleeper", "awake"] { _ = join(name) }
    act("sleeper", ["sleep"])
    (first, second) = each(("sleeper", "awake"), ("awake", "sleeper"))
    _ = write_bytes(first, each("", "half a li", "bridge A8 E8\n"), 100ms)
    _ = send_during_shutdown(second, each("me", "open A1 tea", "sleep", "quit"))

    start([])
    expect today().starts_with("Day 1.")
  })
}

// ## A join that may not have been saved

// Has Ann join, and stops the server a second later. Returns all that she's told.
fn join_during_shutdown() -> Text {
  tasks.all(
    () => write_bytes("ann", "join ann\n", 60s).bytes().utf8_lossy(),
    () => {
      wait(1s)
      send_sigterm()
    },
  ).0
}

test "a player whose name is saved as the server stops is given its key" {
  with_server(() => {
    connect("ann")
    set_disk_fault(:slow(20s))
    reply = join_during_shutdown()
    set_disk_fault(:ok)
    start([])

    connect("again")
    expect reply.starts_with("Trouble: that may or may not have been saved.")
    expect send("again", "join ann") == "No: that name is taken."
    expect login_line(reply) is some(login) and send("again", login).starts_with("Welcome back")
  })
}

// Restarts the server, and checks what Ann was told when she tried to join. Only a crash can leave
// her with no reply.
fn expect_key_if_name_is_taken(reply: Str) {
  if each(false, true) { power_loss() }
  set_disk_fault(:ok)
  start([])

  connect("again")
  is_taken = send("again", "join ann") == "No: that name is taken."
  if reply.starts_with("Welcome") { expect is_taken }
  if reply.contains("nothing has changed.") { expect not is_taken }
  if is_taken and reply != "" {
    expect login_line(reply) is some(login) and send("again", login).starts_with("Welcome back")
  }
}

test "whatever fails, a player who's answered has their key, or else their name is still free" {
  with_server(() => {
    connect("ann")
    expect_key_if_name_is_taken(simulate(() => send("ann", "join ann")))
  })
}

test "however the disk behaves during a shutdown, a player has their key or their name is free" {
  with_server(() => {
    connect("ann")
    set_disk_fault(each(:ok, :full, :error, :slow(2s), :slow(5s), :slow(20s)))
    reply = join_during_shutdown()
    expect reply != ""
    expect_key_if_name_is_taken(reply)
  })
}

// ## Failures during a command

test "a player isn't told that nothing has changed if it may have been saved" {
  with_server(() => {
    _ = join("ann")
    set_disk_fault(:error)
    expect send("ann", "open A8 silk").starts_with("Trouble: that may or may not have been saved.")
  })
}

// This runs many times, with a crash, a power loss or a bad disk at each step of the command.
test "whatever fails, a shop is opened and paid for or neither, and the reply is true" {
  with_server(() => {
    login = join("ann")
    reply = simulate(() => send("ann", "open A8 silk"))
    restart(power_loss, [login])

    owned = send("ann", "me")
    is_open = owned == "ann has 90 coins, and keeps silk at A8.\nRenown this season: 0."
    expect is_open or owned == "ann has 150 coins, and keeps nothing yet.\nRenown this season: 0."
    if reply.starts_with("You opened") { expect is_open }
    if reply.ends_with("nothing has changed.") { expect not is_open }
  })
}

// This runs many times, with a crash, a power loss or a bad disk at each step of the command.
test "whatever fails as a shop is closed or reopened, it isn't lost, and the reply is true" {
  is_closing = each(true, false)
  with_server(() => {
    login = join("ann")
    act("ann", ["open A7 tea", "open A1 silk"])
    if not is_closing { act("ann", ["close A7"]) }
    reply = simulate(() => send("ann", if is_closing { "close A7" } else { "reopen A7" }))
    restart(power_loss, [login])

    was_closed = send("ann", "reopen A7") == "You reopened tea at A7."
    expect send("ann", "me").starts_with("ann has 30 coins, and keeps tea at A7, silk at A1.")
    if reply.starts_with("You ") { expect was_closed == is_closing }
    if reply.ends_with("nothing has changed.") { expect was_closed != is_closing }
  })
}

test "a shop that's reopened wins its ties again, even after a kill" {
  with_server(() => {
    logins = [join("ann"), join("bo")]
    act("ann", ["open G4 tea"])
    act("bo", ["open G6 tea"])
    expect listed_coins(send("ann", "shops"), "G4") == 98
      and listed_coins(send("ann", "shops"), "G6") == 0
    views = [send("ann", "shops"), send("ann", "favors")]
    act("ann", ["close G4"])
    expect listed_coins(send("ann", "shops"), "G6") == 98

    restart(kill, logins)
    expect send("ann", "reopen G4") == "You reopened tea at G4."
    expect [send("ann", "shops"), send("ann", "favors")] == views

    act("bo", ["sleep"])
    _ = sleep("ann")
    _ = receive("bo")
    expect send("ann", "me") == "ann has 178 coins, and keeps tea at G4.\nRenown this season: 5."
    expect send("bo", "me") == "bo has 80 coins, and keeps tea at G6.\nRenown this season: 0."
  })
}

// ## Failures during a night

test "a night that can't be saved isn't announced, and is tried again" {
  with_server(() => {
    _ = join("ann")
    set_disk_fault(:full)
    expect send("ann", "open A8 silk")
      == "Trouble: that couldn't be saved, and nothing has changed."
    expect send("ann", "sleep") == "You turn in. Night is falling."
    wait(5s)
    expect receive("ann") == ""

    set_disk_fault(:ok)
    wait(5s)
    news = receive("ann")
    expect news.starts_with("Dawn of day 2.") and news.count("Dawn") == 1
  })
}

// This runs many times, with a crash, a power loss or a bad disk at each step of the night.
test "whatever fails, a day is paid once or is still going on, and a dawn that was seen is kept" {
  set_time_limit(300s)
  with_server(() => {
    login = join("ann")
    act("ann", ["open A8 silk"])
    wait(2s)
    seen = simulate(() => send("ann", "sleep") + receive("ann"))
    restart(power_loss)

    welcome = log_in("again", login)
    news = send("again", "dawn")
    season = send("again", "season")
    has_ended = news.starts_with("Dawn of day 2.")
      and welcome.ends_with("have 140 coins.")
      and season == "Season 1, day 2 of 10.\nann  3"
    goes_on = news.starts_with("It's the first day")
      and welcome.ends_with("have 90 coins.")
      and season == "Season 1, day 1 of 10.\nNobody has any renown yet."
    expect has_ended or (goes_on and not seen.contains("Dawn"))
  })
}

// This runs many times, in any order, and with a crash, a power loss or a bad disk at each step.
test "whatever fails as a festival races the night, it's held on just the day that its reply names" {
  set_time_limit(300s)
  with_server(() => {
    for name in ["ann", "bo"] { _ = join(name) }
    act("ann", ["open A1 tea", "sleep"])
    wait(2s)
    orders =
      each([("bo", "sleep"), ("ann", "festival A1 C")], [("ann", "festival A1 C"), ("bo", "sleep")])
    seen = simulate(() => tasks.map(orders, ((from, line)) => send(from, line) + receive(from)))
    restart(power_loss)

    connect("visitor")
    (now, news) = (send("visitor", "today"), send("visitor", "dawn"))
    var held_on = List<Int>()
    if news.contains("its 48 trips for the festival at A1") { held_on.push(1) }
    if now.contains("ann's festival") {
      held_on.push(if now.starts_with("Day 1.") { 1 } else { 2 })
    }

    expect held_on.size <= 1
    if seen.join("").cut_text("You invited ").1 is some(reply) {
      expect held_on.any(day => reply.starts_with("Coral Row to a festival at A1 on day {day} for"))
    }
  })
}

test "a season goes to its champion, and the next begins with no renown, even after a kill" {
  set_time_limit(120s)
  with_server(() => {
    connect("visitor")
    expect send("visitor", "season") == "Season 1, day 1 of 10.\nNobody has any renown yet."
    expect send("visitor", "champions") == "No season has ended yet."
    expect send("visitor", "favors").starts_with("A Amber Quay would favor fish at E5, 7.5 steps")

    login = join("ann")
    act("ann", ["open A7 tea", "festival A7 C"])
    for _ in 1..=9 { expect not sleep("ann").contains("Season") }
    expect send("ann", "season") == "Season 1, day 10 of 10.\nann  48"

    result = "Season 1 went to ann, with 54 renown."
    news = sleep("ann")
    won = news.lines()
      .filter(line => line.contains(" favors ann's "))
      .map(line => line.first_bytes(1))
    expect won == ["B", "H"] and news.contains(" steps away: 4 renown.\n{result}\nToday ")

    restart(kill, [login])
    expect send("ann", "champions") == result and send("ann", "dawn") == news
    expect send("ann", "season") == "Season 2, day 1 of 10.\nNobody has any renown yet."
    expect send("ann", "me") == "ann has 674 coins, and keeps tea at A7.\nRenown this season: 0."

    expect not sleep("ann").contains("Season")
    expect send("ann", "me").ends_with("\nRenown this season: 6.")
    expect send("ann", "champions") == result
  })
}

// Moves a new city on to day 10, which is quicker than playing nine nights.
fn skip_to_last_day() {
  with saved_state.Store = database.open_in("data") {
    while database.state().city.day < 10 {
      database.change(rules.no_caller(), (state, _) => { state.city.day += 1 })
    }
  }
}

fn main_on_last_day() -> u8 {
  skip_to_last_day() catch _ { return 1 }
  main()
}

// This runs many times, with a crash, a power loss or a bad disk at each step of the night.
test "whatever fails, a season is settled once or is still going on, and a result that was seen is kept" {
  set_time_limit(300s)
  scenarios.run(main_on_last_day, settings: ["--listen", "127.0.0.1:8090"], () => {
    login = join("ann")
    act("ann", ["open A8 silk"])
    wait(2s)
    seen = simulate(() => send("ann", "sleep") + receive("ann"))
    restart(power_loss, [login])

    if send("ann", "season") == "Season 1, day 10 of 10.\nNobody has any renown yet." {
      expect not seen.contains("Dawn") and send("ann", "champions") == "No season has ended yet."
      _ = sleep("ann")
    }

    expect send("ann", "season") == "Season 2, day 1 of 10.\nNobody has any renown yet."
    expect send("ann", "champions") == "Season 1 went to ann, with 3 renown."
    expect send("ann", "dawn").count("\nSeason 1 went to ann, with 3 renown.\n") == 1
  })
}

// ## Cities that older builds saved

// Starts the server on the files that an older build left in its data folder.
fn with_saved_city(saved: [(Str, [u8])], scenario: fn()) {
  paths = saved.map(((name, _)) => "data/{name}")
  files = List.filled_by(paths.size, i => (paths[i][..], saved[i].1))
  scenarios.run(main, settings: ["--listen", "127.0.0.1:8090"], files: files, scene: scenario)
}

// The last build without seasons wrote these. Ann joined, typed `open A7 tea` and `festival A7 C`,
// and slept ten times.
const store_before_seasons = embed "../test/before_seasons/data/"
const dawn_before_seasons: [u8] = embed "../test/before_seasons/dawn.txt"
const login_before_seasons = "login ann 905dcf6700c9359943b7e23b806a05e7"

test "a city that was saved before there were seasons carries on, with no renown and no results" {
  with_saved_city(store_before_seasons, () => {
    expect log_in("ann", login_before_seasons) == "Welcome back, ann. You have 674 coins."
    expect send("ann", "me") == "ann has 674 coins, and keeps tea at A7.\nRenown this season: 0."
    expect send("ann", "dawn") == dawn_before_seasons.utf8_lossy().trim_end()
    expect send("ann", "champions") == "No season has ended yet."
    expect send("ann", "season") == "Season 2, day 1 of 10.\nNobody has any renown yet."

    _ = sleep("ann")
    restart(kill, [login_before_seasons])
    expect send("ann", "me").ends_with("\nRenown this season: 6.")
  })
}

// The last build without `reopen` wrote this. Ann typed `open G4 tea`, Bo typed `open G6 tea`, and
// Ann typed `open A7 tea` and `close A7`.
const store_before_reopening = embed "../test/before_reopening/"
const login_before_reopening = "login ann 76271a971e0b7cedf8b8d3f490952400"

test "a city that was saved before there was reopening carries on, with its shops as old as they were" {
  with_saved_city(store_before_reopening, () => {
    expect log_in("ann", login_before_reopening) == "Welcome back, ann. You have 30 coins."
    expect listed_coins(send("ann", "shops"), "G4") == 98
      and listed_coins(send("ann", "shops"), "G6") == 0

    expect send("ann", "reopen A7") == nothing_to_reopen
    act("ann", ["close G4", "reopen G4"])
    expect listed_coins(send("ann", "shops"), "G4") == 98
      and listed_coins(send("ann", "shops"), "G6") == 0
  })
}

// The last build whose City had no Position wrote this. Ann typed `open G4 tea`, `festival G4 A`,
// `close G4` and `open A7 tea`.
const store_before_position = embed "../test/before_position/"
const login_before_position = "login ann f1f239c454a3cce619a03603d195174e"

test "a city that was saved before it had a position keeps its festival, and its closed and cheap shops" {
  with_saved_city(store_before_position, () => {
    expect log_in("ann", login_before_position) == "Welcome back, ann. You have 0 coins."
    expect send("ann", "today").ends_with("\nToday A Amber Quay goes to ann's festival at G4.")
    expect send("ann", "reopen G4") == "{cheap_refusal} Close A7 first."
    act("ann", ["close A7"])

    if each(false, true) { restart(kill, [login_before_position]) }
    expect send("ann", "reopen G4") == "You reopened tea at G4."
  })
}
