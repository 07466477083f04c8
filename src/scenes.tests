// Helpers for the tests that run the real main on a simulated network, disk and clock.
import tasks
import server/scenarios { close, start, write_bytes }
import ./main

pub fn with_server(scenario: fn(), day: Str = "5m") {
  scenarios.run(main.main, settings: ["--listen", "127.0.0.1:8090", "--day", day], scenario)
}

// Sends a line on the named connection, which stays open, and returns what arrives within a second.
pub fn send(connection: Str, line: Str) -> Text {
  write_bytes(connection, "{line}\n", 1s).bytes().utf8_lossy().trim_end()
}

pub fn receive(connection: Str) -> Text { send(connection, "") }

pub fn connect(connection: Str) {
  expect receive(connection).starts_with("Welcome to the Drifting Districts")
}

pub fn login_line(reply: Str) -> Text? { reply.cut_text("to come back with: ").1?.cut('\n').0 }

// Joins on a connection that's named after the player, and returns the line that signs them in
// again.
pub fn join(name: Str) -> Text {
  connect(name)
  reply = send(name, "join {name}")
  expect reply.starts_with("Welcome, {name}.")
  login_line(reply) else panic("{name} has no key")
}

// Signs in on a new connection, and returns the welcome.
pub fn log_in(connection: Str, login: Str) -> Text {
  connect(connection)
  welcome = send(connection, login)
  expect welcome.starts_with("Welcome back, ")
  welcome
}

// Has a player give commands, or go to sleep. None of the lines may be refused.
pub fn act(connection: Str, lines: [Str]) {
  for line in lines { expect send(connection, line).starts_with("You ") }
}

// Has the last player who's awake sleep, and returns the dawn.
pub fn sleep(connection: Str) -> Text {
  seen = send(connection, "sleep") + receive(connection)
  expect seen.starts_with("You turn in.") and seen.contains("Dawn of day ")
  send(connection, "dawn")
}

// Sends lines on their connections at once, in each order that the server could see them.
pub fn race(orders: [(Str, Str)]) -> List<Text> {
  simulate(only: [], () => tasks.map(orders, ((connection, line)) => send(connection, line)))
}

// Stops the server in the given way, and starts it again. Each of these players then logs in, on a
// connection that's named after them.
pub fn restart(stop: fn(), logins: [Text] = []) {
  stop()
  start([])
  for login in logins {
    name = login.words().get(1) else panic("a login has a name")
    close(name)
    _ = log_in(name, login)
  }
}
