// Handles one connection. Each reply is one or more lines, and then an empty line. A change gets
// its reply only once it's on disk.
import codec
import error
import net
import server/listener
import server/rate
import server/rules
import server/saved_state
import ./clock { Hall, Seat }
import ./commands
import ./forecast
import ./gazette
import ./players { Name }
import ./protocol
import ./queries
import ./refusal { Refusal }
import ./state { State, database }

const max_line_size = 256
const join_rate = rate.Rate { name: "joins", n: 60, per: 1h }

pub const options: listener.Options = listener.Options {
  idle_timeout: 1h,
  shutdown_timeout: 4s,
  files_per_connection: 0,
  memory_per_connection: 64 << 10,  // One that has used the costliest commands takes about 55 KB.
}

const greeting = """
  Welcome to the Drifting Districts, a city built on rafts.
  Type "join NAME" to start, or "login NAME KEY" to come back.
  "help" lists the commands, and "rules" says how the city works.
  """

// What a connection remembers between lines.
type Session { seat: Seat? = none, is_over: Bool = false }

fn Session.player(self) -> Name? { @seat?.player }

pub fn handle_connection(edit connection: listener.Connection) {
  // There's no way around the claims that these functions make about who is acting.
  claim never uses commands.run except [Session.run]
  claim never uses queries.run except [Session.run]
  claim never uses forecast.of_takings except [queries.run]
  claim never uses forecast.of_favors except [queries.run]
  claim never uses forecast.of_festival except [queries.run]
  claim never uses Hall.enter except [Session.join, Session.login]

  var session = Session {}, day_shown = database.state().city.day
  send_message(edit connection, greeting)
  while not session.is_over {
    // A client that reads too slowly for the days skips to the latest dawn, so it needs no queue.
    if database.state().city.day != day_shown {
      day_shown = database.state().city.day
      send_message(edit connection, gazette.report(database.state(), session.player()))
    }

    connection.mark_idle()  // A shutdown doesn't wait for a connection that is between requests.
    bytes = connection.read_line_or(
      max_line_size,
      clock.day_ended,
      () => database.state().city.day != day_shown,
    ) else continue
    line = bytes.utf8_lossy()
    if line.is_blank() { continue }
    send_message(edit connection, session.reply_to(line, connection.source()))
  }
}

// The next line may take a while, so this doesn't wait for it. Sending is also how the server finds
// out that a client with lines still waiting has gone.
fn send_message(edit connection: listener.Connection, message: Str) {
  connection.send("{message.trim_end()}\n\n")
  connection.flush()
}

// A typing mistake doesn't end the connection, since the clients are people.
fn Session.reply_to(edit self, line: Str, source: u64) -> Text {
  @run(protocol.parse(line), source) catch e {
    match e {
      Refusal(refusal) => "No: {refusal.explain()}"
      error.Error(failure) => report_trouble(failure)
    }
  }
}

// Logs why a change failed, and returns what the player is told.
fn report_trouble(failure: error.Error) -> Text {
  Log.line("can't save a change: {failure}")
  if failure.had_no_effect() {
    "Trouble: that couldn't be saved, and nothing has changed."
  } else {
    "Trouble: that may or may not have been saved. Check before you try again."
  }
}

fn Session.run(edit self, request: protocol.Request, source: u64) -> Text {
  // A connection acts, and reads private takings, only as the player who's signed in on it.
  claim before commands.run(_, player, command) {
    (old self).player() == player and request == :command(command)
  }

  claim before queries.run(_, reader, _) { (old self).player() == reader }
  claim request is :join(_) | :login(_, _) or @player() == (old self).player()

  // A question, such as a forecast, changes nothing that's saved.
  claim if request is :query(_) { saved_state.Database.change never called }

  match request {
    :join(name) => @join(name, source)
    :login(name, key) => @login(name, key)
    :query(query) => queries.run(database.state(), @player(), query)
    :command(command) => {
      player = @player() else fail Refusal.not_signed_in
      database.change(rules.no_caller(), (state, _) => commands.run(edit state, player, command))
    }
    :sleep => {
      today = database.state().city.day
      Hall.sleep(@player() else fail Refusal.not_signed_in, today)
      "You turn in. {clock.describe(today)}"
    }
    :quit => {
      @is_over = true
      "Fair winds."
    }
  }
}

fn Session.join(edit self, name: Name, source: u64) -> Text {
  claim before Hall.enter(entering) { entering == name and State.join(_, name, _) returned _ }
  claim @player() == (old self).player() or @player() == name

  if @seat is not none { fail Refusal.signed_in_already }
  if not rate.spend(join_rate, "{source}", 1) { fail Refusal.joining_too_fast }
  key = codec.hex(Random.bytes(16))
  key_line = "Keep this line, to come back with: login {name} {key}"
  database.change(
    rules.no_caller(),
    (state, _) => state.join(name, key),
  ) catch error.Error(failure) {
    // If the name may have been saved, this is the only chance to give out its key.
    trouble = report_trouble(failure)
    return if failure.had_no_effect() { trouble } else { "{trouble}\n{key_line}" }
  }

  @seat = Hall.enter(name)
  "Welcome, {name}. You have {players.starting_coins} coins. Try: map, districts, scout A1 tea\n"
    + key_line
}

fn Session.login(edit self, name: Name, key: Str) -> Text {
  claim before Hall.enter(entering) {
    entering == name and State.is_key_of(_, name, key) returned true
  }

  claim @player() == (old self).player() or @player() == name

  if @seat is not none { fail Refusal.signed_in_already }
  if database.state().is_key_of(name, key) {
    @seat = Hall.enter(name)
    coins = database.state().player(name).coins
    return "Welcome back, {name}. You have {players.coins_text(coins)}."
  }

  @is_over = true
  fail Refusal.wrong_key
}

pub fn send_goodbye(socket: net.Conn, reason: listener.EndReason) {
  message = match reason {
    :full => "The harbor is full. Try again later."
    :draining => "The server is shutting down."
    :idle => "You've been quiet for too long."
    :too_long => "That line is too long."
    :stopped(_) | :closed | :aborted => return
  }

  _ = Net.write(socket, "{message}\n\n")
}
