// Decides when night falls. Time passes only while a player is signed in, and a day ends early once
// all who are signed in have gone to sleep. Nothing here is saved.
import tasks
import server/listener
import server/rules
import ./city { Day }
import ./day
import ./players { Name }
import ./state { database }

// Even a lone player who keeps sleeping can't keep the server busy with nights.
pub const shortest_day = 1s

const hall_changed = tasks.Notify.new()
pub const day_ended = tasks.Notify.new()

// ## Who is here

pub port Hall {
  enter(player: Name) -> Seat
    claim result.player == player

  leave(player: Name)
  sleep(player: Name, today: Day)
  awake_count(today: Day) -> Size
  is_empty() -> Bool
  dusk() -> MonotonicTime?
  set_dusk(time: MonotonicTime?)
}

data Present { connections: Int = 0, asleep_on: Day? = none }

pub shared type Presence { players: Map<Text, Present> = Map(), dusk_time: MonotonicTime? = none }

pub fn Presence.new() -> Presence { Presence {} }

// However a connection ends, even in a panic, its Seat is dropped.
pub unique type Seat { pub readonly player: Name } cleanup Hall.leave(player)

pub Presence is Hall {
  fn enter(edit self, player: Name) -> Seat {
    @players.get_or_insert(player, Present {}).connections += 1
    hall_changed.wake_all()
    Seat { player }
  }

  fn leave(edit self, player: Name) {
    edit present = @players.get(player) else return
    present.connections -= 1
    if present.connections == 0 { @players.swap_remove(player) }
    hall_changed.wake_all()
  }

  fn sleep(edit self, player: Name, today: Day) {
    if edit @players.get(player) is some(present) { present.asleep_on = today }
    hall_changed.wake_all()
  }

  fn awake_count(self, today: Day) -> Size {
    @players.count((_, present) => present.asleep_on != today)
  }

  fn is_empty(self) -> Bool { @players.is_empty() }

  fn dusk(self) -> MonotonicTime? { @dusk_time }

  fn set_dusk(edit self, time: MonotonicTime?) { @dusk_time = time }
}

// ## The days

// Runs until the server stops.
pub fn run(day_length: Duration) {
  while hall_changed.wait_until(forever, () => not Hall.is_empty()) {
    today = database.state().city.day
    Hall.set_dusk(Clock.monotonic() + day_length)
    _ = hall_changed.wait_until(shortest_day, () => Hall.is_empty())
    _ = hall_changed.wait_until(day_length - shortest_day, () => Hall.awake_count(today) == 0)

    // A shutdown closes connections one by one, which could leave only those who are asleep.
    if tasks.is_canceled() or listener.is_stopping() { return }

    // If everyone has left, the day starts over when someone comes back.
    if not Hall.is_empty() { end_day(today) }
    Hall.set_dusk(none)
  }
}

// If this doesn't work, the day goes on, and the next dusk tries again.
fn end_day(today: Day) {
  tasks.isolated(() => {
    database.change(rules.no_caller(), (state, _) => day.end(edit state, today)) catch e {
      Log.line("can't save the end of day {today}: {e}")
    }
  }) catch why {
    Log.line("can't end day {today}: {why}")
  }

  day_ended.wake_all()
}

// Says how long it is until night.
pub fn describe(today: Day) -> Text {
  dusk = Hall.dusk() else return "The day's clock starts when a player signs in."
  awake = Hall.awake_count(today)
  if awake == 0 { return "Night is falling." }

  // Dusk is in the past while the night is being saved.
  seconds = max((dusk - Clock.monotonic()).seconds(), 0).with_noun("second", "seconds")
  "Night falls in {seconds}, or when {awake.with_noun("more player sleeps", "more players sleep")}."
}
