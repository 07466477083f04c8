// districts --listen HOST:PORT [--data DIR] [--day 2m]
//
// Serves The Drifting Districts, a game about a city built on rafts. README.md says how to play.
import cli
import net
import system
import tasks
import server/listener
import server/saved_state
import ./clock { Hall, Presence }
import ./state { database }
import ./talk

type DayLength = Duration where it >= clock.shortest_day, "has to be at least 1s"

data Options is cli.Cli {
  listen: net.Address,  // where players connect
  data: cli.File?,      // the folder that holds the city (data by default)
  day: DayLength = 2m,  // how long a day lasts, unless every player sleeps
}

fn serve(address: net.Address, day_length: Duration) {
  has_listened = listener.serve(
    address.host,
    address.port,
    talk.options,
    port => Console.line("listening on {address.line_with_port(port)}"),
    connection => talk.handle_connection(edit connection),
    talk.send_goodbye,
    background: () => clock.run(day_length),
  )
  if not has_listened { tasks.quit(1) }
}

pub fn main() {
  system.private_file_modes()  // so that this machine's other users can't read what it saves
  options = cli.read<Options>("districts")
  folder: Path = options.data?.path() else "data"
  with saved_state.Store = database.open_in(folder), Hall = Presence.new() {
    database.upkeep().run(() => serve(options.listen, options.day))
  }
}
