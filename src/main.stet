// coats --listen HOST:PORT [--data DIR] [--season DURATION] [--shortest DURATION]
//
// The server for The Cousins' Coats. README.md says how to play.
import cli
import net
import system
import tasks
import server/listener
import server/saved_state
import ./bell
import ./changes
import ./state { database }
import ./talk

// Every change goes through the one function that applies its rules.
claim never uses saved_state.Database.change except [changes.save]

type SeasonLength = Duration where it >= 1s, "must be at least 1s"

data Options is cli.Cli {
  listen: net.Address,         // where players connect
  data: cli.File?,             // the folder that holds the village (data by default)
  season: SeasonLength = 10m,  // the longest that a season lasts
  shortest: Duration = 10s,    // the shortest that a season lasts, unless --season is shorter
}

// A season's end saves every worn coat as one change, and a coat's stories have no limit. If that
// change were refused for its size, the season could never end.
const store_options = saved_state.Options { max_change_bytes: system.no_limit }

fn run_listener(options: Options) {
  has_listened = listener.serve(
    options.listen.host,
    options.listen.port,
    talk.options,
    port => Console.line("listening on {options.listen.line_with_port(port)}"),
    connection => talk.handle_connection(edit connection),
    talk.send_goodbye,
    background: bell.keep_time,
  )
  if not has_listened { tasks.quit(1) }
}

fn main() {
  system.private_file_modes()
  options = cli.read<Options>("coats")
  folder: Path = options.data?.path() else "data"
  with saved_state.Store = database.open_in(folder, store_options),
      bell.Green = bell.new(shortest: options.shortest, longest: options.season) {
    database.upkeep().run(() => run_listener(options))
  }
}
