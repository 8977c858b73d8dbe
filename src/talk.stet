// Handles one connection. Each reply ends with an empty line, and a change gets its reply only once
// it's on disk. News comes between replies, in lines that begin with a star.
import codec
import error
import net
import server/listener
import server/rate
import ./bell { Visit }
import ./changes
import ./commands
import ./households
import ./names { capitalized, Surname }
import ./news
import ./protocol
import ./refusal { Refusal }
import ./state { database }

const max_line_size = 256

// A household is never removed, so one stranger mustn't be able to take every cottage at once.
const joins = rate.Rate { name: "joins", n: 10, per: 24h }

pub const options: listener.Options = listener.Options {
  idle_timeout: 30m,  // It counts from the player's last input, so news doesn't keep a seat warm.
  shutdown_timeout: 4s,
  files_per_connection: 0,
  memory_per_connection: 256 << 10,
}

const how_to_begin =
  "Type `join SURNAME` to found a household, or `enter SURNAME KEY` to come back."

const greeting = """
  THE COUSINS' COATS
  The children keep growing, winter keeps coming, and there are too few coats.
  {how_to_begin}
  """

const primer = """
  Keep your three children snug through each winter, in coats that fit and have no holes.
  A coat fits if it's no smaller than the child, and at most 5 cm longer, 3 cm wider at the chest
  and 4 cm longer in the sleeve. The pedlar calls each autumn on those with fewer than three coats.
  Begin with `look` and `suggest`, and say `ready` when your sewing is done. `help` has the rest.
  """

pub fn handle_connection(edit connection: listener.Connection) {
  reply(edit connection, greeting)
  player = admit(edit connection) else return
  play(edit connection, bell.arrive(player))
}

fn play(edit connection: listener.Connection, visit: Visit) {
  player = visit.name
  var last_sent = news.latest_number(database.state(), player)
  loop {
    last_sent = send_news(edit connection, player, last_sent)
    more_news = database.watch(
      state => news.unsent(state, player, last_sent).1 > last_sent
    ) catch _ {
      fail listener.EndReason.aborted
    }

    connection.mark_idle()
    bytes =
      connection.read_line_or(max_line_size, more_news.key, () => more_news.is_due()) else continue
    line = bytes.utf8_lossy()
    if line.is_blank() { continue }
    answer = respond(visit, line) catch e {
      match e {
        Refusal(refusal) => refused(refusal)
        error.Error(failure) => unsaved(failure)
      }
    }

    reply(edit connection, answer else return reply(edit connection, "Goodbye."))
  }
}

// Sends the lines after number `last_sent`, and returns the latest one's number.
fn send_news(edit connection: listener.Connection, player: Surname, last_sent: Int) -> Int {
  (lines, latest) = news.unsent(database.state(), player, last_sent)
  for line in lines { connection.send("* {line}\n") }
  latest
}

fn reply(edit connection: listener.Connection, text: Str) { connection.send("{text}\n\n") }

fn refused(refusal: Refusal) -> Text { "No: {refusal.explain()}" }

fn unsaved(failure: error.Error) -> Text {
  Log.line("can't save a change: {failure}")
  if failure.had_no_effect() { return "No: the server couldn't save that. Try again later." }
  "Sorry: the server can't tell whether that was saved. Look before you try again."
}

// What comes of a line from someone who hasn't said who they are.
type Knock = admitted(Surname, Text) | answered(Text) | sent_away(Text)

// Returns the player's household, or none if the connection should close.
fn admit(edit connection: listener.Connection) -> Surname? {
  loop {
    connection.mark_idle()
    line = connection.read_line(max_line_size).utf8_lossy()
    if line.is_blank() { continue }
    outcome = knock(connection, line) catch e {
      match e {
        Refusal(refusal) => Knock.answered(refused(refusal))
        error.Error(failure) => Knock.answered(unsaved(failure))
      }
    }

    match outcome {
      :answered(text) => reply(edit connection, text)
      :admitted(name, text) => {
        reply(edit connection, text)
        return name
      }
      :sent_away(text) => {
        reply(edit connection, text)
        return none
      }
    }
  }
}

fn knock(connection: listener.Connection, line: Str) -> Knock {
  // A connection gets a household only by showing its key, or by founding it.
  claim if succeeds and result is :admitted(player, _) {
    households.is_key_to(name: player) returned true
      or any changes.save(change) returned _ { change is :arrival(name, _) and name == player }
  }

  // Until then, all that it can change is to found one.
  claim before changes.save(change) { change is :arrival(_, _) }

  // The client may be speaking another protocol, so its later lines mustn't run as commands.
  request = protocol.parse(line) else return :sent_away("No: that isn't a command. Goodbye.")
  match request {
    :help => :answered(protocol.help())
    :quit => :sent_away("Goodbye.")
    :ready | :time | :query(_) | :action(_) =>
      :answered("No: you have no household yet. {how_to_begin}")
    :join(name) => {
      if not may_join(connection) {
        return :answered("No: too many joins from your address today.")
      }

      key = codec.hex(Random.bytes(16))
      _ = changes.save(:arrival(name, key))
      :admitted(
        name,
        "Welcome, {capitalized(name)}. Keep this line, to come back: enter {name} {key}\n{primer}",
      )
    }
    :enter(name, key) => {
      if not households.is_key_to(database.state(), name, key) {
        return :sent_away("No: that key doesn't open that door. Goodbye.")
      }

      :admitted(name, "Welcome back, {capitalized(name)}. Type `news` to catch up.")
    }
  }
}

// Only Internet addresses are limited, since a local one may be a whole classroom's.
fn may_join(connection: listener.Connection) -> Bool {
  client = Net.peer_key(connection.socket) else return true
  not client.is_public or rate.spend(joins, "{client.network}", 1)
}

// Returns none if the player is leaving.
fn respond(visit: Visit, line: Str) -> Text? {
  // A command is made in the name of the connection's own household.
  claim before changes.save(change) {
    if change is :command(name, _) { name == visit.name }
  }

  player = visit.name
  request = protocol.parse(line) else return "No: that isn't a command. Try `help`."
  match request {
    :help => protocol.help()
    :quit => none
    :ready => bell.mark_ready(visit)
    :time => bell.forecast(database.state().today)
    :query(query) => commands.answer(database.state(), player, query, bell.who_is_present())
    :action(action) => changes.save(:command(player, action))
    :join(_) | :enter(_, _) => "No: you already have a household."
  }
}

pub fn send_goodbye(socket: net.Conn, reason: listener.EndReason) {
  farewell = match reason {
    :full => "The village is too crowded just now."
    :draining => "The village is closing for a while."
    :idle => "You've dozed off by the fire."
    :too_long => "No: that line is too long."
    :stopped(_) | :closed | :aborted => return
  }

  _ = Net.write(socket, "{farewell} Goodbye.\n\n")
}
