// These tests run the real main on a simulated network, disk and clock.
import tasks
import server/scenarios { power_loss, start, write_bytes }

with scenarios

fn with_server(scenario: fn()) {
  scenarios.run(main, settings: ["--listen", "127.0.0.1:8090"], scenario)
}

// Sends a line on the named connection, which stays open, and returns what arrives.
fn send(connection: Str, line: Str) -> Text {
  write_bytes(connection, "{line}\n", 2s).bytes().utf8_lossy().trim_end()
}

// Founds a household on a connection of the same name, and returns the line that re-enters it.
fn join(name: Str) -> Text {
  welcome = send(name, "join {name}")
  line = welcome.cut_text("to come back: ").1 else panic("not welcomed: {welcome}")
  line.cut('\n').0
}

test "a household opens only to its own key, even after a power failure" {
  with_server(() => {
    way_back = join("bramble")
    other_key = join("thistle").last_bytes(32)
    power_loss()
    start([])

    expect send("owner", way_back).contains("Welcome back, Bramble.")
    reply = write_bytes("thief", "enter bramble {other_key}\nhelp\n", 2s)
    expect reply.bytes().ends_with("No: that key doesn't open that door. Goodbye.\n\n")
    expect reply.is_closed()
  })
}

test "when several players ask for one name at once, only one gets it" {
  with_server(() => {
    replies = simulate(only: [], () => tasks.map_index(3, i => send("client-{i}", "JOIN Bramble")))
    expect replies.count(reply => reply.contains("Welcome, Bramble.")) == 1
    expect replies.count(reply => reply.ends_with("No: a household already has that name.")) == 2
  })
}

test "a stranger's bad line closes the connection, and a player's doesn't" {
  with_server(() => {
    reply = write_bytes("stranger", "EHLO there\njoin bramble\n", 2s)
    expect reply.bytes().ends_with("No: that isn't a command. Goodbye.\n\n")
    expect reply.is_closed()

    expect send("bramble", "join b4").contains("No: type `join SURNAME` to found")
    _ = join("bramble")
    expect send("bramble", "dance") == "No: that isn't a command. Try `help`."
    expect send("bramble", "join again") == "No: you already have a household."
    expect send("bramble", "quit\r") == "Goodbye."
  })
}
