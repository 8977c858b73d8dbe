// These tests run the real main on a simulated network, disk and clock.
import fake_net
import net
import tasks
import server/scenarios { close, power_loss, start, wait, write_bytes }

with scenarios

fn with_server(scenario: fn()) {
  scenarios.run(main, settings: ["--listen", "127.0.0.1:8090"], scenario)
}

// Sends a line on the named connection, which stays open, and returns what arrives.
fn send(connection: Str, line: Str) -> Text {
  write_bytes(connection, "{line}\n", 2s).bytes().utf8_lossy().trim_end()
}

fn receive(connection: Str) -> Text { write_bytes(connection, "", 2s).bytes().utf8_lossy() }

// Founds a household on a connection of the same name, and returns the line that re-enters it.
fn join(name: Str) -> Text {
  welcome = send(name, "join {name}")
  line = welcome.cut_text("to come back: ").1 else panic("not welcomed: {welcome}")
  line.cut('\n').0
}

test "a household opens only to its own key, even after a power failure" {
  with_server(() => {
    way_back = join("bramble")
    other_key = join("thistle").last_bytes(32)
    power_loss()
    start([])

    expect send("owner", way_back).contains("Welcome back, Bramble.")
    reply = write_bytes("thief", "enter bramble {other_key}\nhelp\n", 2s)
    expect reply.bytes().ends_with("No: that key doesn't open that door. Goodbye.\n\n")
    expect reply.is_closed()
  })
}

test "a key is told once to its owner, and is never logged or saved" {
  with_server(() => {
    since = scenarios.checkpoint()
    _ = join("thistle")
    way_back = join("bramble")
    key = way_back.last_bytes(32)
    replies = [
      send("again", way_back),
      send("again", way_back),
      send("mistaken", "enter thistle {key}"),
      send("stranger", "join bramble"),
      send("stranger", "enter bramble {key}0"),
      receive("thistle"),
    ]
    expect replies.all(reply => not reply.contains(key))
    expect since.places_reached(key).is_empty()
    expect scenarios.count_writes_containing(key) == 0
    expect scenarios.count_writes_containing("bramble") > 0
  })
}

test "a newcomer is told how to begin" {
  with_server(() => {
    expect send("new", "look").contains("No: you have no household yet.")
    expect send("new", "help").contains("\nletout c1 SEAM CM")
    expect send("new", "join bramble").contains("Begin with `look` and `suggest`")
  })
}

test "when several players ask for one name at once, only one gets it" {
  with_server(() => {
    replies = simulate(only: [], () => tasks.map_index(3, i => send("client-{i}", "JOIN Bramble")))
    expect replies.count(reply => reply.contains("Welcome, Bramble.")) == 1
    expect replies.count(reply => reply.ends_with("No: a household already has that name.")) == 2
  })
}

// A scene's named connections all come from this machine, so this makes one of its own.
fn join_from(address: Str, name: Str) -> Text {
  fake_net.at(address)
  client = net.connect("127.0.0.1", scenarios.port) catch _ { panic("can't connect") }
  client.add("join {name}\nquit\n".bytes) catch _ { panic("can't send") }
  var received = List<u8>()
  while (client.next() catch _ { panic("can't read") }) is some(bytes) { received.extend(bytes) }
  received.utf8_lossy()
}

const too_many_joins = "No: too many joins from your address today."

test "an Internet address may try ten joins a day" {
  // The second of each pair shares the first one's allowance, and the third doesn't.
  (address, same, other) = each(
    ("93.184.216.34", "93.184.216.34", "93.184.216.35"),
    ("2606:2800:220:1::1", "2606:2800:220:2::9", "2606:2800:221::1"),
  )
  with_server(() => {
    for letter in "abcdefghi".chars { expect join_from(address, "new{letter}").contains("Welcome") }
    expect join_from(address, "newa").contains("No: a household already has that name.")
    expect join_from(same, "bramble").contains(too_many_joins)
    expect join_from(other, "bramble").contains("Welcome, Bramble.")

    wait(23h)
    expect join_from(address, "thistle").contains(too_many_joins)
    wait(3h)
    expect join_from(address, "thistle").contains("Welcome, Thistle.")
  })
}

test "joins that come at once share the limit, and a local address has none" {
  (address, welcomed) = each(("93.184.216.34", 10), ("192.168.1.7", 12), ("127.0.0.1", 12))
  letters = "abcdefghijkl".char_list()
  with_server(() => {
    replies = tasks.map(letters, letter => join_from(address, "new{letter}"))
    expect replies.count(reply => reply.contains("Welcome")) == welcomed
    expect replies.count(reply => reply.contains(too_many_joins)) == letters.size - welcomed
  })
}

test "a stranger's bad line closes the connection, and a player's doesn't" {
  with_server(() => {
    reply = write_bytes("stranger", "EHLO there\njoin bramble\n", 2s)
    expect reply.bytes().ends_with("No: that isn't a command. Goodbye.\n\n")
    expect reply.is_closed()

    expect send("bramble", "join b4").contains("No: type `join SURNAME` to found")
    _ = join("bramble")
    expect send("bramble", "dance") == "No: that isn't a command. Try `help`."
    expect send("bramble", "join again") == "No: you already have a household."
    expect send("bramble", "quit\r") == "Goodbye."
  })
}

test "a season ends when everyone is ready, and they all hear of it" {
  with_server(() => {
    for name in ["bramble", "thistle"] { _ = join(name) }
    expect send("bramble", "ready")
      == "You're ready. The autumn ends within 10 minutes, or when these households are ready: Thistle."
    expect send("thistle", "ready")
      .starts_with("You're ready. The autumn is ending.\n\n* Winter of year 1.")
    expect receive("bramble").starts_with("* Winter of year 1.")
    expect send("bramble", "time").ends_with("ready: Bramble, Thistle.")
  })
}

test "players who are all ready at once end just one season" {
  with_server(() => {
    names = ["bramble", "thistle", "nettle"]
    for name in names { _ = join(name) }
    _ = simulate(only: [], () => tasks.map(names, name => send(name, "ready")))
    wait(5s)
    expect send("nettle", "look").contains("in the winter of year 1")
  })
}

test "a household holds a season up until its last connection closes" {
  with_server(() => {
    _ = join("bramble")
    _ = send("second", join("thistle"))
    _ = send("bramble", "ready")
    close("thistle")
    expect receive("bramble") == ""
    close("second")
    expect receive("bramble").starts_with("* Winter of year 1.")
  })
}

test "a season's clock runs only while someone is connected" {
  with_server(() => {
    way_back = join("bramble")
    wait(6m)
    close("bramble")
    wait(9m)
    _ = send("again", way_back)
    wait(230s)
    expect send("again", "time").starts_with("The autumn ends within 1 minute,")
    wait(10s)
    expect receive("again").starts_with("* Winter of year 1.")
  })
}

test "a silent player is sent home, however much news there is" {
  with_server(() => {
    _ = join("bramble")
    for _ in 0..4 { wait(8m) }
    expect receive("bramble").ends_with("You've dozed off by the fire. Goodbye.\n\n")
  })
}

test "a coat that's offered to two neighbours goes to just one, if both accept at once" {
  with_server(() => {
    for name in ["bramble", "thistle", "nettle"] { _ = join(name) }
    takers = ["thistle", "nettle"]
    for name in takers { _ = send("bramble", "give c3 {name}") }
    expect receive("nettle").starts_with("* Offer 2: Bramble would give c3 to Nettle.")

    replies = simulate(only: [], () => tasks.map_index(2, i => send(takers[i], "accept {i + 1}")))
    expect replies.count(reply => reply.contains("is accepted.")) == 1
    expect replies.count(reply => reply.contains("isn't open.")) == 1
  })
}

// This runs many times, each with a different crash, power loss or disk fault.
test "whatever fails, a swap happens whole or not at all, and a confirmed one is kept" {
  with_server(() => {
    way_back = join("bramble")
    _ = join("thistle")
    _ = send("bramble", "swap c3 c6")
    reply = simulate(() => send("thistle", "accept 1"))

    _ = send("again", way_back)
    has = ["c3", "c6"].map(
      coat => send("again", "coat {coat}").contains("is the Bramble household's")
    )
    expect has == [false, true] or (has == [true, false] and not reply.contains("is accepted."))
  })
}
