// Founding a household, and coming back to it.
import fake_net
import net
import tasks
import server/scenarios { power_loss, start, wait, write_bytes }
import ./stage { join, receive, send, with_server }

with scenarios

// ## Keys

test "a household opens only to its own key, even after a power failure" {
  with_server(() => {
    way_back = join("bramble")
    other_key = join("thistle").last_bytes(32)
    power_loss()
    start([])

    expect send("owner", way_back).contains("Welcome back, Bramble.")
    reply = write_bytes("thief", "enter bramble {other_key}\nhelp\n", 2s)
    expect reply.bytes().ends_with("No: that key doesn't open that door. Goodbye.\n\n")
    expect reply.is_closed()
  })
}

test "a household that doesn't exist can't be entered" {
  with_server(() => {
    reply = write_bytes("thief", "enter nettle {join("bramble").last_bytes(32)}\nlook\n", 2s)
    expect reply.bytes().ends_with("No: that key doesn't open that door. Goodbye.\n\n")
    expect reply.is_closed()
  })
}

test "a key is told once to its owner, and is never logged or saved" {
  with_server(() => {
    since = scenarios.checkpoint()
    _ = join("thistle")
    way_back = join("bramble")
    key = way_back.last_bytes(32)
    replies = [
      send("again", way_back),
      send("again", way_back),
      send("mistaken", "enter thistle {key}"),
      send("stranger", "join bramble"),
      send("stranger", "enter bramble {key}0"),
      receive("thistle"),
    ]
    expect replies.all(reply => not reply.contains(key))
    expect since.places_reached(key).is_empty()
    expect scenarios.count_writes_containing(key) == 0
    expect scenarios.count_writes_containing("bramble") > 0
  })
}

// ## Newcomers

test "a newcomer is told how to begin" {
  with_server(() => {
    expect send("new", "look").contains("No: you have no household yet.")
    expect send("new", "help").contains("\nletout c1 SEAM CM")
    expect send("new", "help").contains("\nsew CHILD s1 s2 s3 s4  make a coat")
    expect send("new", "help").contains("\nstitch s1 s2 EDGE      make two scraps into one")
    expect send("new", "help").contains("\nbasket [PAGE]          see the scraps")
    expect send("new", "join bramble").contains("Begin with `look` and `suggest`")
  })
}

// A scene's named connections all come from this machine, so this makes one of its own.
fn join_from(address: Str, name: Str) -> Text {
  fake_net.at(address)
  client = net.connect("127.0.0.1", scenarios.port) catch _ { panic("can't connect") }
  client.add("join {name}\nquit\n".bytes) catch _ { panic("can't send") }
  var received = List<u8>()
  while (client.next() catch _ { panic("can't read") }) is some(bytes) { received.extend(bytes) }
  received.utf8_lossy()
}

const too_many_joins = "No: too many joins from your address today."

test "an Internet address may try ten joins a day" {
  // The second of each pair shares the first one's allowance, and the third doesn't.
  (address, same, other) = each(
    ("93.184.216.34", "93.184.216.34", "93.184.216.35"),
    ("2606:2800:220:1::1", "2606:2800:220:2::9", "2606:2800:221::1"),
  )
  with_server(() => {
    for letter in "abcdefghi".chars { expect join_from(address, "new{letter}").contains("Welcome") }
    expect join_from(address, "newa").contains("No: a household already has that name.")
    expect join_from(same, "bramble").contains(too_many_joins)
    expect join_from(other, "bramble").contains("Welcome, Bramble.")

    wait(23h)
    expect join_from(address, "thistle").contains(too_many_joins)
    wait(3h)
    expect join_from(address, "thistle").contains("Welcome, Thistle.")
  })
}

test "joins that come at once share the limit, and a local address has none" {
  (address, welcomed) = each(("93.184.216.34", 10), ("192.168.1.7", 12), ("127.0.0.1", 12))
  letters = "abcdefghijkl".char_list()
  with_server(() => {
    replies = tasks.map(letters, letter => join_from(address, "new{letter}"))
    expect replies.count(reply => reply.contains("Welcome")) == welcomed
    expect replies.count(reply => reply.contains(too_many_joins)) == letters.size - welcomed
  })
}
