// What keeps a connection open, and what closes it.
import server/scenarios { wait, write_bytes }
import ./stage { join, receive, send, with_server }

with scenarios

// ## Lines

test "a stranger's bad line closes the connection, and a player's doesn't" {
  with_server(() => {
    reply = write_bytes("stranger", "EHLO there\njoin bramble\n", 2s)
    expect reply.bytes().ends_with("No: that isn't a command. Goodbye.\n\n")
    expect reply.is_closed()

    expect send("bramble", "join b4").contains("No: type `join SURNAME` to found")
    _ = join("bramble")
    expect send("bramble", "dance") == "No: that isn't a command. Try `help`."
    expect send("bramble", "join again") == "No: you already have a household."
    expect send("bramble", "quit\r") == "Goodbye."
  })
}

test "a blank line gets no reply, and a line may have 256 bytes" {
  with_server(() => {
    _ = join("ash")
    for line in ["", "   "] { expect write_bytes("ash", "{line}\n", 2s).bytes().is_empty() }
    expect send("ash", "bag{" ".repeat(253)}") == "Your rag bag is empty."
  })
}

// ## Silence

test "a silent player is sent home, however much news there is" {
  with_server(() => {
    _ = join("bramble")
    for _ in 0..4 { wait(8m) }
    expect receive("bramble").ends_with("You've dozed off by the fire. Goodbye.\n\n")
  })
}

test "a player who has been silent for 25 minutes still has their seat" {
  with_server(() => {
    _ = join("bramble")
    for _ in 0..5 { wait(5m) }
    expect not receive("bramble").contains("dozed off")
    expect send("bramble", "look").contains("in the spring of year 2")
  })
}

test "a seat lasts 30 minutes from its player's last line, whatever the neighbours do" {
  // Thistle does nothing, sends news to Bramble, or deals with somebody else.
  neighbours_line = each("time", "ask c7", "ask c1")
  pause = each(40s, 7m)
  last_line_at = each(0m, 13m)
  with_server(() => {
    for name in ["nettle", "thistle", "bramble"] { _ = join(name) }
    wait(last_line_at)
    _ = send("bramble", "time")
    began = Clock.monotonic()

    var offer = 0
    for (until, is_seated) in [(29m + 50s, true), (30m + 10s, false)] {
      while Clock.monotonic() - began < until {
        wait(min(pause, until - (Clock.monotonic() - began)))
        offer += 1
        for line in [neighbours_line, "decline {offer}"] { _ = send("thistle", line) }
      }

      expect receive("bramble").contains("You've dozed off") != is_seated
    }
  })
}
