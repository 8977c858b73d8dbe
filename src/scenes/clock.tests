// When a season ends, and for whom.
import random { Rng }
import server/scenarios { close, kill, start, wait, write_bytes }
import ../calendar { Season }
import ../names { capitalized }
import ./stage { all_say_ready, join, receive, return_after, send, with_options, with_server }

with scenarios

// ## Waiting for everyone

test "a season ends when everyone is ready, and they all hear of it" {
  with_server(() => {
    for name in ["bramble", "thistle"] { _ = join(name) }
    expect send("bramble", "ready")
      == "You're ready. The autumn ends within 10 minutes, or when these households are ready: Thistle."
    expect send("thistle", "ready")
      .starts_with("You're ready. The autumn is ending.\n\n* Winter of year 1.")
    expect receive("bramble").starts_with("* Winter of year 1.")
    expect send("bramble", "time").ends_with("ready: Bramble, Thistle.")
  })
}

test "a household holds a season up until its last connection closes" {
  with_server(() => {
    _ = join("bramble")
    _ = send("second", join("thistle"))
    _ = send("bramble", "ready")
    close("thistle")
    expect receive("bramble") == ""
    close("second")
    expect receive("bramble").starts_with("* Winter of year 1.")
  })
}

test "a household that comes back has to say `ready` again" {
  with_server(() => {
    way_back = join("ash")
    _ = join("birch")
    all_say_ready(1)
    for line in ["ready", "quit"] { _ = send("ash", line) }
    _ = send("again", way_back)
    expect send("birch", "ready").ends_with("ready: Ash.")
  })
}

// ## The clock

test "a season's clock runs only while someone is connected" {
  with_server(() => {
    way_back = join("bramble")
    wait(6m)
    close("bramble")
    wait(9m)
    _ = send("again", way_back)
    wait(230s)
    expect send("again", "time").starts_with("The autumn ends within 1 minute,")
    wait(10s)
    expect receive("again").starts_with("* Winter of year 1.")
  })
}

fn wait_until(time: MonotonicTime) { wait(time - Clock.monotonic()) }

test "a season lasts ten seconds, however often its players say `ready`" {
  with_options("", () => {
    began = Clock.monotonic()
    for name in ["ash", "birch"] { _ = join(name) }
    wait_until(began + 3200ms)
    _ = send("ash", "ready")
    expect send("birch", "ready") == "You're ready. The autumn ends in 7 seconds."
    expect send("birch", "ready\n".repeat(100)).count("You're ready. The autumn ends in 7") == 100

    wait_until(began + 9200ms)
    expect send("birch", "time") == "The autumn ends in 1 second."
    expect receive("birch").starts_with("* Winter of year 1.")
    expect Clock.monotonic() - began < 10500ms

    wait_until(began + 30s)
    expect send("birch", "time")
      == "The winter ends within 10 minutes, or when these households are ready: Ash, Birch."
  })
}

test "a household that connects while only the clock is awaited is awaited too" {
  with_options("", () => {
    _ = join("ash")
    expect send("ash", "ready") == "You're ready. The autumn ends in 10 seconds."
    _ = join("birch")
    wait(20s)
    expect send("ash", "time").ends_with("ready: Birch.")
    expect send("birch", "ready").starts_with("You're ready. The autumn is ending.\n\n* Winter")
  })
}

test "the wait is the shorter of `--shortest` and `--season`, rounded up" {
  options =
    each("--shortest 3s", "--shortest 2500ms", "--season 3s", "--season 2001ms --shortest 1h")
  with_options(options, () => {
    _ = join("ash")
    expect send("ash", "ready") == "You're ready. The autumn ends in 3 seconds."
    expect receive("ash") == ""
    expect receive("ash").starts_with("* Winter of year 1.")
  })
}

test "a season's last fraction of a second counts as a minute" {
  with_options("--season 1500ms", () => {
    began = Clock.monotonic()
    for name in ["ash", "birch"] { _ = join(name) }
    loop {
      heard = send("ash", "time")
      expect Clock.monotonic() - began <= 3s
      if heard.contains("* Winter of year 1.") { break }
      expect heard.starts_with("The autumn ends within 1 minute,")
        or heard == "The autumn is ending."
    }
  })
}

// ## Who lives through a season

// Such as "0 of 3".
fn snug_winters(connection: Str, name: Str) -> Text {
  listing = send(connection, "village")
  row = listing.lines().first_where(row => row.starts_with(name)) else panic("no row in: {listing}")
  row.words().list().last_items(3).join(" ")
}

test "a household that says `ready` and leaves has its winter, and one that only looks doesn't" {
  (line, winters) = each(("ready", "0 of 3"), ("look", "0 of 0"))
  is_killed = each(false, true)
  with_server(() => {
    _ = join("ash")
    way_back = join("birch")
    all_say_ready(1)
    for last in [line, "quit"] { _ = send("ash", last) }
    if is_killed { return_after(kill, "birch", way_back) }
    _ = send("birch", "ready")
    expect snug_winters("birch", "Ash") == winters
    expect snug_winters("birch", "Birch") == "0 of 3"
  })
}

test "a `ready` that can't be saved is refused, and doesn't count" {
  with_server(() => {
    for name in ["ash", "birch"] { _ = join(name) }
    all_say_ready(1)
    scenarios.set_disk_fault(:full)
    expect send("ash", "ready") == "No: the server couldn't save that. Try again later."
    expect send("ash", "time").ends_with("ready: Ash, Birch.")
  })
}

test "a `ready` that comes while a season's end is being saved counts for neither season" {
  with_server(() => {
    way_back = join("ash")
    _ = join("birch")
    all_say_ready(1)
    close("ash")
    _ = send("birch", "cutup c6")
    scenarios.set_disk_fault(:slow(1s))
    _ = write_bytes("birch", "ready\n", 100ms)

    _ = send("again", way_back)
    expect write_bytes("again", "ready\n", 5s).bytes() == "No: the winter has just ended.\n\n"
    expect send("again", "time").ends_with("ready: Birch, Ash.")
    expect snug_winters("again", "Ash") == "0 of 0"
  })
}

// ## Coming and going at random

// Households that come, go and say `ready` at random, while the server is sometimes killed.
type Wanderers {
  rng: Rng,
  ways_back: Map<Text, Text>,
  connected: Set<Text>,
  told_ready: Set<(Text, Season)> = Set(),
}

fn Wanderers.new(seed: Int) -> Wanderers {
  names: List<Text> = ["ash", "birch"]
  var ways_back = Map<Text, Text>()
  for name in names { ways_back[name] = join(name) }
  Wanderers { rng: random.new(seed), ways_back, connected: Set.of(names) }
}

fn Wanderers.say(edit self, name: Str, line: Str) -> Text {
  if @connected.add(name) {
    _ = send(name, @ways_back.get(name) else panic("it has joined"))
  }

  reply = send(name, line)
  for season in Season.all {
    if reply.contains("You're ready. The {season.name}") { @told_ready.add((name, season)) }
  }

  reply
}

fn Wanderers.move(edit self) {
  name = @rng.choice(@ways_back.keys()) else panic("there are two households")
  match @rng.below(40) {
    0 => {
      kill()
      for other in replace(edit @connected, Set()) { close(other) }
      start([])
    }
    1..=4 => {
      _ = @say(name, "quit")
      close(name)
      _ = @connected.swap_remove(name)
    }
    5..=6 => _ = @say(name, "look")
    7..=14 => _ = @say(name, "ready\nready\nready")
    else => wait(@rng.between(1, 10) * 100ms)
  }
}

// This reads the disk, since a household that came to look would hold the season up.
fn saved_date() -> Int {
  scenarios.stored_rows("today").first()?.value.to_int() else Int(calendar.first_autumn)
}

test "no season ends before its shortest time, whatever players do" {
  seed = each(0..4)
  with_options("", () => {
    var began = Clock.monotonic(), date = saved_date(), wanderers = Wanderers(seed)
    for _ in 0..300 {
      before_move = Clock.monotonic()
      wanderers.move()
      if saved_date() == date { continue }
      date += 1
      expect saved_date() == date
      expect Clock.monotonic() - began >= 9s
      began = before_move
    }

    expect date >= Int(calendar.first_autumn) + 4
  })
}

// No season runs out of time here, so whoever is connected at its end has said `ready` too.
test "a household lives through just the seasons that it was ready for, however it comes and goes" {
  seed = each(0..4)
  with_options("--shortest 2s", () => {
    var date = calendar.first_autumn, wanderers = Wanderers(seed)
    for _ in 0..200 {
      wanderers.move()
      if saved_date() == Int(date) { continue }
      opening = capitalized(calendar.describe(calendar.next(date)))
      told = scenarios.stored_rows("news").filter(row => row.value.contains("{opening}."))
      for name in wanderers.ways_back.keys() {
        was_ready = wanderers.told_ready.swap_remove((name, calendar.season(date)))
        has_just_joined = date == calendar.first_autumn
        expect told.any(row => row.key.contains(name)) == (was_ready or has_just_joined)
      }

      date = calendar.next(date)
    }

    expect Int(date) >= Int(calendar.first_autumn) + 4
  })
}
