// Several connections act at once, and `simulate` tries their tasks in many orders.
import tasks
import server/scenarios { wait }
import ./stage { first_in_bag, join, receive, send, with_scraps_to_sew, with_server }

with scenarios

test "when several players ask for one name at once, only one gets it" {
  with_server(() => {
    replies = simulate(only: [], () => tasks.map_index(3, i => send("client-{i}", "JOIN Bramble")))
    expect replies.count(reply => reply.contains("Welcome, Bramble.")) == 1
    expect replies.count(reply => reply.ends_with("No: a household already has that name.")) == 2
  })
}

test "players who are all ready at once end just one season" {
  with_server(() => {
    names = ["bramble", "thistle", "nettle"]
    for name in names { _ = join(name) }
    _ = simulate(only: [], () => tasks.map(names, name => send(name, "ready")))
    wait(5s)
    expect send("nettle", "look").contains("in the winter of year 1")
  })
}

test "a coat that's offered to two neighbours goes to just one, if both accept at once" {
  with_server(() => {
    for name in ["bramble", "thistle", "nettle"] { _ = join(name) }
    takers = ["thistle", "nettle"]
    for name in takers { _ = send("bramble", "give c3 {name}") }
    expect receive("nettle").starts_with("* Offer 2: Bramble would give c3 to Nettle.")

    replies = simulate(only: [], () => tasks.map_index(2, i => send(takers[i], "accept {i + 1}")))
    expect replies.count(reply => reply.contains("is accepted.")) == 1
    expect replies.count(reply => reply.contains("isn't open.")) == 1
  })
}

test "a scrap in the basket goes to just one of the households that pick it at once" {
  with_server(() => {
    names = ["bramble", "thistle", "nettle"]
    for name in names { _ = join(name) }
    _ = send("bramble", "cutup c3")
    scrap = first_in_bag("bramble")
    _ = send("bramble", "donate {scrap}")

    replies = simulate(only: [], () => tasks.map(names, name => send(name, "pick {scrap}")))
    expect replies.count(reply => reply == "{scrap} is in your bag.") == 1
    for i, name in names {
      expect send(name, "bag").contains("\n{scrap} ") == (replies[i] == "{scrap} is in your bag.")
    }
  })
}

test "when two connections of a household sew at once, only one gets its last evening" {
  with_server(() => {
    _ = send("second", join("bramble"))
    for line in ["letout", "takein", "letout", "takein", "letout"] {
      _ = send("bramble", "{line} c1 hem 1")
    }

    connections = ["bramble", "second"]
    replies =
      simulate(only: [], () => tasks.map(connections, name => send(name, "letout c2 hem 1")))
    expect replies.count(reply => reply.ends_with("0 evenings left.")) == 1
    expect replies.count(reply => reply == "No: you have no evenings left this season.") == 1
  })
}

test "when two connections sew the same scraps at once, only one coat is made" {
  with_scraps_to_sew(() => {
    _ = send("second", "enter ash key")
    jobs = [("ash", "una"), ("second", "elsie")]
    replies = simulate(
      only: [],
      () => tasks.map(jobs, ((connection, child)) => send(connection, "sew {child} s1 s2 s3 s4")),
    )
    expect replies.count(reply => reply.starts_with("You sew c7 ")) == 1
    expect replies.count(reply => reply == "No: s1 isn't in your bag.") == 1
  })
}

test "when three connections stitch or donate the same scrap at once, only one gets it" {
  with_scraps_to_sew(() => {
    for connection in ["second", "third"] { _ = send(connection, "enter ash key") }
    jobs = [("ash", "stitch s3 s4 side"), ("second", "stitch s1 s4 side"), ("third", "donate s4")]
    replies =
      simulate(only: [], () => tasks.map(jobs, ((connection, line)) => send(connection, line)))
    expect replies.count(reply => not reply.starts_with("No:")) == 1
    expect replies.count(reply => reply == "No: s4 isn't in your bag.") == 2
  })
}
