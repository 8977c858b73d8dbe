// Coats that are let out while they're on offer.
import tasks
import server/scenarios { kill, write_bytes }
import ../ash
import ../cloth { Cm }
import ../names { Surname }
import ../state { State }
import ./stage { receive, return_after, send, with_village }

with scenarios

// Birch's c5 is 54 cm long, with that much folded into the hem. Ash has c1, and Cedar has no coat.
fn settle_with_fold(edit state: State, folded: Cm) {
  for name in ["ash", "birch", "cedar"] {
    ash.add_household(edit state, Surname(name), [("flo", 44, ash.flo)])
  }

  ash.add_coat(edit state, 1, ash.flo, ash.flo, [0; 4])
  ash.add_coat(edit state, 5, ash.size(54, 36, 44), ash.size(54 + folded, 36, 44), [0; 4], "birch")
}

fn with_folded_hem(folded: Cm, scenario: fn()) {
  with_village(
    (state, _) => settle_with_fold(edit state, folded),
    ["ash", "birch", "cedar"],
    scenario,
  )
}

test "every offer of a coat lapses when it's let out for good" {
  (maker, offer) = each(("ash", "swap c1 c5"), ("birch", "give c5 ash"), ("birch", "swap c5 c1"))
  with_folded_hem(9, () => {
    _ = send(maker, offer)
    _ = send("cedar", "ask c5")
    for name in ["ash", "birch"] { _ = receive(name) }
    [first, second] = [1, 2].map(id => "* Offer {id} is off, as c5 has been let out for good.\n")
      else panic("there are two offers")
    expect send("birch", "letout c5 hem 2") + "\n"
      == "The length of c5 is now 56 cm, with 7 cm folded in. 5 evenings left.\n\n{first}{second}"
    expect receive("ash") == first and receive("cedar") == second

    taker = if maker == "ash" { "birch" } else { "ash" }
    expect send(taker, "accept 1") == "No: offer 1 isn't open."
    return_after(kill, taker, "enter {taker} key")
    expect send(taker, "accept 1") == "No: offer 1 isn't open."
  })
}

test "a `letout` that's refused leaves an offer open" {
  with_folded_hem(9, () => {
    _ = send("ash", "swap c1 c5")
    for _ in 0..6 { _ = send("birch", "takein c5 cuffs 1") }
    _ = receive("birch")
    expect send("birch", "letout c5 hem 10") == "No: there's only 9 cm folded into the hem."
    expect send("birch", "letout c5 hem 2") == "No: you have no evenings left this season."
    expect send("birch", "accept 1").starts_with("Offer 1 is accepted.")
  })
}

test "a `letout` that can be undone leaves an offer open" {
  with_folded_hem(8, () => {
    _ = send("ash", "swap c1 c5")
    _ = receive("birch")
    expect send("birch", "letout c5 hem 2").ends_with("5 evenings left.")
    expect receive("ash") == ""
    expect send("birch", "accept 1").starts_with("Offer 1 is accepted.")
    _ = receive("ash")
    expect send("ash", "takein c5 hem 2").starts_with("The length of c5 is now 54 cm")
  })
}

test "when a coat is accepted and let out for good at once, only one of those happens" {
  with_folded_hem(9, () => {
    _ = send("birch", "give c5 ash")
    _ = receive("ash")
    jobs = [("ash", "accept 1"), ("birch", "letout c5 hem 2")]

    // Tasks that resume late can make a save take longer than `send` waits.
    replies = simulate(only: [], () => tasks.map(jobs, ((connection, line)) => {
      write_bytes(connection, "{line}\n", 1m).bytes().utf8_lossy()
    }))

    is_accepted = replies[0].contains("Offer 1 is accepted.")
    expect replies[1].contains("The length of c5 is now 56 cm") != is_accepted
    (owner, length) = if is_accepted { ("Ash", 54) } else { ("Birch", 56) }
    seen = send("cedar", "coat c5")
    expect seen.contains("is the {owner} household's") and seen.contains("length  {length} cm")
  })
}
