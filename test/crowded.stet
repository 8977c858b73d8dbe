// Plays the built server up to the most coats that a village can have, and restarts it.
//
// There are 2,400 pegs, but the pedlar only visits a household with fewer than three coats. So the
// last one to be visited ends with three at most, and the ceiling is 199 x 12 + 3 = 2,391.
import ./support/village { Client, households, surname }

const pegs = 12
const last = households - 1

// Returns the coats as they're typed, such as "c7".
fn coats_of(edit client: Client) -> List<Text> {
  rows =
    client.exchange("look", "household").cut_text("Weak panels\n").1.map(text => copy text) else ""
  rows.lines().map(row => copy row.cut(' ').0)
}

// Returns the line that accepts the offer.
fn offer(edit giver: Client, coat: Str, taker: Int) -> Text {
  reply = giver.exchange("give {coat} {surname(taker)}", "would give")
  "accept {reply.trim_prefix("Offer ").cut(':').0}"
}

// Each autumn, the households that aren't full yet hand every coat to the first of them, so the
// pedlar keeps calling.
fn fill_pegs(edit clients: List<Client>) {
  var taker = 0
  while taker < last {
    var held = coats_of(edit clients[taker]).size
    for giver in reverse taker + 1..households {
      for coat in coats_of(edit clients[giver]) {
        if giver <= taker { break }
        acceptance = offer(edit clients[giver], coat, taker)
        _ = clients[taker].exchange(acceptance, "is accepted")
        held += 1
        if held == pegs {
          taker += 1
          held = coats_of(edit clients[taker]).size
        }
      }
    }

    village.pass_year(edit clients)
  }

  // The last household reaches three, and then the pedlar has nobody to visit.
  for _ in 0..4 { village.pass_year(edit clients) }
}

fn count_coats(listing: Str) -> Int {
  listing.lines()[2..].sum(row => row.words().get(1)?.to_int() else panic("no count in: {row}"))
}

fn main() {
  var listing = "", way_back = ""
  village.with_server(() => {
    var clients = village.fill()
    way_back = clients[0].way_back
    fill_pegs(edit clients)

    spare = coats_of(edit clients[last])[0]
    acceptance = offer(edit clients[last], spare, 0)
    _ = clients[0].exchange(acceptance, "has no peg for another coat")
    for edit client in clients {
      coat = coats_of(edit client)[0]
      _ = client.exchange("suggest", " could ")
      _ = client.exchange("suggest {coat}", " fit")
    }

    listing = clients[0].exchange("village", "The village")
    if count_coats(listing) != 2391 { panic("the village has {count_coats(listing)} coats") }
  })

  village.with_server(() => {
    var client = village.connect()
    _ = client.exchange(way_back, "Welcome back")
    _ = client.exchange("village", listing)
  })
}
