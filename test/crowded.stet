// Plays the built server up to the most coats that a village can have, and restarts it.
//
// There are 2,400 pegs, but the pedlar only visits a household with fewer than three coats. So the
// last one to be visited ends with three at most, and has to sew its other nine.
import ./support/village { Client, households, surname }

const pegs = 12
const last = households - 1

// Returns the coats as they're typed, such as "c7".
fn coats_of(edit client: Client) -> List<Text> {
  rows =
    client.exchange("look", "household").cut_text("Weak panels\n").1.map(text => copy text) else ""
  rows.lines().map(row => copy row.cut(' ').0)
}

// Returns the line that accepts the offer.
fn offer(edit giver: Client, coat: Str, taker: Int) -> Text {
  reply = giver.exchange("give {coat} {surname(taker)}", "would give")
  "accept {reply.trim_prefix("Offer ").cut(':').0}"
}

// Each autumn, the households that aren't full yet hand every coat to the first of them, so the
// pedlar keeps calling.
fn fill_pegs(edit clients: List<Client>) {
  var taker = 0
  while taker < last {
    var held = coats_of(edit clients[taker]).size
    for giver in reverse taker + 1..households {
      for coat in coats_of(edit clients[giver]) {
        if giver <= taker { break }
        acceptance = offer(edit clients[giver], coat, taker)
        _ = clients[taker].exchange(acceptance, "is accepted")
        held += 1
        if held == pegs {
          taker += 1
          held = coats_of(edit clients[taker]).size
        }
      }
    }

    village.pass_year(edit clients)
  }

  // The last household reaches three, and then the pedlar has nobody to visit.
  for _ in 0..4 { village.pass_year(edit clients) }
}

// `rank` is 0 for the eldest.
fn child_of(edit client: Client, rank: Int) -> Text {
  client.exchange("look", "household").lines()[2 + rank].cut(' ').0
}

// The panels of the coat that a household's eldest arrived in.
fn first_panels(household: Int) -> List<Text> {
  List.filled_by(4, i => "s{12 * household + i + 1}")
}

// Ten households cut that coat up, and the taker gets all 40 panels.
fn fill_bag(edit clients: List<Client>, taker: Int, first_giver: Int) {
  for giver in first_giver..first_giver + 10 {
    eldest = child_of(edit clients[giver], 0)
    _ = clients[giver].exchange("undress {eldest}", "hangs up")
    _ = clients[giver].exchange("cutup c{3 * giver + 1}", "You cut up")
    for scrap in first_panels(giver) {
      _ = clients[giver].exchange("donate {scrap}", "is in the village basket")
      _ = clients[taker].exchange("pick {scrap}", "is in your bag")
    }
  }
}

// Waits for new evenings, and for a cousin who is small enough. One comes at least every 11 years.
fn sew_for_youngest(edit clients: List<Client>, scraps: [Text], expected: Str) {
  for _ in 0..11 {
    village.pass_year(edit clients)
    youngest = child_of(edit clients[last], 2)
    reply = clients[last].exchange("sew {youngest} {scraps.join(" ")}", "")
    if reply.contains(expected) { return }
    if not reply.ends_with("cm of cloth.") { panic("`sew` got: {reply}") }
  }

  panic("no child was ever small enough")
}

fn count_coats(listing: Str) -> Int {
  listing.lines()[2..].sum(row => row.words().get(1)?.to_int() else panic("no count in: {row}"))
}

fn main() {
  var listing = "", way_back = ""
  village.with_server(() => {
    var clients = village.fill()
    way_back = clients[0].way_back
    fill_bag(edit clients, last, first_giver: 0)
    fill_bag(edit clients, 0, first_giver: 10)  // This gives `suggest` the most to search.
    fill_pegs(edit clients)
    for giver in 0..9 {
      sew_for_youngest(edit clients, first_panels(giver), "You sew")
    }

    sew_for_youngest(edit clients, first_panels(9), "has no peg for another coat")

    spare = coats_of(edit clients[last])[0]
    acceptance = offer(edit clients[last], spare, 0)
    _ = clients[0].exchange(acceptance, "has no peg for another coat")
    for edit client in clients {
      coat = coats_of(edit client)[0]
      _ = client.exchange("suggest", " could ")
      _ = client.exchange("suggest {coat}", " fit")
    }

    listing = clients[0].exchange("village", "The village")
    if count_coats(listing) != 2400 { panic("the village has {count_coats(listing)} coats") }
  })

  village.with_server(() => {
    var client = village.connect()
    _ = client.exchange(way_back, "Welcome back")
    _ = client.exchange("village", listing)
  })
}
