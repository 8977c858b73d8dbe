// Opens the most offers that a village can have, and wears a hole in every coat that they name.
import ./support/village { households }

fn first_coat(household: Int) -> Text { "c{3 * (household % households) + 1}" }

fn main() {
  village.with_server(() => {
    var clients = village.fill()
    for number in 0..households {
      edit client = clients[number]
      listing = client.exchange("look", "household")
      youngest = listing.lines()[4].cut(' ').0
      _ = client.exchange("dress {youngest} {first_coat(number)}", "is wearing")
      for step in 1..=10 {
        _ = client.exchange("ask {first_coat(number + step)}", " asks ")
      }
    }

    // A first coat has a panel that's 85% worn. In two years, any youngest child wears that
    // through, and none outgrows the coat.
    for _ in 0..2 { village.pass_year(edit clients) }
    for edit client in clients {
      _ = client.exchange("offers", "You have no offers open.")
      heard = client.exchange("news", "Autumn of year 3.")
      if heard.count("has a new hole.") != 20 { panic("not told once of each lapse: {heard}") }
    }
  })
}
