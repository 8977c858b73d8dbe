// Fills the built server's village, and has every household play two years on a real socket.
import ./support/village

fn main() {
  village.with_server(() => {
    var clients = village.fill(), latecomer = village.connect(), rambler = village.connect()
    _ = latecomer.exchange("join latecomer", "No: every cottage")
    _ = rambler.exchange("x".repeat(257), "No: that line is too long.")
    for number in 0..clients.size {
      _ = clients[number].exchange("suggest", "could wear")
      _ = clients[number].exchange("cutup c{3 * number + 3}", "You cut up")
    }

    for _ in 0..2 { village.pass_year(edit clients) }
    _ = clients[0].exchange("village", "in the autumn of year 3")
  })
}
