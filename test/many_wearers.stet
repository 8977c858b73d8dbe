// Stitches two sleeves that 50,000 different children have each worn. Then it stitches the result
// to its own offcut, over and over, until it's too worn.
import random
import server/rules
import server/saved_state
import /src/changes
import /src/cloth { Wearer }
import /src/households
import /src/names { ClothId, CoatId }
import /src/state { database, State }
import ./support/village { Client }

const wearers_each = 50_000

fn add_wearers(edit state: State, id: ClothId) {
  var scrap = state.scraps.get(id) else panic("its coat was cut up")
  for _ in 0..wearers_each {
    scrap.cloth.record(state.today, :worn(Wearer { child: state.new_child_id(), name: "Somebody" }))
  }

  state.scraps.put(id, scrap)
}

// Leaves a back in the bag as s2, and the two sleeves as s3 and s4. With this seed, the back is the
// most worn of those, at 40%.
fn save_village() {
  with saved_state.Store = database.open_in("data") {
    database.change(rules.no_caller(), (state, _) => {
      var rng = random.new(1)
      households.found(edit state, "ash", "key", edit rng)
    })

    eldest = database.state().household("ash").children[0].name
    _ = changes.save(:command("ash", :undress(eldest)))
    _ = changes.save(:command("ash", :cut_up(CoatId(1))))
    for number in [3, 4] {
      database.change(rules.no_caller(), (state, _) => add_wearers(edit state, ClothId(number)))
    }
  }
}

// Each stitch leaves an offcut for the next, and 11 of them take the cloth from 40% worn to 95%.
fn stitch_offcuts(edit client: Client) {
  var scrap = "s2"
  for done in 0..11 {
    _ = client.exchange("ready", "is ending.")
    edge = if done % 2 == 0 { "side" } else { "end" }
    reply = client.exchange("stitch s3 {scrap} {edge}", "You stitch")
    scrap = reply.cut_text("To your bag: ").1?.cut('.').0 else panic("no offcut in: {reply}")
  }

  _ = client.exchange("stitch s3 {scrap} end", "No: s3 is too worn to stitch.")
}

fn main() {
  save_village()
  village.with_server(() => {
    var client = village.connect()
    _ = client.exchange("enter ash key", "Welcome back")
    _ = client.exchange("stitch s3 s4 side", "You stitch")
    stitch_offcuts(edit client)
  })

  village.with_server(() => {
    var client = village.connect()
    _ = client.exchange("enter ash key", "Welcome back")
    told = client.exchange("history s3", "Stitched to s4.")
    wearers = told.count("Worn by Somebody.")
    if wearers != 2 * wearers_each { panic("s3 lists {wearers} of its wearers") }
    stitches = told.count("Stitched to")
    if stitches != 12 { panic("s3 tells of {stitches} stitches") }
  })
}
