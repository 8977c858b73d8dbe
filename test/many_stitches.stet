// Stitches two sleeves that 50,000 different children have each worn. Then it stitches another
// scrap to its own offcut 600 times, which a player can do without end.
import server/rules
import server/saved_state
import /src/changes
import /src/cloth { Wearer }
import /src/names { ClothId, CoatId }
import /src/state { database, State }
import ./support/village { Client }

const wearers_each = 50_000
const seasons = 100

fn add_wearers(edit state: State, id: ClothId) {
  var scrap = state.scraps.get(id) else panic("its coat was cut up")
  for _ in 0..wearers_each {
    scrap.cloth.record(state.today, :worn(Wearer { child: state.new_child_id(), name: "Somebody" }))
  }

  state.scraps.put(id, scrap)
}

// Leaves a front and a back in the bag as s1 and s2, and the two sleeves as s3 and s4.
fn save_village() {
  with saved_state.Store = database.open_in("data") {
    _ = changes.save(:arrival("ash", "key"))
    eldest = database.state().household("ash").children[0].name
    _ = changes.save(:command("ash", :undress(eldest)))
    _ = changes.save(:command("ash", :cut_up(CoatId(1))))
    for number in [3, 4] {
      database.change(rules.no_caller(), (state, _) => add_wearers(edit state, ClothId(number)))
    }
  }
}

// A patch leaves the first offcut, and from then on each stitch leaves the next.
fn stitch_offcuts(edit client: Client) {
  panels = client.exchange("coat c3", "holed")
  holed = panels.lines().first_where(row => row.ends_with("holed")) else panic("c3 has holes")
  var reply = client.exchange("patch c3 {holed.cut(' ').0} s2", "You patch")
  for _ in 0..seasons {
    _ = client.exchange("ready", "is ending.")
    for edge in ["end", "side", "end", "side", "end", "side"] {
      offcut = reply.cut_text("To your bag: ").1?.cut('.').0.words().last()
        else panic("no offcut in: {reply}")
      reply = client.exchange("stitch s1 {offcut} {edge}", "You stitch")
    }
  }
}

fn main() {
  save_village()
  village.with_server(() => {
    var client = village.connect()
    _ = client.exchange("enter ash key", "Welcome back")
    _ = client.exchange("stitch s3 s4 side", "You stitch")
    stitch_offcuts(edit client)
  })

  village.with_server(() => {
    var client = village.connect()
    _ = client.exchange("enter ash key", "Welcome back")
    wearers = client.exchange("history s3", "Stitched to s4.").count("Worn by Somebody.")
    if wearers != 2 * wearers_each { panic("s3 lists {wearers} of its wearers") }
    stitches = client.exchange("history s1", "in the Ash rag bag").count("Stitched to")
    if stitches != 6 * seasons { panic("s1 tells of {stitches} stitches") }
  })
}
