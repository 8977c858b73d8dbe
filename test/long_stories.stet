// A season's end rewrites every coat that's being worn, with its whole story. This ends a season in
// a village whose stories come to 80 MB, which is more than a store allows one change by default.
//
// Players get there by handing a coat down for thousands of years, and cutting it into patches.
// That takes minutes, so here a few wearers with enormous names stand in for all of those children.
import server/rules
import server/saved_state
import /src/changes
import /src/cloth { Wearer }
import /src/names { Surname }
import /src/state { database, State }
import ./support/village

const storied_households = 10

// Each of a new household's two worn coats gains 1 MB of story in each of its four panels.
fn lengthen_stories(edit state: State, name: Surname) {
  for child in state.household(name).children {
    var coat = state.coat_on(child) else continue
    for _ in 0..100 {
      coat.put_on(Wearer { child: state.new_child_id(), name: "x".repeat(10_000) }, state.today)
    }

    coat.put_on(child.as_wearer(name), state.today)
    state.put_coat(coat)
  }
}

fn main() {
  with saved_state.Store = database.open_in("data") {
    for number in 0..storied_households {
      name = Surname.of(village.surname(number)) else panic("not a surname")
      _ = changes.save(:arrival(name, "key"))
      database.change(rules.no_caller(), (state, _) => lengthen_stories(edit state, name))
    }
  }

  village.with_server(() => {
    var client = village.connect()
    _ = client.exchange("join bramble", "Welcome")
    _ = client.exchange("ready", "The autumn is ending.")
    _ = client.exchange("look", "in the winter of year 1")
  })

  village.with_server(() => {
    var client = village.connect()
    _ = client.exchange("join thistle", "Welcome")
    _ = client.exchange("look", "in the winter of year 1")
  })
}
