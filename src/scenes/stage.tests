// Helpers for scenes, which are tests that run the real main on a simulated network, disk and
// clock.
import random { Rng }
import server/rules
import server/saved_state
import server/scenarios { close, start, wait, write_bytes }
import ../ash
import ../main { run_main }
import ../refusal { Refusal }
import ../state { database, State }

// ## Starting the server

pub fn with_options(options: Str, scenario: fn()) { run_main(options, autostart: true, scenario) }

pub fn with_server(scenario: fn()) { with_options("--shortest 0s", scenario) }

// Saves a village before the server starts. Each of `players` then enters, on a connection of the
// same name, so their keys have to be "key".
pub fn with_village(
  settle: fn(edit State, edit Rng) fails Refusal,
  players: [Str],
  scenario: fn(),
) {
  run_main("", autostart: false, () => {
    scenarios.main_host().run_function(() => save_village(settle) catch _ { panic("not saved") })
    start([])
    for name in players { enter(name, "enter {name} key") }
    scenario()
  })
}

fn save_village(settle: fn(edit State, edit Rng) fails Refusal) {
  with saved_state.Store = database.open_in("data") {
    database.change(rules.no_caller(), (state, _) => {
      var rng = random.new(1)
      settle(edit state, edit rng)
    })
  }
}

// Ash has entered the village of ash.tests, and cut up c1.
pub fn with_scraps_to_sew(scenario: fn()) {
  with_village(ash.settle, ["ash"], () => {
    for line in ["undress flo", "cutup c1"] { _ = send("ash", line) }
    scenario()
  })
}

// ## Playing

// Sends a line on the named connection, which stays open, and returns what arrives.
pub fn send(connection: Str, line: Str) -> Text {
  write_bytes(connection, "{line}\n", 2s).bytes().utf8_lossy().trim_end()
}

pub fn receive(connection: Str) -> Text { write_bytes(connection, "", 2s).bytes().utf8_lossy() }

// Founds a household on a connection of the same name, and returns the line that re-enters it.
pub fn join(name: Str) -> Text {
  welcome = send(name, "join {name}")
  line = welcome.cut_text("to come back: ").1 else panic("not welcomed: {welcome}")
  line.cut('\n').0
}

fn enter(connection: Str, way_back: Str) {
  expect send(connection, way_back).contains("Welcome back, ")
}

// Ash and Birch, who are all that's connected, end that many seasons.
pub fn all_say_ready(seasons: Int) {
  for _ in 0..seasons {
    for name in ["ash", "birch"] { _ = send(name, "ready") }
    _ = receive("ash")
  }
}

// Returns the number of the first scrap in the bag, such as "s11".
pub fn first_in_bag(connection: Str) -> Text { send(connection, "bag").lines()[1].cut(' ').0 }

// ## Faults

// Stops the server by `kill` or `power_loss`, and starts it again. That connection, which was open,
// is then made afresh and enters its household.
pub fn return_after(crash: fn(), connection: Str, way_back: Str) {
  crash()
  close(connection)
  start([])
  enter(connection, way_back)
}

// A test that calls this runs many times, each with a different crash, power loss or disk fault.
pub fn send_through_faults(connection: Str, line: Str) -> Text {
  reply = simulate(() => send(connection, line))

  // An unconfirmed change may still be on its way to a slow disk, and mustn't land between two
  // looks.
  wait(5s)
  reply
}
