// Starting and stopping the real main. The tests of all that it does in between are in scenes/.
import server/scenarios
import ./scenes/stage { join, receive, with_server }

with scenarios

// It's here because no other module can name `main`.
pub fn run_main(options: Str, autostart: Bool, scenario: fn()) {
  arguments = "--listen 127.0.0.1:8090 {options}"
  scenarios.run(main, autostart: autostart, settings: arguments.words().list(), scenario)
}

test "when the server is told to stop, it says goodbye and exits with 0" {
  with_server(() => {
    _ = join("ash")
    since = scenarios.checkpoint()
    scenarios.send_sigterm()
    expect receive("ash") == "The village is closing for a while. Goodbye.\n\n"
    expect since.exit_codes() == [0]
  })
}

test "a negative shortest time is refused" {
  scenarios.run(main, autostart: false, () => {
    ended = scenarios.run_command("--listen 127.0.0.1:8090 --shortest -1s")
    expect ended.exit_code == 2
    expect ended.stderr.contains("--shortest has to be a length of time")
  })
}
