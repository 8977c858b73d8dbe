// Fills the built server's village, and has every household play two years on a real socket.
import exec
import net
import settings

const households = 200

// Reads one reply, which ends with an empty line, and leaves out the news around it.
fn read_reply(client: net.Conn) -> Text {
  var received = List<u8>()
  while not received.contains("\n\n") {
    received.extend(client.next() else panic("the server hung up"))
  }

  received.utf8_lossy().lines().filter(line => not line.starts_with("* ")).join("\n")
}

fn exchange(client: net.Conn, line: Str, expected: Str) {
  client.add("{line}\n".bytes)
  reply = read_reply(client)
  if not reply.contains(expected) { panic("`{line}` got: {reply}") }
}

fn connect(port: net.Port) -> net.Conn {
  client = net.connect("127.0.0.1", port)
  _ = read_reply(client)
  client
}

fn surname(number: Int) -> Text {
  letters = "abcdefghijklmnopqrstuvwxyz".char_list()
  "featherstoneha{letters[number / 26]}{letters[number % 26]}"
}

fn main() {
  program = Env.get("PROGRAM") else panic("PROGRAM isn't set")
  port = settings.port("PORT") else panic("PORT isn't set")
  command = exec.any_program(program, ["--listen", "127.0.0.1:{port}"])
  :started(server) = exec.start(command, exec.Start { output: :pipe, error: :inherit })
    else panic("the server didn't start")
  if Exec.stream(server, :output)?.next() is none { panic("the server didn't start") }

  var clients = List<net.Conn>()
  for number in 0..households {
    client = connect(port)
    exchange(client, "join {surname(number)}", "Welcome")
    clients.push(client)
  }

  exchange(connect(port), "join latecomer", "No: every cottage")
  exchange(connect(port), "x".repeat(257), "No: that line is too long.")
  for number, client in clients {
    exchange(client, "suggest", "could wear")
    exchange(client, "cutup c{3 * number + 3}", "You cut up")
  }

  for _ in 0..8 {
    for client in clients { exchange(client, "ready", "You're ready.") }
  }

  exchange(clients[0], "village", "in the autumn of year 3")
  if exec.stop(server, :term, 10s) is not :exited(0) { panic("the server didn't stop cleanly") }
}
