// Runs the built server on real sockets.
import exec
import net
import settings

// Reads one reply, which ends with an empty line.
fn read_reply(client: net.Conn) -> Text {
  var reply = List<u8>()
  while not reply.ends_with("\n\n") { reply.extend(client.next() else panic("the server hung up")) }
  reply.utf8_lossy()
}

fn main() {
  program = Env.get("PROGRAM") else panic("PROGRAM isn't set")
  port = settings.port("PORT") else panic("PORT isn't set")
  command = exec.any_program(program, ["--listen", "127.0.0.1:{port}"])
  :started(server) = exec.start(command, exec.Start { output: :pipe, error: :inherit })
    else panic("the server didn't start")
  if Exec.stream(server, :output)?.next() is none { panic("the server didn't start") }

  client = net.connect("127.0.0.1", port)
  _ = read_reply(client)
  client.add("join bramble\n".bytes)
  if not read_reply(client).starts_with("Welcome, Bramble.") { panic("not welcomed") }

  if exec.stop(server, :term, 10s) is not :exited(0) { panic("the server didn't stop cleanly") }
}
