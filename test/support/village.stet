// Starts the built server, and plays it over real sockets.
import exec
import net
import settings

pub const households = 200

pub unique type Client {
  socket: net.Conn,
  unread: List<u8> = [],
  pub readonly way_back: Text = "",  // the line that enters its household again
}

// Reads one reply, which ends with an empty line, and leaves out the news before it.
fn Client.read_reply(edit self) -> Text {
  loop {
    if @unread.find_bytes("\n\n") is some(end) {
      text = @unread[..end].utf8_lossy()
      @unread.remove_range(0, end + 2)
      return text.lines().filter(line => not line.starts_with("* ")).join("\n")
    }

    @unread.extend(@socket.next() else panic("the server hung up"))
  }
}

pub fn Client.exchange(edit self, line: Str, expected: Str) -> Text {
  @send(line)
  @reply_to(line, expected)
}

fn Client.send(edit self, line: Str) { @socket.add("{line}\n".bytes) }

fn Client.reply_to(edit self, line: Str, expected: Str) -> Text {
  reply = @read_reply()
  if not reply.contains(expected) { panic("`{line}` got: {reply}") }
  reply
}

fn port() -> net.Port { settings.port("PORT") else panic("PORT isn't set") }

pub fn connect() -> Client {
  var client = Client { socket: net.connect("127.0.0.1", port()) }
  _ = client.read_reply()
  client
}

pub fn surname(number: Int) -> Text {
  letters = "abcdefghijklmnopqrstuvwxyz".char_list()
  "featherstoneha{letters[number / 26]}{letters[number % 26]}"
}

// Takes every cottage, and leaves each household connected.
pub fn fill() -> List<Client> {
  var clients = List<Client>()
  for number in 0..households {
    var client = connect()
    welcome = client.exchange("join {surname(number)}", "Welcome")
    client.way_back = (welcome.cut_text("to come back: ").1 else panic("no key")).cut('\n').0
    clients.push(client)
  }

  clients
}

// All say `ready` at once, so that the server can save those together.
pub fn pass_year(edit clients: List<Client>) {
  for _ in 0..4 {
    for edit client in clients { client.send("ready") }
    for edit client in clients { _ = client.reply_to("ready", "You're ready.") }
  }
}

// Runs `play` while the server is up.
pub fn with_server<E>(play: fn() fails E) {
  program = Env.get("PROGRAM") else panic("PROGRAM isn't set")
  command = exec.any_program(program, ["--listen", "127.0.0.1:{port()}", "--shortest", "0s"])
  :started(server) = exec.start(command, exec.Start { output: :pipe, error: :inherit })
    else panic("the server didn't start")
  if Exec.stream(server, :output)?.next() is none { panic("the server didn't start") }

  play()
  if exec.stop(server, :term, 10s) is not :exited(0) { panic("the server didn't stop cleanly") }
}
