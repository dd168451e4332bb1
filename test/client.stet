// What the scripts share to drive the built server. They need its path in PROGRAM.
// The test runner starts each script in an empty folder, and sets that and PORT.
import codec
import exec
import io
import net
import server/listener

const data_folder = "script-data"
const long_timeout = "5m"

pub unique type Client { socket: net.Conn, connection: listener.Connection }

pub fn Client.new(port: net.Port) -> Client {
  socket = net.connect("127.0.0.1", port)
  connection = listener.wrap_outgoing(socket.id(), 60s)
  Client { socket, connection }
}

fn Client.read_line(edit self) -> Text { @connection.read_line(1 << 20).utf8_lossy() }

pub fn Client.ask(edit self, request: Str) -> Text {
  @connection.send("{request}\n")
  @read_line()
}

pub fn Client.list(edit self, request: Str) -> List<Text> {
  header = @ask(request)
  count = header.trim_prefix("OK ").to_int() else panic("{request} gave {header}")
  List.filled_by(count, _ => @read_line())
}

// Sends the requests without waiting in between. Each has to get OK.
pub fn Client.ask_all(edit self, requests: [Text]) {
  @send_all(requests)
  @confirm(requests.size)
}

pub fn Client.send_all(edit self, requests: [Text]) {
  @connection.send(requests.join("\n") + "\n")
  @connection.flush()
}

pub fn Client.confirm(edit self, count: Size) {
  for _ in 0..count {
    reply = @read_line()
    if not reply.starts_with("OK") { panic("expected OK, but got {reply}") }
  }
}

// Appends to the topic "other", which no backlog may hold up. Returns the reply.
pub fn Client.append_promptly(edit self) -> Text {
  sent = Clock.monotonic()
  reply = @ask("APPEND other k v")
  waited = Clock.monotonic() - sent
  verify(reply.starts_with("OK "), "the other append is confirmed")
  verify(waited < 1s, "a backlog holds up no request for over a second, but one took {waited}")
  reply
}

// Returns each partition's number of kept records, and their size.
pub fn Client.measure_each(edit self, topic: Str) -> List<(Int, Int)> {
  @list("PARTITIONS {topic}").map(line => {
    [some(start), some(end), some(size)] =
      line.words().map(word => word.to_int())[1..4] else panic("not a partition: {line}")
    (end - start, size)
  })
}

// The same, for the whole topic.
pub fn Client.measure(edit self, topic: Str) -> (Int, Int) {
  partitions = @measure_each(topic)
  (partitions.sum(it => it.0), partitions.sum(it => it.1))
}

// Returns a request for each of the topics t0 to t99.
pub fn for_topics(request: fn(Text) -> Text) -> List<Text> {
  List.filled_by(100, i => request("t{i}"))
}

// Returns that many bytes that the store can't compress much.
pub fn random_value(size: Size) -> Text { codec.base64(Random.bytes(size)).first_bytes(size) }

pub fn verify(holds: Bool, what: Str) {
  if not holds { panic("expected that {what}") }
}

pub fn server_command(
  port: net.Port,
  data: Str = data_folder,
  session_timeout: Str = long_timeout,
) -> exec.Command {
  program = Env.get("PROGRAM") else panic("PROGRAM isn't set")
  exec.any_program(program, [
    "--listen",
    "127.0.0.1:{port}",
    "--data",
    data,
    "--session-timeout",
    session_timeout,
  ])
}

// Returns once the server is listening.
pub fn start_server(port: net.Port, session_timeout: Str = long_timeout) -> exec.Child {
  command = server_command(port, session_timeout: session_timeout)
  :started(server) = exec.start(command, exec.Start { output: :pipe, error: :inherit })
    else panic("the server didn't start")
  if Exec.stream(server, :output)?.next() is none { panic("the server didn't start") }
  server
}

// Runs the check against a new server, and then deletes its data.
pub fn with_server<E>(
  port: net.Port,
  session_timeout: Str = long_timeout,
  check: fn(edit Client) fails E,
) {
  server = start_server(port, session_timeout)
  var operator = Client(port)
  check(edit operator)
  verify(exec.stop(server, :term, 30s) is :exited(0), "the server stops cleanly")
  io.remove_tree(data_folder)
}
