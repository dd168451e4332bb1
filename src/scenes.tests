// Helpers for the tests that run the real main on a simulated network, disk and clock.
import server/scenarios { write_bytes, write_bytes_until }

pub const arguments: List<Str> = ["--listen", "127.0.0.1:8090"]

// Sends a request on the named connection, which stays open. Returns the reply without its last
// newline, or "" if there was none.
pub fn ask(connection: Str, request: Str) -> Text {
  write_bytes(connection, "{request}\n", 10s).bytes().utf8_lossy().trim_suffix("\n")
}

// Sends the requests without waiting in between, and returns the one-line reply to each.
pub fn ask_all(connection: Str, requests: [Text]) -> List<Text> {
  if requests.is_empty() { return [] }
  reply = write_bytes_until(connection, "{requests.join("\n")}\n", 5m, it => {
    it.bytes().count(byte => byte == '\n') >= requests.size
  })

  reply.bytes().utf8_lossy().lines().map(line => "{line}")
}

// Like `ask`, but leaves the times out of any records, since they depend on how long a scene takes.
pub fn ask_untimed(connection: Str, request: Str) -> Text {
  ask(connection, request)
    .lines()
    .map(line => {
      var words = line.split(' ').list()
      if line.starts_with("RECORD ") { _ = words.remove(3) }
      words.join(" ")
    })
    .join("\n")
}

// Like `ask`, but the server has to close the connection after its reply.
pub fn ask_last(connection: Str, request: Str) -> Text {
  reply = write_bytes(connection, "{request}\n", 10s)
  expect reply.is_closed()
  reply.bytes().utf8_lossy().trim_suffix("\n")
}
