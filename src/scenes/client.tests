// What the scenes share to talk to the server. A scene is a test that runs the real main on a
// simulated network, disk and clock.
import codec
import random
import tasks
import server/scenarios { checkpoint, wait, write_bytes, write_bytes_until }

// Sends a request on the named connection, which stays open. Returns the reply without its last
// newline, or "" if there was none.
pub fn ask(connection: Str, request: Str) -> Text {
  write_bytes(connection, "{request}\n", 10s).bytes().utf8_lossy().trim_suffix("\n")
}

// Sends the requests without waiting in between, and returns the one-line reply to each.
pub fn ask_all(connection: Str, requests: [Text]) -> List<Text> {
  if requests.is_empty() { return [] }
  reply = write_bytes_until(connection, "{requests.join("\n")}\n", 5m, it => {
    it.bytes().count(byte => byte == '\n') >= requests.size
  })

  reply.bytes().utf8_lossy().lines().map(line => "{line}")
}

// Like `ask`, but leaves the times out of any records, since they depend on how long a scene takes.
pub fn ask_untimed(connection: Str, request: Str) -> Text {
  ask(connection, request)
    .lines()
    .map(line => {
      var words = line.split(' ').list()
      if line.starts_with("RECORD ") { _ = words.remove(3) }
      words.join(" ")
    })
    .join("\n")
}

// Like `ask`, but the server has to close the connection after its reply.
pub fn ask_last(connection: Str, request: Str) -> Text {
  reply = write_bytes(connection, "{request}\n", 10s)
  expect reply.is_closed()
  reply.bytes().utf8_lossy().trim_suffix("\n")
}

// ## Members

// Joins the group g, on a connection that's named after the member.
pub fn join(name: Str) { expect ask(name, "JOIN t g {name}").starts_with("OK ") }

pub fn notices(name: Str) -> Text { ask(name, "POLL 0 0") }

// Starts a long poll, and does something else a second later. Returns the poll's reply, which has
// to come promptly.
pub fn poll_during(name: Str, action: concurrent fn()) -> Text {
  since = checkpoint()
  (reply, _) = tasks.all(
    () => ask_untimed(name, "POLL 9 9000"),
    () => {
      wait(1s)
      action()
    },
  )
  expect checkpoint().at - since.at < 2000
  reply
}

// ## Records

pub fn random_value(edit rng: random.Rng, size: Size) -> Text {
  codec.base64(List.filled_by(size, _ => u8(rng.below(256)))).first_bytes(size)
}

// `place` is the record's topic, partition and offset, as READ takes them.
pub fn time_of(connection: Str, place: Str) -> Text {
  ask(connection, "READ {place} 1").words().get(5) else panic("a record has a time")
}

// Appends the records 10 ms apart or more, and returns their times.
pub fn append_timed(topic: Str, records: [Str]) -> List<Text> {
  records.map(record => {
    wait(10ms)
    place = ask("producer", "APPEND {topic} {record}").trim_prefix("OK ")
    time_of("producer", "{topic} {place}")
  })
}

// ## Partitions

// Returns the lines of the topic's PARTITIONS listing.
pub fn partitions(topic: Str) -> Text {
  ask("admin", "PARTITIONS {topic}").cut('\n').1 else panic("there's no such topic")
}

// The same, once removal has had the time that it's allowed.
pub fn after_removal(topic: Str) -> Text {
  wait(2s)
  partitions(topic)
}

pub data Extent { start: Int, end: Int, bytes: Int }

// Picks out the numbers in that listing, for each partition.
pub fn extents(listing: Str) -> List<Extent> {
  listing.lines().map(line => {
    [some(first), some(end), some(bytes)] =
      line.words().map(word => word.to_int())[1..4] else panic("not a partition: {line}")
    Extent { start: first, end, bytes }
  })
}
