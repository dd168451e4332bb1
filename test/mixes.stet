// Has many producers send the built server a mix of records, and checks that removal keeps up.
import net
import random
import settings
import tasks
import ./client { Client, random_value, verify, with_server }

// Each of 200 producers sends the appends over and over, to a topic t with a limit of 1 MB. The
// backlog is appended before that limit is set.
pub fn check_mix(
  port: net.Port,
  partition_count: Int,
  appends: [Text],
  duration: Duration,
  backlog: [Text] = [],
) {
  with_server(port, operator => {
    operator.ask_all(["CREATE t {partition_count}"])
    for chunk in backlog.chunks(1000) { operator.ask_all(chunk) }
    before = operator.measure_each("t")
    operator.ask_all(["RETAIN t - 1000000"])

    end = Clock.monotonic() + duration
    _ = tasks.all(
      () => watch(port, before, end),
      () => tasks.each_index(200, _ => produce(port, appends, end)),
    )
  })
}

fn produce(port: net.Port, appends: [Text], end: MonotonicTime) {
  var producer = Client(port)
  while Clock.monotonic() < end { producer.ask_all(appends) }
}

// The limit keeps up to 10,000 records in a partition. What's allowed on top of that is less than a
// second's worth of appends.
fn watch(port: net.Port, before: [(Int, Int)], end: MonotonicTime) {
  var operator = Client(port)
  while Clock.monotonic() < end and tasks.sleep(200ms) is :woke {
    for partition, (count, bytes) in operator.measure_each("t") {
      is_level = count < before[partition].0 + 40_000 and bytes < before[partition].1 + 30_000_000
      verify(
        is_level,
        "partition {partition} levels off, but it has {count} records of {bytes} bytes",
      )
    }
  }
}

pub fn appends_of(key: Str, count: Size, size: Size) -> List<Text> {
  List<Text>.filled(count, "APPEND t {key} {random_value(size)}")
}

// Returns a batch of a large record and a run of small ones.
fn draw_mix(edit rng: random.Rng, large_key: Str, small_key: Str) -> List<Text> {
  appends_of(large_key, 1, 100_000 + rng.below(400_000))
    + appends_of(small_key, 100 + rng.below(200), 100 + rng.below(100))
}

// The two keys have different partitions. Either may come first, and either may have a backlog.
fn main() {
  port = settings.port("PORT") else panic("PORT isn't set")
  var rng = random.new(1)
  for (one, other) in [("k4", "k0"), ("k0", "k4")] {
    check_mix(port, 256, draw_mix(edit rng, one, other), 4s)
    check_mix(port, 2, appends_of(other, 200, 100), 4s, backlog: appends_of(one, 30_000, 10_000))
  }
}
