// Has 200 producers mix large and small records for a minute, and then again with their partitions
// swapped. That's too slow for the gate, so run it by hand:
//
//     stet build && PROGRAM=$PWD/tmp/main PORT=7001 stet run slow/mixed_sizes.stet
import net
import settings
import tasks
import ../test/client { Client, random_value, verify, with_server }

fn produce(port: net.Port, appends: [Text], end: MonotonicTime) {
  var producer = Client(port)
  while Clock.monotonic() < end { producer.ask_all(appends) }
}

// The limit keeps about 10,000 records. Each bound is about a second's worth, or less.
fn watch(port: net.Port, end: MonotonicTime) {
  var operator = Client(port)
  while Clock.monotonic() < end and tasks.sleep(500ms) is :woke {
    (count, bytes) = operator.measure("t")
    verify(
      count < 100_000 and bytes < 30_000_000,
      "sizes level off, but t has {count} records of {bytes} bytes",
    )
  }
}

fn check_mix(port: net.Port, edit operator: Client, large_key: Str, small_key: Str) {
  operator.ask_all(["CREATE t 2", "RETAIN t - 1000000"])
  appends = ["APPEND t {large_key} {random_value(200_000)}"]
    + List<Text>.filled(200, "APPEND t {small_key} {random_value(100)}")
  end = Clock.monotonic() + 60s
  _ = tasks.all(
    () => watch(port, end),
    () => tasks.each_index(200, _ => produce(port, appends, end)),
  )
}

fn main() {
  port = settings.port("PORT") else panic("PORT isn't set")
  with_server(port, operator => check_mix(port, edit operator, "k4", "k0"))
  with_server(port, operator => check_mix(port, edit operator, "k0", "k4"))
}
