// Checks that limits don't slow the built server's appends much, if nothing can be removed.
import net
import settings
import tasks
import ./client { Client, for_topics, random_value, verify, with_server }

// Gives every topic a group of that name, whose member then leaves.
fn add_group(port: net.Port, group: Str, origin: Str = "") {
  for request in for_topics(topic => "JOIN {topic} {group} m{origin}") {
    var member = Client(port)
    member.ask_all([request])
  }
}

// Returns how many appends one producer makes in a second, under those limits.
fn count_appends(edit producer: Client, limits: Str) -> Int {
  producer.ask_all(for_topics(topic => "RETAIN {topic} {limits}"))
  appends = List.filled_by(1000, i => "APPEND t{i % 100} k{i / 100} " + "v".repeat(100))
  start = Clock.monotonic()
  var count = 0
  while Clock.monotonic() - start < 1s {
    producer.ask_all(appends)
    count += appends.size
  }

  count * 1000 / (Clock.monotonic() - start).ms()
}

// The limits take turns, so that a busy machine slows them all alike.
fn check_rates(edit producer: Client, all_limits: [Str]) {
  var counts = Map<Text, Int>()
  for _ in 0..3 {
    for limits in ["- -"] + all_limits {
      counts.get_or_insert(limits, 0) += count_appends(edit producer, limits)
    }
  }

  verify(counts.values().all(it => it * 2 >= counts["- -"]), "limits keep half the rate: {counts}")
  for request in for_topics(topic => "PARTITIONS {topic}") {
    verify(producer.list(request).all(line => line.words().get(1) == "0"), "nothing is removed")
  }
}

fn check_nothing_to_remove(port: net.Port, edit producer: Client) {
  producer.ask_all(for_topics(topic => "CREATE {topic} 256"))
  for i in 0..20 { add_group(port, "idle{i}") }
  for key in 0..2048 {
    producer.ask_all(for_topics(topic => "APPEND {topic} k{key} v"))
  }

  // Either limit may be out of reach, or make every record due.
  check_rates(edit producer, ["100000000 -", "0 -", "- 1000000000", "- 0"])

  // The groups that hold the records may be the last of many to be looked at.
  for i in 0..60 { add_group(port, "busy{i}", origin: " end") }
  check_rates(edit producer, ["0 0"])
}

// Two equal crowds append, one of them to a topic with limits. It may have to wait in line, but has
// to keep at least half of its fair share.
fn check_rival_crowds(port: net.Port, edit operator: Client) {
  operator.ask_all(["CREATE t 1", "CREATE u 1", "RETAIN t 100000000 -"])
  value = random_value(500_000)
  end = Clock.monotonic() + 3s
  tasks.each_index(200, i => {
    var producer = Client(port)
    append = "APPEND {if i % 2 == 0 { "t" } else { "u" }} k {value}"
    while Clock.monotonic() < end { producer.ask_all([append]) }
  })

  (limited, unlimited) = (operator.measure("t").0, operator.measure("u").0)
  verify(limited * 3 >= unlimited, "limits keep half the share: {limited} to {unlimited}")
}

fn main() {
  port = settings.port("PORT") else panic("PORT isn't set")
  with_server(port, operator => check_nothing_to_remove(port, edit operator))
  with_server(port, operator => check_rival_crowds(port, edit operator))
}
