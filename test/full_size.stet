// Takes the built server through a real kill, and then through each kind of request with the most
// partitions, the largest records and a crowd of members.
import exec
import net
import settings
import tasks
import ./client { Client, start_server, verify }

const partition_count = 256
const max_value_size = 512 << 10
const record_count = 100_000
const member_count = 300

// Record i has the value i, and one of a thousand keys.
fn produce(port: net.Port) {
  var producer = Client(port)
  verify(producer.ask("CREATE t {partition_count}") == "OK", "a topic is created")
  for first in 0..record_count by 1000 {
    producer.ask_all(List.filled_by(1000, i => "APPEND t k{i} {first + i}"))
  }
}

fn check_order(port: net.Port) {
  var consumer = Client(port), counts = Map<Text, Int>()
  verify(consumer.ask("JOIN t readers ann").starts_with("OK "), "a member joins")
  verify(consumer.list("POLL 0 0").size == partition_count, "a lone member owns every partition")
  loop {
    lines = consumer.list("POLL 10000 0")
    if lines.is_empty() { break }
    for line in lines {
      ["RECORD", _, _, _, key, value] = line.words().list() else panic("not a record: {line}")
      verify(value.to_int()?.floor_div(1000) == (counts.get(key) else 0), "{key} keeps its order")
      counts.increment(key)
    }
  }

  verify(counts.values().sum() == record_count, "every confirmed record is read")
}

// This group is never forgotten, so check_removal also shows that it holds none of the history.
fn check_join_at_end(port: net.Port) {
  var member = Client(port)
  verify(member.ask("JOIN t tail ann end").starts_with("OK "), "a member joins at the end")
  verify(member.list("POLL 10000 0").size == partition_count, "it's assigned all, with no records")
  verify(member.list("GROUPS t").has("tail 0 1 settled"), "its group has no lag")
}

fn check_largest_records(port: net.Port) {
  var client = Client(port)
  record = "k".repeat(1024) + " " + "v".repeat(max_value_size)
  verify(client.ask("CREATE large 1") == "OK", "a topic is created")
  for i in 0..20 {
    verify(client.ask("APPEND large {record}") == "OK 0 {i}", "the largest fits")
  }

  lines = client.list("READ large 0 0 10000")
  verify(lines.size == 2 and lines.all(line => line.ends_with(record)), "it's read back whole")
  verify(client.ask("APPEND large {record}v") == "ERR bad", "a larger one is refused")
}

// Has every member release what it's asked to, and returns how many partitions they were asked for.
fn settle(edit members: List<Client>) -> Int {
  var released = 0
  for edit member in members {
    for line in member.list("POLL 0 0") {
      ["REVOKE", partition, epoch] = line.words().list() else continue
      verify(member.ask("RELEASE {partition} {epoch} 0") == "OK", "an owner can release")
      released += 1
    }
  }

  released
}

fn check_crowd(port: net.Port) {
  var members = List<Client>(), operator = Client(port)
  for i in 0..member_count {
    members.push(Client(port))
    verify(members[i].ask("JOIN t crowd m{i}").starts_with("OK "), "a member joins")
  }

  verify(settle(edit members) == partition_count - 1, "the first member keeps one partition")
  owners = operator.list("LAG t crowd").map(line => "{line.cut_last(' ').1 else ""}")
  verify(Set.of(owners).size == partition_count, "nobody has two partitions")
  verify(
    operator.list("GROUPS t")[0] == "crowd {record_count} {member_count} settled",
    "it settles",
  )
}

// Removes the topic's whole history, while another topic's appends go on.
fn remove_history(port: net.Port, topic: Str) {
  var operator = Client(port)
  verify(operator.ask("RETAIN {topic} 0 -") == "OK", "limits are set")
  deadline = Clock.monotonic() + 60s
  while operator.measure(topic) != (0, 0) {
    verify(Clock.monotonic() < deadline, "the backlog is removed")
    _ = operator.append_promptly()
  }
}

fn check_removal(port: net.Port) {
  var operator = Client(port)
  verify(operator.ask("CREATE other 1") == "OK", "a topic is created")
  verify(operator.measure("large") == (20, 20 * (1024 + max_value_size)), "the sizes add up")
  verify(operator.measure("t").0 == record_count, "nothing goes without limits")
  for group in ["readers", "crowd"] {
    // The server may not have noticed yet that the members have gone.
    while operator.ask("FORGET t {group}") == "ERR in_use" { _ = tasks.sleep(10ms) }
  }

  remove_history(port, "t")
  remove_history(port, "large")
}

fn main() {
  port = settings.port("PORT") else panic("PORT isn't set")
  killed = start_server(port)
  produce(port)
  _ = exec.stop(killed, :kill, 10s)

  server = start_server(port)
  check_order(port)
  check_join_at_end(port)
  check_largest_records(port)
  check_crowd(port)
  check_removal(port)
  verify(exec.stop(server, :term, 10s) is :exited(0), "the server stops cleanly")
}
