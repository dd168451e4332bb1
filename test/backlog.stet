// Checks that a backlog holds up no request to the built server, while producers append to it.
import net
import settings
import tasks
import ./client { Client, for_topics, random_value, verify, with_server }

fn check_burst(port: net.Port, edit operator: Client) {
  operator.ask_all(["CREATE other 2"] + for_topics(topic => "CREATE {topic} 1"))
  value = random_value(500_000)
  for append in for_topics(topic => "APPEND {topic} k {value}") {
    for _ in 0..40 { operator.ask_all([append]) }
  }

  var producers = List.filled_by(32, _ => Client(port))
  operator.ask_all(for_topics(topic => "RETAIN {topic} - 1000000"))
  for edit producer in producers { producer.send_all(for_topics(topic => "APPEND {topic} k v")) }

  _ = tasks.sleep(50ms)
  verify(operator.append_promptly() == "OK 1 0", "the other append is its first")
  for edit producer in producers { producer.confirm(100) }

  deadline = Clock.monotonic() + 120s
  for request in for_topics(topic => "PARTITIONS {topic}") {
    while not operator.list(request)[0].starts_with("0 39 72 500065 ") {
      verify(tasks.sleep(50ms) is :woke and Clock.monotonic() < deadline, "the backlog is removed")
    }
  }
}

// Here 500 producers never pause, and each of their appends is to a different partition, all of
// whose oldest records are large.
fn check_steady(port: net.Port, edit operator: Client) {
  topics: List<Text> = ["t0", "t1", "t2", "t3"]
  operator.ask_all(["CREATE other 2"] + topics.map(topic => "CREATE {topic} 256"))
  value = random_value(500_000)
  for i in 0..2048 {
    operator.ask_all(["APPEND {topics[i % 4]} k{i / 4} {value}"])
  }

  operator.ask_all(topics.map(topic => "RETAIN {topic} - 100000"))
  end = Clock.monotonic() + 4s
  _ = tasks.all(
    () => {
      var client = Client(port)
      while Clock.monotonic() < end and tasks.sleep(10ms) is :woke { _ = client.append_promptly() }
    },
    () => tasks.each_index(500, n => {
      var producer = Client(port)
      appends = List.filled_by(100, i => "APPEND {topics[i % 4]} k{(n * 25 + i / 4) % 512} v")
      while Clock.monotonic() < end { producer.ask_all(appends) }
    }),
  )
}

fn main() {
  port = settings.port("PORT") else panic("PORT isn't set")
  with_server(port, operator => check_burst(port, edit operator))
  with_server(port, operator => check_steady(port, edit operator))
}
