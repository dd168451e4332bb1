// Checks that a backlog holds up no request to the built server, while producers append to it.
import net
import settings
import tasks
import ./client { Client, for_topics, random_value, verify, with_server }

fn check_prompt_append(edit client: Client) -> Text {
  sent = Clock.monotonic()
  reply = client.ask("APPEND other k v")
  waited = Clock.monotonic() - sent
  verify(waited < 1s, "a backlog holds up no request for over a second, but one took {waited}")
  reply
}

fn check_burst(port: net.Port, edit operator: Client) {
  operator.ask_all(["CREATE other 2"] + for_topics(topic => "CREATE {topic} 1"))
  value = random_value(500_000)
  for append in for_topics(topic => "APPEND {topic} k {value}") {
    for _ in 0..40 { operator.ask_all([append]) }
  }

  var producers = List.filled_by(32, _ => Client(port))
  operator.ask_all(for_topics(topic => "RETAIN {topic} - 1000000"))
  for edit producer in producers { producer.send_all(for_topics(topic => "APPEND {topic} k v")) }

  _ = tasks.sleep(50ms)
  verify(check_prompt_append(edit operator) == "OK 1 0", "the other append is confirmed")
  for edit producer in producers { producer.confirm(100) }

  deadline = Clock.monotonic() + 120s
  for request in for_topics(topic => "PARTITIONS {topic}") {
    while not operator.list(request)[0].starts_with("0 39 72 500065 ") {
      verify(tasks.sleep(50ms) is :woke and Clock.monotonic() < deadline, "the backlog is removed")
    }
  }
}

fn main() {
  port = settings.port("PORT") else panic("PORT isn't set")
  with_server(port, operator => check_burst(port, edit operator))
}
