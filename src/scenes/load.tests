// Removal under load. It has to keep up, and not hold up other work.
import tasks
import server/scenarios {
  becomes_true, checkpoint, close, consistently, move_clock, send_sigterm, set_disk_fault, wait,
}
import ./client { after_removal, ask, ask_all, extents, join, partitions }
import ./setups { with_server }

with scenarios

// ## Backlogs

test "one topic's backlog holds up neither requests nor another topic's removal" {
  with_server(() => {
    expect ask("admin", "CREATE a 1\nCREATE z 1\nAPPEND z k v") == "OK\nOK\nOK 0 0"
    _ = ask_all("producer", List<Text>.filled(100, "APPEND a k " + "x".repeat(500_000)))
    set_disk_fault(:slow(200ms))
    expect ask_all("admin", ["RETAIN a - 0", "RETAIN z - 0"]) == ["OK", "OK"]

    since = checkpoint()
    wait(500ms)
    expect ask("admin", "CREATE other 1") == "OK" and checkpoint().at - since.at < 1500
    expect becomes_true(500ms, () => ask("admin", "READ z 0 0 0") == "ERR gone")
    expect ask("admin", "READ a 0 99 0") == "OK 0"
    expect becomes_true(10s, () => ask("admin", "READ a 0 99 0") == "ERR gone")
  })
}

test "a thousand topics each lose their old records in time" {
  set_time_limit(120s)
  with_server(() => {
    topics = List.filled_by(1000, i => "t{i}")
    _ = ask_all("admin", topics.flat_map(it => ["CREATE {it} 1", "RETAIN {it} 3600000 -"]))
    _ = ask_all("admin", topics.map(it => "APPEND {it} k v"))
    move_clock(2h)
    set_disk_fault(:slow(20ms))
    wait(2s)
    expect ask_all("admin", topics.map(it => "READ {it} 0 0 0")).all(it => it == "ERR gone")
  })
}

// ## The line for removal

// Topic t has a limit of 1 MB and two partitions.
fn with_busy_topic(scene: fn()) {
  with_server(() => {
    expect ask_all("admin", ["CREATE t 2", "CREATE other 1", "RETAIN t - 1000000"])
      == ["OK", "OK", "OK"]
    scene()
  })
}

// Has 60 producers append 30 MB to t at once, half in each partition. Returns their replies.
fn append_in_crowd() -> List<Text> {
  value = "x".repeat(500_000)
  tasks.map_index(60, i => {
    key = if i % 2 == 0 { "k4" } else { "k0" }
    ask_all("producer-{i}", ["APPEND t {key} {value}"]).join("\n")
  })
}

fn kept_bytes() -> Int { extents(partitions("t")).sum(extent => extent.bytes) }

test "a crowd waits its turn for removal, which keeps up, and another topic's append goes ahead" {
  set_time_limit(120s)
  with_busy_topic(() => {
    set_disk_fault(:slow(100ms))
    _ = tasks.all(
      () => {
        for _ in 0..2 {
          expect append_in_crowd().all(reply => reply.starts_with("OK "))
        }
      },
      () => {
        expect becomes_true(1s, () => kept_bytes() > 0)
        expect ask("admin", "APPEND other k v") == "OK 0 0" and extents(partitions("t"))[0].end < 30
        expect consistently(20s, () => kept_bytes() < 20_000_000)
      },
    )

    expect after_removal("t").count(" 59 60 500002 ") == 2
  })
}

test "appends that fail, or that a group holds, never leave those behind them waiting" {
  set_time_limit(120s)
  with_busy_topic(() => {
    if each(true, false) {
      join("ann")
    } else {
      set_disk_fault(:full)
      expect append_in_crowd().all(reply => reply == "ERR unavailable")
      for i in 0..60 { close("producer-{i}") }
      set_disk_fault(:ok)
      wait(5s)
    }

    expect append_in_crowd().all(reply => reply.starts_with("OK "))
  })
}

test "a shutdown answers the appends that are waiting their turn" {
  set_time_limit(120s)
  with_busy_topic(() => {
    set_disk_fault(:slow(10ms))
    (replies, _) = tasks.all(append_in_crowd, () => {
      expect becomes_true(1s, () => kept_bytes() > 0)
      send_sigterm()
    })

    expect replies.all(reply => reply.starts_with("OK "))
  })
}
