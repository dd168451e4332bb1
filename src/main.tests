// These tests run the real main on a simulated network, disk and clock.
import random
import sim
import tasks
import server/scenarios {
  becomes_true, checkpoint, close, consistently, kill, main_host, move_clock, power_loss,
  send_sigterm, set_disk_fault, start, wait,
}
import ./scenes/client {
  Extent, after_removal, append_timed, ask, ask_all, ask_last, ask_untimed, extents, join,
  partitions, random_value, time_of,
}
import ./scenes/model { Model }
import ./scenes/setups { race_with_removal, with_records, with_server }

with scenarios

// ## Limits on history

test "each topic has its own limits, which survive a power failure" {
  with_server(() => {
    expect ask("admin", "CREATE a 1\nCREATE b 1\nRETAIN a") == "OK\nOK\nOK - -"
    expect ask("admin", "RETAIN a 0 -\nRETAIN a\nRETAIN b") == "OK\nOK 0 -\nOK - -"
    expect ask("admin", "RETAIN a 1000000000000 1000000000000000\nRETAIN b - 0") == "OK\nOK"

    power_loss()
    start([])
    expect ask("later", "RETAIN a\nRETAIN b") == "OK 1000000000000 1000000000000000\nOK - 0"
    expect ask("later", "RETAIN a - -\nRETAIN a") == "OK\nOK - -"
  })
}

test "limits are refused if they're malformed, or there's no such topic" {
  with_server(() => {
    expect ask("admin", "CREATE a 1") == "OK"
    for i, line in ["RETAIN a 5", "RETAIN a -1 -", "RETAIN a 1000000000001 -"] {
      expect ask_last("stranger-{i}", line) == "ERR bad"
    }

    expect ask("admin", "RETAIN no\nRETAIN no - -\nRETAIN a") == "ERR missing\nERR missing\nOK - -"
  })
}

test "records over the size limit go for good, and a new group begins with those that are left" {
  with_server(() => {
    expect ask("admin", "CREATE a 1") == "OK"
    times = append_timed("a", ["k 1234"; 5])
    expect ask("admin", "RETAIN a") == "OK - -" and after_removal("a") == "0 0 5 25 - -"
    expect ask("admin", "RETAIN a - 10") == "OK" and after_removal("a") == "0 3 5 10 {times[2]} -"
    expect ask_untimed("reader", "READ a 0 2 9\nREAD a 0 3 9\nREAD a 0 6 9")
      == "ERR gone\nOK 2\nRECORD 0 3 k 1234\nRECORD 0 4 k 1234\nERR range"
    expect ask("admin", "RETAIN a - 9") == "OK" and after_removal("a") == "0 4 5 5 {times[3]} -"
    expect ask("admin", "RETAIN a - -") == "OK" and after_removal("a") == "0 4 5 5 {times[3]} -"

    expect ask_untimed("w", "JOIN a g w\nPOLL 9 0")
      == "OK 1 15000\nOK 2\nASSIGN 0 1 4\nRECORD 0 4 k 1234"
    expect ask("admin", "GROUPS a") == "OK 1\ng 1 1 settled"
  })
}

test "groups hold due records until they commit them or are forgotten, even after a crash" {
  with_server(() => {
    expect ask("admin", "CREATE b 1") == "OK"
    times = append_timed("b", ["k 1234"; 4])
    for name in ["y", "x"] {
      expect ask(name, "JOIN b {name} m\nPOLL 9 0").count("RECORD") == 4
    }

    expect ask("admin", "RETAIN b - 0") == "OK" and after_removal("b") == "0 0 4 20 - x"
    expect ask("x", "COMMIT 0 1 3") == "OK" and ask("y", "COMMIT 0 1 1") == "OK"
    close("y")
    expect after_removal("b") == "0 1 4 15 {times[0]} y"
    expect ask("admin", "FORGET b y") == "OK" and after_removal("b") == "0 3 4 5 {times[2]} x"
    expect ask("x", "COMMIT 0 1 4") == "OK" and after_removal("b") == "0 4 4 0 {times[3]} -"

    kill()
    start([])
    close("admin")
    expect ask("admin", "RETAIN b\nAPPEND b k next") == "OK - 0\nOK 0 4"
    expect after_removal("b") == "0 4 5 5 {times[3]} x"
  })
}

test "an old record goes with no request, and times don't go back after that and a restart" {
  with_server(() => {
    expect ask("admin", "CREATE c 1\nRETAIN c 3000 -") == "OK\nOK"
    times = append_timed("c", ["k v"])
    wait(1s)
    expect ask_untimed("admin", "READ c 0 0 9") == "OK 1\nRECORD 0 0 k v"
    wait(4s)
    expect ask("admin", "READ c 0 0 9\nREAD c 0 1 9") == "ERR gone\nOK 0"
    expect after_removal("c") == "0 1 1 0 {times[0]} -"

    power_loss()
    move_clock(-1h)
    start([])
    expect ask("later", "APPEND c k w\nREAD c 0 1 9") == "OK 0 1\nOK 1\nRECORD 0 1 {times[0]} k w"
  })
}

// Topic t has a limit of 1 MB and two partitions.
fn with_busy_topic(scene: fn()) {
  with_server(() => {
    expect ask_all("admin", ["CREATE t 2", "CREATE other 1", "RETAIN t - 1000000"])
      == ["OK", "OK", "OK"]
    scene()
  })
}

// Has 60 producers append 30 MB to t at once, half in each partition. Returns their replies.
fn append_in_crowd() -> List<Text> {
  value = "x".repeat(500_000)
  tasks.map_index(60, i => {
    key = if i % 2 == 0 { "k4" } else { "k0" }
    ask_all("producer-{i}", ["APPEND t {key} {value}"]).join("\n")
  })
}

fn kept_bytes() -> Int { extents(partitions("t")).sum(extent => extent.bytes) }

test "a crowd waits its turn for removal, which keeps up, and another topic's append goes ahead" {
  set_time_limit(120s)
  with_busy_topic(() => {
    set_disk_fault(:slow(100ms))
    _ = tasks.all(
      () => {
        for _ in 0..2 {
          expect append_in_crowd().all(reply => reply.starts_with("OK "))
        }
      },
      () => {
        expect becomes_true(1s, () => kept_bytes() > 0)
        expect ask("admin", "APPEND other k v") == "OK 0 0" and extents(partitions("t"))[0].end < 30
        expect consistently(20s, () => kept_bytes() < 20_000_000)
      },
    )

    expect after_removal("t").count(" 59 60 500002 ") == 2
  })
}

test "appends that fail, or that a group holds, never leave those behind them waiting" {
  set_time_limit(120s)
  with_busy_topic(() => {
    if each(true, false) {
      join("ann")
    } else {
      set_disk_fault(:full)
      expect append_in_crowd().all(reply => reply == "ERR unavailable")
      for i in 0..60 { close("producer-{i}") }
      set_disk_fault(:ok)
      wait(5s)
    }

    expect append_in_crowd().all(reply => reply.starts_with("OK "))
  })
}

test "a shutdown answers the appends that are waiting their turn" {
  set_time_limit(120s)
  with_busy_topic(() => {
    set_disk_fault(:slow(10ms))
    (replies, _) = tasks.all(append_in_crowd, () => {
      expect becomes_true(1s, () => kept_bytes() > 0)
      send_sigterm()
    })

    expect replies.all(reply => reply.starts_with("OK "))
  })
}

test "one topic's backlog holds up neither requests nor another topic's removal" {
  with_server(() => {
    expect ask("admin", "CREATE a 1\nCREATE z 1\nAPPEND z k v") == "OK\nOK\nOK 0 0"
    _ = ask_all("producer", List<Text>.filled(100, "APPEND a k " + "x".repeat(500_000)))
    set_disk_fault(:slow(200ms))
    expect ask_all("admin", ["RETAIN a - 0", "RETAIN z - 0"]) == ["OK", "OK"]

    since = checkpoint()
    wait(500ms)
    expect ask("admin", "CREATE other 1") == "OK" and checkpoint().at - since.at < 1500
    expect becomes_true(500ms, () => ask("admin", "READ z 0 0 0") == "ERR gone")
    expect ask("admin", "READ a 0 99 0") == "OK 0"
    expect becomes_true(10s, () => ask("admin", "READ a 0 99 0") == "ERR gone")
  })
}

test "a thousand topics each lose their old records in time" {
  set_time_limit(120s)
  with_server(() => {
    topics = List.filled_by(1000, i => "t{i}")
    _ = ask_all("admin", topics.flat_map(it => ["CREATE {it} 1", "RETAIN {it} 3600000 -"]))
    _ = ask_all("admin", topics.map(it => "APPEND {it} k v"))
    move_clock(2h)
    set_disk_fault(:slow(20ms))
    wait(2s)
    expect ask_all("admin", topics.map(it => "READ {it} 0 0 0")).all(it => it == "ERR gone")
  })
}

test "once the limits are lifted, nothing more goes, even if a removal was on its way" {
  with_records(() => {
    seen = race_with_removal(() => {
      expect becomes_true(1s, () => ask("operator", "RETAIN t") == "OK - 0")
      ask_all("operator", ["RETAIN t - -", "READ t 0 0 0", "READ t 1 0 0"]).join("\n")
    })

    expect ask("admin", "RETAIN t - -\nREAD t 0 0 0\nREAD t 1 0 0") == seen
  })
}

// ## A failing disk

test "whatever fails during a removal, it takes just what's due and passed, once the disk works" {
  with_records(() => {
    join("ann")
    expect ask("ann", "POLL 9 0\nCOMMIT 0 1 1\nCOMMIT 1 1 1").ends_with("\nOK\nOK")
    time = time_of("ann", "t 0 0")
    reply = simulate(() => {
      confirmation = ask("operator", "RETAIN t - 1")
      wait(1s)
      confirmation
    })

    wait(3s)
    expect ask("before", "RETAIN t") == "OK - 1" or reply != "OK"
    seen = ask("before", "PARTITIONS t")
    power_loss()
    start([])
    expect ask("after", "PARTITIONS t") == seen
    if ask("after", "RETAIN t") == "OK - 1" {
      expect seen == "OK 2\n0 1 2 2 {time} g\n1 1 1 0 {time} -"
    } else {
      expect seen == "OK 2\n0 0 2 4 - -\n1 0 1 2 - -"
    }

    expect ask_untimed("after", "JOIN t g bob\nPOLL 9 0").ends_with("\nRECORD 0 1 d 2")
  })
}

fn is_confirmed(append: Str) -> Bool {
  reply = ask("producer", append)
  close("producer")
  reply.starts_with("OK ")
}

test "once appends have filled the disk, limits make room, and then any amount more fits" {
  set_time_limit(120s)
  var rng = random.new(1)
  append = "APPEND t k " + random_value(edit rng, 400_000)
  with_server(() => {
    main_host().edit_disk(disk => { disk.free_bytes = 40 << 20 })
    expect ask("admin", "CREATE t 1") == "OK"

    // The store finds a little more room as it tidies up, so this goes on until that's used too.
    var count = 0
    while becomes_true(20s, () => is_confirmed(append)) { count += 1 }

    expect 10 < count < 100 and ask_last("refused", append) == "ERR unavailable"
    expect ask("admin", "RETAIN t - 1000000") == "OK"
    expect after_removal("t").starts_with("0 {count - 2} {count} 800002 ")
    expect becomes_true(10s, () => is_confirmed(append))
    for i in 1..150 { expect ask("producer", append) == "OK 0 {count + i}" }
  })
}

test "a damaged record that's due is left where it is, and the server goes on" {
  sim.allow_panics(2)  // The store stops each try to read it.
  var rng = random.new(1)
  append = "APPEND t k " + random_value(edit rng, 400_000)
  with_server(() => {
    expect ask("producer", "CREATE t 1") == "OK"
    for i in 0..30 { expect ask("producer", append) == "OK 0 {i}" }

    send_sigterm()
    main_host().edit_disk(disk => {
      for path, edit bytes in disk.files {
        if path.ends_with(".table") and bytes.size > 300_000 { bytes[200_000] ^= 1 }
      }
    })

    start([])
    since = checkpoint()
    expect ask("admin", "RETAIN t - 0") == "OK"
    expect after_removal("t").starts_with("0 0 30 ")
      and since.was_logged("can't remove records yet")
  })
}

// Restarts the server with one bit of that value changed on disk. Compression may have broken up
// any one piece of it, so this takes the first that's whole.
fn damage(value: Str) {
  send_sigterm()
  main_host().edit_disk(disk => {
    for path, edit bytes in disk.files {
      if not path.ends_with(".table") { continue }
      places = value.bytes[100..300].chunks(20).filter_map(piece => bytes.find_bytes(piece))
      if places.first() is some(at) { bytes[at] ^= 1 }
    }
  })

  start([])
}

test "a damaged record holds up neither another topic's removal nor its own topic's appends" {
  set_time_limit(120s)
  sim.allow_panics(10)
  var rng = random.new(1)
  (first, value) = (random_value(edit rng, 400_000), random_value(edit rng, 400_000))
  with_server(() => {
    expect ask_all("producer", ["CREATE a 2", "CREATE b 1"]) == ["OK", "OK"]
    for i in 0..30 {
      expect ask("producer", "APPEND a bob {if i == 0 { first } else { value }}") == "OK 0 {i}"
      expect ask("producer", "APPEND b k {value}") == "OK 0 {i}"
    }

    damage(first)
    expect ask_last("reader", "READ a 0 0 1") == "ERR unavailable"
    expect ask_all("admin", ["RETAIN a - 1000000", "RETAIN b - 1000000"]) == ["OK", "OK"]
    expect after_removal("b").starts_with("0 28 30 800002 ")
      and after_removal("a").starts_with("0 0 30 ")
    expect ask("ann", "APPEND a ann v") == "OK 1 0"
    expect ask("bob", "APPEND a bob v") is "OK 0 30" | "ERR unavailable"
  })
}

// Small records share a block of the file, so one bit can damage several, even in two partitions.
test "wherever damage is, just its partitions keep their due records, and appends get true replies" (
  seed: u64,
) {
  set_time_limit(120s)
  sim.allow_panics(1000)
  var rng = random.new(seed)
  homes = ["a", "b", "c"].flat_map(topic => [(topic, 0, "bob"), (topic, 1, "ann")])
  size = [300, 5_000, 50_000][rng.below(3)]
  values = homes.map(_ => List.filled_by(8, _ => random_value(edit rng, size)))
  target = values[rng.below(6)][[0, 7, rng.below(8)][rng.below(3)]]
  filler = "APPEND z k " + random_value(edit rng, 400_000)
  with_server(() => {
    _ = ask_all("producer", ["CREATE a 2", "CREATE b 2", "CREATE c 2", "CREATE z 1"])
    for i, (topic, _, key) in homes {
      _ = ask_all("producer", values[i].map(value => "APPEND {topic} {key} {value}"))
    }

    // This gets them out of the journal, and into a table's file.
    for _ in 0..25 { _ = ask("producer", filler) }

    // A file's first block also has the store's catalog, without which the server can't start.
    since = checkpoint()
    damage(target)
    if since.exit_codes() == [0, 4] and since.was_logged("saved rows can't be read") { return }

    first_unreadable = homes.map(
      ((topic, partition, _)) => List
        .filled_by(8, i => i)
        .first_where(offset => {
          reply = ask("reader", "READ {topic} {partition} {offset} 1")
          close("reader")
          reply == "ERR unavailable"
        })
        .map(it => Int(it))
    )
    expect first_unreadable.any(it => it is not none)

    expect ask_all("admin", ["RETAIN a - 0", "RETAIN b - 0", "RETAIN c - 0"]) == ["OK", "OK", "OK"]
    saved = homes.map(((topic, partition, key)) => {
      replies = ask_all("{topic}-{key}", List<Text>.filled(200, "APPEND {topic} {key} v"))
      confirmed =
        List.filled_by(replies.count(it => it.starts_with("OK")), i => "OK {partition} {8 + i}")
      expect replies
        == if confirmed.size == 200 { confirmed } else { confirmed + ["ERR unavailable"] }
      8 + confirmed.size
    })

    wait(2s)
    for i, (topic, partition, _) in homes {
      Extent { start: first, end, .. } = extents(partitions(topic))[partition]
      expect end == saved[i]
      expect if first_unreadable[i] is some(offset) { first <= offset } else { first == end }
    }
  })
}

test "the server doesn't start if the damage is in the block that has the store's catalog" {
  set_time_limit(120s)
  sim.allow_panics(1)
  var rng = random.new(1)
  (first, filler) = (random_value(edit rng, 300), random_value(edit rng, 400_000))
  with_server(() => {
    expect ask_all("producer", ["CREATE a 1", "APPEND a k {first}"]) == ["OK", "OK 0 0"]
    for _ in 0..25 { _ = ask("producer", "APPEND a k {filler}") }

    since = checkpoint()
    damage(first)
    expect since.exit_codes() == [0, 4]
  })
}

// ## Everything at once

test "over the protocol, any order of requests and power failures agrees with a model" (seed: u64) {
  set_time_limit(120s)
  with_server(session_timeout: "1h", () => {
    var model = Model(seed)
    for _ in 0..75 { model.take_step() }

    model.expect_to_settle()
  })
}
