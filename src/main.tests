// These tests run the real main on a simulated network, disk and clock.
import random
import sim
import tasks
import time
import server/scenarios {
  becomes_true, checkpoint, close, consistently, kill, main_host, move_clock, power_loss,
  send_sigterm, set_disk_fault, start, wait, write_bytes,
}
import ./scenes/client {
  Extent, after_removal, append_timed, ask, ask_all, ask_last, ask_untimed, extents, join, notices,
  partitions, poll_during, random_value, time_of,
}
import ./scenes/model { Model }
import ./scenes/setups { race_with_removal, read_past_a_later_record, with_records, with_server }

with scenarios

// ## Operators

test "a rewind makes a running group read again from that time, and refuses earlier commits" {
  with_records(() => {
    time = read_past_a_later_record()
    heard = poll_during("ann", () => {
      expect ask("admin", "REWIND t g {time}") == "OK 2\n0 2 3 1 ann#1\n1 1 1 0 ann#1"
    })

    expect heard == "OK 3\nASSIGN 0 2 2\nASSIGN 1 2 1\nRECORD 0 2 d 4"
    expect ask("ann", "COMMIT 0 1 3") == "ERR stale"

    power_loss()
    start([])
    expect ask("later", "LAG t g") == "OK 2\n0 2 3 1 -\n1 1 1 0 -"
    expect ask("later", "REWIND t g 1970-01-01T00:00:00Z") == "OK 2\n0 0 3 3 -\n1 0 1 1 -"
  })
}

test "a rewind to the start is like any other" {
  with_records(() => {
    expect ask("admin", "REWIND t g start\nREWIND u g start") == "ERR missing\nERR missing"
    _ = read_past_a_later_record()
    expect ask("admin", "REWIND t g start") == "OK 2\n0 0 3 3 ann#1\n1 0 1 1 ann#1"
    expect ask("ann", "COMMIT 0 1 3") == "ERR stale"
    expect notices("ann") == "OK 2\nASSIGN 0 2 0\nASSIGN 1 2 0"
    expect ask_last("admin", "REWIND t g START") == "ERR bad"
  })
}

test "a commit that races with a rewind never undoes it" {
  with_records(() => {
    _ = read_past_a_later_record()
    simulate(only: [], () => {
      _ = tasks.all(
        () => ask("admin", "REWIND t g 1970-01-01T00:00:00Z"),
        () => ask("ann", "COMMIT 0 1 3"),
      )
    })

    expect ask("admin", "GROUPS t") == "OK 1\ng 4 1 settled"
  })
}

test "a rewind to the far future skips nothing, and a handover goes on after it" {
  with_records(() => {
    expect ask("admin", "REWIND t g 2020-01-01T00:00:00Z") == "ERR missing"
    join("ann")
    join("bob")
    _ = ask("ann", "POLL 9 0\nCOMMIT 0 1 1")
    expect ask("admin", "REWIND t g 9999-12-31T23:59:59Z") == "OK 2\n0 1 2 1 ann#1\n1 0 1 1 ann#1"

    expect ask("ann", "RELEASE 1 1 0") == "ERR stale"
    expect notices("ann") == "OK 3\nASSIGN 0 2 1\nASSIGN 1 2 0\nREVOKE 1 2"
    expect ask("ann", "RELEASE 1 2 0") == "OK"
    expect notices("bob") == "OK 1\nASSIGN 1 3 0"
    expect ask_last("admin", "REWIND t g yesterday") == "ERR bad"
  })
}

test "a rewind to the far future moves nothing back, even if a commit gets in during its search" {
  with_records(() => {
    join("ann")
    _ = ask("ann", "POLL 9 0")
    (_, heard) = simulate(
      only: [],
      () => tasks.all(
        () => ask("admin", "REWIND t g 9999-12-31T23:59:59Z"),
        () => ask("ann", "APPEND t d 4\nPOLL 9 0\nCOMMIT 0 1 3"),
      ),
    )

    position = if heard.ends_with("\nOK") { 3 } else { 0 }
    expect ask("admin", "LAG t g").starts_with("OK 2\n0 {position} 3 ")
  })
}

// ## Limits on history

test "each topic has its own limits, which survive a power failure" {
  with_server(() => {
    expect ask("admin", "CREATE a 1\nCREATE b 1\nRETAIN a") == "OK\nOK\nOK - -"
    expect ask("admin", "RETAIN a 0 -\nRETAIN a\nRETAIN b") == "OK\nOK 0 -\nOK - -"
    expect ask("admin", "RETAIN a 1000000000000 1000000000000000\nRETAIN b - 0") == "OK\nOK"

    power_loss()
    start([])
    expect ask("later", "RETAIN a\nRETAIN b") == "OK 1000000000000 1000000000000000\nOK - 0"
    expect ask("later", "RETAIN a - -\nRETAIN a") == "OK\nOK - -"
  })
}

test "limits are refused if they're malformed, or there's no such topic" {
  with_server(() => {
    expect ask("admin", "CREATE a 1") == "OK"
    for i, line in ["RETAIN a 5", "RETAIN a -1 -", "RETAIN a 1000000000001 -"] {
      expect ask_last("stranger-{i}", line) == "ERR bad"
    }

    expect ask("admin", "RETAIN no\nRETAIN no - -\nRETAIN a") == "ERR missing\nERR missing\nOK - -"
  })
}

fn moment(text: Str) -> Moment { time.parse(text) else panic("{text} isn't a time") }

test "records over the size limit go for good, and a new group begins with those that are left" {
  with_server(() => {
    expect ask("admin", "CREATE a 1") == "OK"
    times = append_timed("a", ["k 1234"; 5])
    expect ask("admin", "RETAIN a") == "OK - -" and after_removal("a") == "0 0 5 25 - -"
    expect ask("admin", "RETAIN a - 10") == "OK" and after_removal("a") == "0 3 5 10 {times[2]} -"
    expect ask_untimed("reader", "READ a 0 2 9\nREAD a 0 3 9\nREAD a 0 6 9")
      == "ERR gone\nOK 2\nRECORD 0 3 k 1234\nRECORD 0 4 k 1234\nERR range"
    expect ask("admin", "RETAIN a - 9") == "OK" and after_removal("a") == "0 4 5 5 {times[3]} -"
    expect ask("admin", "RETAIN a - -") == "OK" and after_removal("a") == "0 4 5 5 {times[3]} -"

    expect ask_untimed("w", "JOIN a g w\nPOLL 9 0")
      == "OK 1 15000\nOK 2\nASSIGN 0 1 4\nRECORD 0 4 k 1234"
    expect ask("admin", "GROUPS a") == "OK 1\ng 1 1 settled"
  })
}

test "groups hold due records until they commit them or are forgotten, even after a crash" {
  with_server(() => {
    expect ask("admin", "CREATE b 1") == "OK"
    times = append_timed("b", ["k 1234"; 4])
    for name in ["y", "x"] {
      expect ask(name, "JOIN b {name} m\nPOLL 9 0").count("RECORD") == 4
    }

    expect ask("admin", "RETAIN b - 0") == "OK" and after_removal("b") == "0 0 4 20 - x"
    expect ask("x", "COMMIT 0 1 3") == "OK" and ask("y", "COMMIT 0 1 1") == "OK"
    close("y")
    expect after_removal("b") == "0 1 4 15 {times[0]} y"
    expect ask("admin", "FORGET b y") == "OK" and after_removal("b") == "0 3 4 5 {times[2]} x"
    expect ask("x", "COMMIT 0 1 4") == "OK" and after_removal("b") == "0 4 4 0 {times[3]} -"

    kill()
    start([])
    close("admin")
    expect ask("admin", "RETAIN b\nAPPEND b k next") == "OK - 0\nOK 0 4"
    expect after_removal("b") == "0 4 5 5 {times[3]} x"
  })
}

test "an old record goes with no request, and times don't go back after that and a restart" {
  with_server(() => {
    expect ask("admin", "CREATE c 1\nRETAIN c 3000 -") == "OK\nOK"
    times = append_timed("c", ["k v"])
    wait(1s)
    expect ask_untimed("admin", "READ c 0 0 9") == "OK 1\nRECORD 0 0 k v"
    wait(4s)
    expect ask("admin", "READ c 0 0 9\nREAD c 0 1 9") == "ERR gone\nOK 0"
    expect after_removal("c") == "0 1 1 0 {times[0]} -"

    power_loss()
    move_clock(-1h)
    start([])
    expect ask("later", "APPEND c k w\nREAD c 0 1 9") == "OK 0 1\nOK 1\nRECORD 0 1 {times[0]} k w"
  })
}

test "a rewind that would miss a removed record is refused, and changes nothing" {
  with_server(() => {
    expect ask("admin", "CREATE d 2") == "OK"
    lost = append_timed("d", ["bob 1", "ann 2", "ann 3"])[1]
    expect ask("m", "JOIN d g m\nPOLL 9 0\nCOMMIT 0 1 1\nCOMMIT 1 1 2").ends_with("\nOK\nOK")
    expect ask("admin", "RETAIN d - 4") == "OK"
    expect after_removal("d") == "0 0 1 4 - -\n1 1 2 4 {lost} -"

    expect ask("admin", "REWIND d g {lost}\nREWIND d no {lost}") == "ERR gone\nERR missing"
    expect ask("m", "COMMIT 1 1 2") == "OK"
    expect ask("admin", "REWIND d g {time.format(moment(lost) + 1ms)}")
      == "OK 2\n0 1 1 0 m#1\n1 1 2 1 m#1"
    expect ask("m", "COMMIT 1 1 2") == "ERR stale"

    expect ask("admin", "REWIND d g start") == "OK 2\n0 0 1 1 m#1\n1 1 2 1 m#1"
    expect ask_untimed("m", "POLL 9 0")
      == "OK 4\nASSIGN 0 3 0\nASSIGN 1 3 1\nRECORD 0 0 bob 1\nRECORD 1 1 ann 3"
  })
}

test "a rewound group holds its records again, until a release passes them" {
  with_server(() => {
    expect ask("w", "CREATE t 1\nJOIN t g w") == "OK\nOK 1 15000"
    times = append_timed("t", ["k 1234"; 2])
    expect ask("w", "POLL 9 0\nCOMMIT 0 1 2").ends_with("\nOK")
    expect ask("admin", "REWIND t g start") == "OK 1\n0 0 2 2 w#1"
    expect ask("admin", "RETAIN t - 0") == "OK" and after_removal("t") == "0 0 2 10 - g"

    expect ask_untimed("w", "POLL 9 0")
      == "OK 3\nASSIGN 0 2 0\nRECORD 0 0 k 1234\nRECORD 0 1 k 1234"
    expect ask("w", "RELEASE 0 2 1") == "OK" and after_removal("t") == "0 1 2 5 {times[0]} g"
  })
}

// Writes the time to the microsecond, as a clock that many hours ahead of UTC shows it.
fn finely(at: Moment, zone: Int = 0) -> Text {
  seconds = time.format(at + 1h * zone).first_bytes(19)
  "{seconds}.{(at.micros() % 1_000_000).zero_pad(6)}+{zone.zero_pad(2)}:00"
}

test "a rewind takes a time as the start of its millisecond, for where it goes and for what's gone" {
  with_server(() => {
    expect ask("w", "CREATE u 1\nJOIN u g w") == "OK\nOK 1 15000"
    saved = append_timed("u", ["k v"])[0]
    (at, record) = (moment(saved), "RECORD 0 0 {saved} k v")
    expect ask("w", "POLL 9 0\nCOMMIT 0 1 1") == "OK 2\nASSIGN 0 1 0\n{record}\nOK"

    expect ask("admin", "REWIND u g {finely(at + 1us)}") == "OK 1\n0 0 1 1 w#1"
    expect ask("w", "POLL 9 0\nCOMMIT 0 2 1") == "OK 2\nASSIGN 0 2 0\n{record}\nOK"
    expect ask("admin", "REWIND u g {finely(at + 999us, zone: 2)}") == "OK 1\n0 0 1 1 w#1"
    expect ask("w", "POLL 9 0\nCOMMIT 0 3 1") == "OK 2\nASSIGN 0 3 0\n{record}\nOK"
    expect ask("admin", "REWIND u g {finely(at + 1ms)}") == "OK 1\n0 1 1 0 w#1"
    expect ask("w", "POLL 9 0") == "OK 1\nASSIGN 0 4 1"

    expect ask("admin", "RETAIN u - 0") == "OK" and after_removal("u") == "0 1 1 0 {saved} -"
    expect ask("admin", "REWIND u g {finely(at + 1us)}") == "ERR gone"
    expect ask("w", "COMMIT 0 4 1") == "OK"
    expect ask("admin", "REWIND u g {finely(at + 1ms)}") == "OK 1\n0 1 1 0 w#1"
  })
}

// Topic t has a limit of 1 MB and two partitions.
fn with_busy_topic(scene: fn()) {
  with_server(() => {
    expect ask_all("admin", ["CREATE t 2", "CREATE other 1", "RETAIN t - 1000000"])
      == ["OK", "OK", "OK"]
    scene()
  })
}

// Has 60 producers append 30 MB to t at once, half in each partition. Returns their replies.
fn append_in_crowd() -> List<Text> {
  value = "x".repeat(500_000)
  tasks.map_index(60, i => {
    key = if i % 2 == 0 { "k4" } else { "k0" }
    ask_all("producer-{i}", ["APPEND t {key} {value}"]).join("\n")
  })
}

fn kept_bytes() -> Int { extents(partitions("t")).sum(extent => extent.bytes) }

test "a crowd waits its turn for removal, which keeps up, and another topic's append goes ahead" {
  set_time_limit(120s)
  with_busy_topic(() => {
    set_disk_fault(:slow(100ms))
    _ = tasks.all(
      () => {
        for _ in 0..2 {
          expect append_in_crowd().all(reply => reply.starts_with("OK "))
        }
      },
      () => {
        expect becomes_true(1s, () => kept_bytes() > 0)
        expect ask("admin", "APPEND other k v") == "OK 0 0" and extents(partitions("t"))[0].end < 30
        expect consistently(20s, () => kept_bytes() < 20_000_000)
      },
    )

    expect after_removal("t").count(" 59 60 500002 ") == 2
  })
}

test "appends that fail, or that a group holds, never leave those behind them waiting" {
  set_time_limit(120s)
  with_busy_topic(() => {
    if each(true, false) {
      join("ann")
    } else {
      set_disk_fault(:full)
      expect append_in_crowd().all(reply => reply == "ERR unavailable")
      for i in 0..60 { close("producer-{i}") }
      set_disk_fault(:ok)
      wait(5s)
    }

    expect append_in_crowd().all(reply => reply.starts_with("OK "))
  })
}

test "a shutdown answers the appends that are waiting their turn" {
  set_time_limit(120s)
  with_busy_topic(() => {
    set_disk_fault(:slow(10ms))
    (replies, _) = tasks.all(append_in_crowd, () => {
      expect becomes_true(1s, () => kept_bytes() > 0)
      send_sigterm()
    })

    expect replies.all(reply => reply.starts_with("OK "))
  })
}

test "one topic's backlog holds up neither requests nor another topic's removal" {
  with_server(() => {
    expect ask("admin", "CREATE a 1\nCREATE z 1\nAPPEND z k v") == "OK\nOK\nOK 0 0"
    _ = ask_all("producer", List<Text>.filled(100, "APPEND a k " + "x".repeat(500_000)))
    set_disk_fault(:slow(200ms))
    expect ask_all("admin", ["RETAIN a - 0", "RETAIN z - 0"]) == ["OK", "OK"]

    since = checkpoint()
    wait(500ms)
    expect ask("admin", "CREATE other 1") == "OK" and checkpoint().at - since.at < 1500
    expect becomes_true(500ms, () => ask("admin", "READ z 0 0 0") == "ERR gone")
    expect ask("admin", "READ a 0 99 0") == "OK 0"
    expect becomes_true(10s, () => ask("admin", "READ a 0 99 0") == "ERR gone")
  })
}

test "a thousand topics each lose their old records in time" {
  set_time_limit(120s)
  with_server(() => {
    topics = List.filled_by(1000, i => "t{i}")
    _ = ask_all("admin", topics.flat_map(it => ["CREATE {it} 1", "RETAIN {it} 3600000 -"]))
    _ = ask_all("admin", topics.map(it => "APPEND {it} k v"))
    move_clock(2h)
    set_disk_fault(:slow(20ms))
    wait(2s)
    expect ask_all("admin", topics.map(it => "READ {it} 0 0 0")).all(it => it == "ERR gone")
  })
}

test "a rewind that races with a removal either replays every record or is refused" {
  with_records(() => {
    _ = read_past_a_later_record()
    reply = race_with_removal(() => ask("operator", "REWIND t g 1970-01-01T00:00:00Z"))
    heard = ask_untimed("ann", "POLL 9 0")
    if reply == "ERR gone" {
      expect not heard.contains("ASSIGN") and after_removal("t").starts_with("0 3 3 0 ")
    } else {
      expect reply.starts_with("OK 2\n0 0 3 3 ")
      expect ["0 0 d 1", "0 1 d 2", "0 2 d 4", "1 0 a 3"].all(it => heard.contains("RECORD {it}"))
    }
  })
}

test "a group that's created or rewound to the start during a removal holds what it begins with" {
  with_records(() => {
    is_new = each(true, false)
    if not is_new { _ = read_past_a_later_record() }

    request = if is_new { "JOIN t g ann" } else { "REWIND t g start" }
    expect race_with_removal(() => ask("ann", request)).starts_with("OK ")
    heard = ask("ann", "POLL 9 0")
    for partition, extent in extents(after_removal("t")) {
      Extent { start: first, end, .. } = extent
      expect heard.contains("ASSIGN {partition} {if is_new { 1 } else { 2 }} {first}")
      expect heard.contains("RECORD {partition} {first} ") == (first != end)
    }
  })
}

test "once the limits are lifted, nothing more goes, even if a removal was on its way" {
  with_records(() => {
    seen = race_with_removal(() => {
      expect becomes_true(1s, () => ask("operator", "RETAIN t") == "OK - 0")
      ask_all("operator", ["RETAIN t - -", "READ t 0 0 0", "READ t 1 0 0"]).join("\n")
    })

    expect ask("admin", "RETAIN t - -\nREAD t 0 0 0\nREAD t 1 0 0") == seen
  })
}

// ## Joining at the end

// Topic f has three records, and then w begins the group alerts at its end.
fn with_alerts(scene: fn()) {
  with_server(() => {
    expect ask("producer", "CREATE f 2\nAPPEND f bob 1\nAPPEND f bob 2\nAPPEND f ann 3")
      == "OK\nOK 0 0\nOK 0 1\nOK 1 0"
    expect ask("w", "JOIN f alerts w end") == "OK 1 15000"
    scene()
  })
}

test "a group that begins at the end gets just what comes next, and is shared like any other" {
  with_alerts(() => {
    expect ask("w", "POLL 9 0") == "OK 2\nASSIGN 0 1 2\nASSIGN 1 1 1"
    expect ask("admin", "GROUPS f") == "OK 1\nalerts 0 1 settled"

    expect ask("producer", "APPEND f bob 4") == "OK 0 2"
    expect ask_untimed("w", "POLL 9 0") == "OK 1\nRECORD 0 2 bob 4"
    expect ask("w", "COMMIT 0 1 1") == "ERR range" and ask("w", "COMMIT 0 1 3") == "OK"

    expect ask("x", "JOIN f alerts x end") == "OK 2 15000"
    expect ask("admin", "GROUPS f") == "OK 1\nalerts 0 2 rebalancing"
    expect ask("w", "POLL 9 0") == "OK 1\nREVOKE 1 1" and ask("w", "RELEASE 1 1 1") == "OK"
    expect ask("admin", "GROUPS f") == "OK 1\nalerts 0 2 settled"

    // Here the word is only the member's name.
    expect ask("auditor", "JOIN f audit end") == "OK 3 15000"
    expect ask_untimed("auditor", "POLL 9 0")
      == "OK 6\nASSIGN 0 1 0\nASSIGN 1 1 0\n"
        + "RECORD 0 0 bob 1\nRECORD 0 1 bob 2\nRECORD 0 2 bob 4\nRECORD 1 0 ann 3"
    expect ask("admin", "GROUPS f") == "OK 2\nalerts 0 2 settled\naudit 4 1 settled"
  })
}

test "a join at the end is refused as any other is, or for a wrong word, and creates no group" {
  with_alerts(() => {
    for i, words in ["start", "END", "end 1", "end end", "end ", " end", ""] {
      expect ask_last("stranger-{i}", "JOIN f g w {words}") == "ERR bad"
    }

    expect ask("lost", "JOIN no g w end") == "ERR missing"
    expect ask("w", "JOIN f g w end") == "ERR joined"

    set_disk_fault(:full)
    expect ask_last("late", "JOIN f g w end") == "ERR unavailable"
    set_disk_fault(:ok)
    expect ask("admin", "LAG f g") == "ERR missing"
  })
}

test "where a group begins is saved by its join, before any poll" {
  with_server(() => {
    expect ask("producer", "CREATE h 1" + "\nAPPEND h k v".repeat(3)).ends_with("OK 0 2")
    expect ask("w", "JOIN h g w end") == "OK 1 15000"

    if each(true, false) { kill() } else { power_loss() }
    start([])
    expect ask("later", "APPEND h k v\nLAG h g") == "OK 0 3\nOK 1\n0 3 4 1 -"
  })
}

test "a group holds nothing from before where it began, and can be rewound into what's kept" {
  with_server(() => {
    expect ask("admin", "CREATE i 1") == "OK"
    times = append_timed("i", ["k 1234"; 4])
    expect ask("w", "JOIN i g w end") == "OK 1 15000"
    expect ask("admin", "RETAIN i - 10") == "OK" and after_removal("i") == "0 2 4 10 {times[1]} -"

    expect ask("admin", "REWIND i g {times[1]}") == "ERR gone"
    expect ask("admin", "REWIND i g start") == "OK 1\n0 2 4 2 w#1"
    expect ask_untimed("w", "POLL 9 0")
      == "OK 3\nASSIGN 0 2 2\nRECORD 0 2 k 1234\nRECORD 0 3 k 1234"
  })
}

test "a later join never moves a group, whether it's running, empty or restarted" {
  with_alerts(() => {
    expect ask("producer", "APPEND f bob 4") == "OK 0 2"
    condition = each("running", "empty", "restarted")
    if condition == "empty" { close("w") }
    if condition == "restarted" {
      kill()
      start([])
    }

    wait(100ms)
    expect ask("x", each("JOIN f alerts x end", "JOIN f alerts x")).starts_with("OK ")
    if condition == "running" { close("w") }
    wait(100ms)
    heard = ask_untimed("x", "POLL 9 0")
    expect heard.count("RECORD") == 1 and heard.ends_with("\nRECORD 0 2 bob 4")
  })
}

test "a group that began at the start keeps its backlog, until it's forgotten and begins again" {
  with_records(() => {
    join("ann")
    close("ann")
    wait(100ms)
    expect ask("bob", "JOIN t g bob end\nPOLL 0 0")
      == "OK 2 15000\nOK 2\nASSIGN 0 1 0\nASSIGN 1 1 0"

    close("bob")
    wait(100ms)
    expect ask("cy", "FORGET t g\nJOIN t g cy end\nPOLL 9 0")
      == "OK\nOK 3 15000\nOK 2\nASSIGN 0 1 2\nASSIGN 1 1 1"
  })
}

// The values of the records in a poll's reply, in order of value.
fn values_in(reply: Str) -> List<Text> {
  reply.lines()
    .filter(it => it.starts_with("RECORD "))
    .map(it => "{it.cut_last(' ').1 else ""}")
    .sorted()
}

test "a join that races with appends takes its ends at one moment, and misses nothing after it" {
  with_records(() => {
    set_disk_fault(:slow(50ms))
    _ = simulate(
      only: [],
      () => tasks.all(
        // Each TOPICS ends a change, so the two partitions grow in turn.
        () => ask(
          "producer",
          ["d 4", "a 5", "d 6", "a 7"].map(it => "APPEND t {it}").join("\nTOPICS\n"),
        ),
        () => {
          wait(Duration.from_ms(Sim.below(6) * 40))
          expect ask("ann", "JOIN t g ann end\nAPPEND t d 8").starts_with("OK 1 15000\nOK 0 ")
        },
      ),
    )

    wait(1s)
    heard = values_in(ask("ann", "POLL 9 0")).join(" ")
    expect not heard.is_empty() and "4 5 6 7 8".ends_with(heard)
  })
}

test "when two first joins race, the one that's saved first says where every partition begins" {
  with_records(() => {
    simulate(only: [], () => {
      _ = tasks.all(
        () => { expect ask("ann", "JOIN t g ann end").starts_with("OK ") },
        () => join("bob"),
      )
    })

    // That member still owns both partitions. Its id needn't be the lower one.
    lag = ask("admin", "LAG t g").lines()[1..].map(line => line.cut('#').0).join(", ")
    expect lag is "0 2 2 0 ann, 1 1 1 0 ann" | "0 0 2 2 bob, 1 0 1 1 bob"
  })
}

// The second join has nothing of its own to save.
test "a join gets no OK while its group's beginning is still on its way to the disk" {
  with_records(() => {
    set_disk_fault(:slow(1s))
    _ = write_bytes("ann", "JOIN t g ann end\n", 10ms)
    expect ask("bob", "JOIN t g bob end") == "OK 2 15000"

    power_loss()
    set_disk_fault(:ok)
    start([])
    expect ask("admin", "LAG t g") == "OK 2\n0 2 2 0 -\n1 1 1 0 -"
  })
}

test "a group that begins at the end during a removal holds just what's appended after it" {
  with_records(() => {
    expect race_with_removal(() => ask("ann", "JOIN t g ann end\nAPPEND t d 6")).ends_with("OK 0 2")
    expect values_in(ask("ann", "POLL 9 0")).join(" ") is "6" | "5 6"
    expect after_removal("t").starts_with("0 2 3 2 ")
  })
}

test "whatever fails, a confirmed join at the end is kept, and no group is left anywhere else" {
  with_records(() => {
    reply = simulate(() => ask("ann", "JOIN t g ann end"))

    power_loss()
    start([])
    expect ask("later", "APPEND t d 4") == "OK 0 2"
    lag = ask("later", "LAG t g")
    was_saved = lag == "OK 2\n0 2 3 1 -\n1 1 1 0 -"
    expect was_saved or (lag == "ERR missing" and not reply.starts_with("OK"))
  })
}

// ## A failing disk

// Positions are saved and leases aren't, so a failure mustn't keep one half of a rewind.
test "whatever fails, a confirmed rewind is kept, and no earlier commit undoes a saved one" {
  with_records(() => {
    _ = read_past_a_later_record()
    reply = simulate(() => ask("operator", "REWIND t g 1970-01-01T00:00:00Z"))
    wait(3s)
    lag = ask("before", "GROUPS t")
    was_saved = lag.starts_with("OK 1\ng 4 ")
    expect was_saved or (lag.starts_with("OK 1\ng 0 ") and not reply.starts_with("OK"))
    _ = ask("ann", "COMMIT 0 1 3")

    power_loss()
    start([])
    expect ask("after", "GROUPS t") == "OK 1\ng {if was_saved { 4 } else { 0 }} 0 empty"
  })
}

test "whatever fails during a removal, it takes just what's due and passed, once the disk works" {
  with_records(() => {
    join("ann")
    expect ask("ann", "POLL 9 0\nCOMMIT 0 1 1\nCOMMIT 1 1 1").ends_with("\nOK\nOK")
    time = time_of("ann", "t 0 0")
    reply = simulate(() => {
      confirmation = ask("operator", "RETAIN t - 1")
      wait(1s)
      confirmation
    })

    wait(3s)
    expect ask("before", "RETAIN t") == "OK - 1" or reply != "OK"
    seen = ask("before", "PARTITIONS t")
    power_loss()
    start([])
    expect ask("after", "PARTITIONS t") == seen
    if ask("after", "RETAIN t") == "OK - 1" {
      expect seen == "OK 2\n0 1 2 2 {time} g\n1 1 1 0 {time} -"
    } else {
      expect seen == "OK 2\n0 0 2 4 - -\n1 0 1 2 - -"
    }

    expect ask_untimed("after", "JOIN t g bob\nPOLL 9 0").ends_with("\nRECORD 0 1 d 2")
  })
}

fn is_confirmed(append: Str) -> Bool {
  reply = ask("producer", append)
  close("producer")
  reply.starts_with("OK ")
}

test "once appends have filled the disk, limits make room, and then any amount more fits" {
  set_time_limit(120s)
  var rng = random.new(1)
  append = "APPEND t k " + random_value(edit rng, 400_000)
  with_server(() => {
    main_host().edit_disk(disk => { disk.free_bytes = 40 << 20 })
    expect ask("admin", "CREATE t 1") == "OK"

    // The store finds a little more room as it tidies up, so this goes on until that's used too.
    var count = 0
    while becomes_true(20s, () => is_confirmed(append)) { count += 1 }

    expect 10 < count < 100 and ask_last("refused", append) == "ERR unavailable"
    expect ask("admin", "RETAIN t - 1000000") == "OK"
    expect after_removal("t").starts_with("0 {count - 2} {count} 800002 ")
    expect becomes_true(10s, () => is_confirmed(append))
    for i in 1..150 { expect ask("producer", append) == "OK 0 {count + i}" }
  })
}

test "a damaged record that's due is left where it is, and the server goes on" {
  sim.allow_panics(2)  // The store stops each try to read it.
  var rng = random.new(1)
  append = "APPEND t k " + random_value(edit rng, 400_000)
  with_server(() => {
    expect ask("producer", "CREATE t 1") == "OK"
    for i in 0..30 { expect ask("producer", append) == "OK 0 {i}" }

    send_sigterm()
    main_host().edit_disk(disk => {
      for path, edit bytes in disk.files {
        if path.ends_with(".table") and bytes.size > 300_000 { bytes[200_000] ^= 1 }
      }
    })

    start([])
    since = checkpoint()
    expect ask("admin", "RETAIN t - 0") == "OK"
    expect after_removal("t").starts_with("0 0 30 ")
      and since.was_logged("can't remove records yet")
  })
}

// Restarts the server with one bit of that value changed on disk. Compression may have broken up
// any one piece of it, so this takes the first that's whole.
fn damage(value: Str) {
  send_sigterm()
  main_host().edit_disk(disk => {
    for path, edit bytes in disk.files {
      if not path.ends_with(".table") { continue }
      places = value.bytes[100..300].chunks(20).filter_map(piece => bytes.find_bytes(piece))
      if places.first() is some(at) { bytes[at] ^= 1 }
    }
  })

  start([])
}

test "a damaged record holds up neither another topic's removal nor its own topic's appends" {
  set_time_limit(120s)
  sim.allow_panics(10)
  var rng = random.new(1)
  (first, value) = (random_value(edit rng, 400_000), random_value(edit rng, 400_000))
  with_server(() => {
    expect ask_all("producer", ["CREATE a 2", "CREATE b 1"]) == ["OK", "OK"]
    for i in 0..30 {
      expect ask("producer", "APPEND a bob {if i == 0 { first } else { value }}") == "OK 0 {i}"
      expect ask("producer", "APPEND b k {value}") == "OK 0 {i}"
    }

    damage(first)
    expect ask_last("reader", "READ a 0 0 1") == "ERR unavailable"
    expect ask_all("admin", ["RETAIN a - 1000000", "RETAIN b - 1000000"]) == ["OK", "OK"]
    expect after_removal("b").starts_with("0 28 30 800002 ")
      and after_removal("a").starts_with("0 0 30 ")
    expect ask("ann", "APPEND a ann v") == "OK 1 0"
    expect ask("bob", "APPEND a bob v") is "OK 0 30" | "ERR unavailable"
  })
}

// Small records share a block of the file, so one bit can damage several, even in two partitions.
test "wherever damage is, just its partitions keep their due records, and appends get true replies" (
  seed: u64,
) {
  set_time_limit(120s)
  sim.allow_panics(1000)
  var rng = random.new(seed)
  homes = ["a", "b", "c"].flat_map(topic => [(topic, 0, "bob"), (topic, 1, "ann")])
  size = [300, 5_000, 50_000][rng.below(3)]
  values = homes.map(_ => List.filled_by(8, _ => random_value(edit rng, size)))
  target = values[rng.below(6)][[0, 7, rng.below(8)][rng.below(3)]]
  filler = "APPEND z k " + random_value(edit rng, 400_000)
  with_server(() => {
    _ = ask_all("producer", ["CREATE a 2", "CREATE b 2", "CREATE c 2", "CREATE z 1"])
    for i, (topic, _, key) in homes {
      _ = ask_all("producer", values[i].map(value => "APPEND {topic} {key} {value}"))
    }

    // This gets them out of the journal, and into a table's file.
    for _ in 0..25 { _ = ask("producer", filler) }

    // A file's first block also has the store's catalog, without which the server can't start.
    since = checkpoint()
    damage(target)
    if since.exit_codes() == [0, 4] and since.was_logged("saved rows can't be read") { return }

    first_unreadable = homes.map(
      ((topic, partition, _)) => List
        .filled_by(8, i => i)
        .first_where(offset => {
          reply = ask("reader", "READ {topic} {partition} {offset} 1")
          close("reader")
          reply == "ERR unavailable"
        })
        .map(it => Int(it))
    )
    expect first_unreadable.any(it => it is not none)

    expect ask_all("admin", ["RETAIN a - 0", "RETAIN b - 0", "RETAIN c - 0"]) == ["OK", "OK", "OK"]
    saved = homes.map(((topic, partition, key)) => {
      replies = ask_all("{topic}-{key}", List<Text>.filled(200, "APPEND {topic} {key} v"))
      confirmed =
        List.filled_by(replies.count(it => it.starts_with("OK")), i => "OK {partition} {8 + i}")
      expect replies
        == if confirmed.size == 200 { confirmed } else { confirmed + ["ERR unavailable"] }
      8 + confirmed.size
    })

    wait(2s)
    for i, (topic, partition, _) in homes {
      Extent { start: first, end, .. } = extents(partitions(topic))[partition]
      expect end == saved[i]
      expect if first_unreadable[i] is some(offset) { first <= offset } else { first == end }
    }
  })
}

test "the server doesn't start if the damage is in the block that has the store's catalog" {
  set_time_limit(120s)
  sim.allow_panics(1)
  var rng = random.new(1)
  (first, filler) = (random_value(edit rng, 300), random_value(edit rng, 400_000))
  with_server(() => {
    expect ask_all("producer", ["CREATE a 1", "APPEND a k {first}"]) == ["OK", "OK 0 0"]
    for _ in 0..25 { _ = ask("producer", "APPEND a k {filler}") }

    since = checkpoint()
    damage(first)
    expect since.exit_codes() == [0, 4]
  })
}

// ## Everything at once

test "over the protocol, any order of requests and power failures agrees with a model" (seed: u64) {
  set_time_limit(120s)
  with_server(session_timeout: "1h", () => {
    var model = Model(seed)
    for _ in 0..75 { model.take_step() }

    model.expect_to_settle()
  })
}
