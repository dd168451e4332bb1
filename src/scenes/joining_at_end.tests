// Groups that begin at their partitions' ends.
import sim
import tasks
import server/scenarios { close, kill, power_loss, set_disk_fault, start, wait, write_bytes }
import ./client { after_removal, append_timed, ask, ask_last, ask_untimed, join }
import ./setups { race_with_removal, with_records, with_server }

with scenarios

// Topic f has three records, and then w begins the group alerts at its end.
fn with_alerts(scene: fn()) {
  with_server(() => {
    expect ask("producer", "CREATE f 2\nAPPEND f bob 1\nAPPEND f bob 2\nAPPEND f ann 3")
      == "OK\nOK 0 0\nOK 0 1\nOK 1 0"
    expect ask("w", "JOIN f alerts w end") == "OK 1 15000"
    scene()
  })
}

test "a group that begins at the end gets just what comes next, and is shared like any other" {
  with_alerts(() => {
    expect ask("w", "POLL 9 0") == "OK 2\nASSIGN 0 1 2\nASSIGN 1 1 1"
    expect ask("admin", "GROUPS f") == "OK 1\nalerts 0 1 settled"

    expect ask("producer", "APPEND f bob 4") == "OK 0 2"
    expect ask_untimed("w", "POLL 9 0") == "OK 1\nRECORD 0 2 bob 4"
    expect ask("w", "COMMIT 0 1 1") == "ERR range" and ask("w", "COMMIT 0 1 3") == "OK"

    expect ask("x", "JOIN f alerts x end") == "OK 2 15000"
    expect ask("admin", "GROUPS f") == "OK 1\nalerts 0 2 rebalancing"
    expect ask("w", "POLL 9 0") == "OK 1\nREVOKE 1 1" and ask("w", "RELEASE 1 1 1") == "OK"
    expect ask("admin", "GROUPS f") == "OK 1\nalerts 0 2 settled"

    // Here the word is only the member's name.
    expect ask("auditor", "JOIN f audit end") == "OK 3 15000"
    expect ask_untimed("auditor", "POLL 9 0")
      == "OK 6\nASSIGN 0 1 0\nASSIGN 1 1 0\n"
        + "RECORD 0 0 bob 1\nRECORD 0 1 bob 2\nRECORD 0 2 bob 4\nRECORD 1 0 ann 3"
    expect ask("admin", "GROUPS f") == "OK 2\nalerts 0 2 settled\naudit 4 1 settled"
  })
}

test "a join at the end is refused as any other is, or for a wrong word, and creates no group" {
  with_alerts(() => {
    for i, words in ["start", "END", "end 1", "end end", "end ", " end", ""] {
      expect ask_last("stranger-{i}", "JOIN f g w {words}") == "ERR bad"
    }

    expect ask("lost", "JOIN no g w end") == "ERR missing"
    expect ask("w", "JOIN f g w end") == "ERR joined"

    set_disk_fault(:full)
    expect ask_last("late", "JOIN f g w end") == "ERR unavailable"
    set_disk_fault(:ok)
    expect ask("admin", "LAG f g") == "ERR missing"
  })
}

test "where a group begins is saved by its join, before any poll" {
  with_server(() => {
    expect ask("producer", "CREATE h 1" + "\nAPPEND h k v".repeat(3)).ends_with("OK 0 2")
    expect ask("w", "JOIN h g w end") == "OK 1 15000"

    if each(true, false) { kill() } else { power_loss() }
    start([])
    expect ask("later", "APPEND h k v\nLAG h g") == "OK 0 3\nOK 1\n0 3 4 1 -"
  })
}

test "a group holds nothing from before where it began, and can be rewound into what's kept" {
  with_server(() => {
    expect ask("admin", "CREATE i 1") == "OK"
    times = append_timed("i", ["k 1234"; 4])
    expect ask("w", "JOIN i g w end") == "OK 1 15000"
    expect ask("admin", "RETAIN i - 10") == "OK" and after_removal("i") == "0 2 4 10 {times[1]} -"

    expect ask("admin", "REWIND i g {times[1]}") == "ERR gone"
    expect ask("admin", "REWIND i g start") == "OK 1\n0 2 4 2 w#1"
    expect ask_untimed("w", "POLL 9 0")
      == "OK 3\nASSIGN 0 2 2\nRECORD 0 2 k 1234\nRECORD 0 3 k 1234"
  })
}

test "a later join never moves a group, whether it's running, empty or restarted" {
  with_alerts(() => {
    expect ask("producer", "APPEND f bob 4") == "OK 0 2"
    condition = each("running", "empty", "restarted")
    if condition == "empty" { close("w") }
    if condition == "restarted" {
      kill()
      start([])
    }

    wait(100ms)
    expect ask("x", each("JOIN f alerts x end", "JOIN f alerts x")).starts_with("OK ")
    if condition == "running" { close("w") }
    wait(100ms)
    heard = ask_untimed("x", "POLL 9 0")
    expect heard.count("RECORD") == 1 and heard.ends_with("\nRECORD 0 2 bob 4")
  })
}

test "a group that began at the start keeps its backlog, until it's forgotten and begins again" {
  with_records(() => {
    join("ann")
    close("ann")
    wait(100ms)
    expect ask("bob", "JOIN t g bob end\nPOLL 0 0")
      == "OK 2 15000\nOK 2\nASSIGN 0 1 0\nASSIGN 1 1 0"

    close("bob")
    wait(100ms)
    expect ask("cy", "FORGET t g\nJOIN t g cy end\nPOLL 9 0")
      == "OK\nOK 3 15000\nOK 2\nASSIGN 0 1 2\nASSIGN 1 1 1"
  })
}

// ## Races and failures

// The values of the records in a poll's reply, in order of value.
fn values_in(reply: Str) -> List<Text> {
  reply.lines()
    .filter(it => it.starts_with("RECORD "))
    .map(it => "{it.cut_last(' ').1 else ""}")
    .sorted()
}

test "a join that races with appends takes its ends at one moment, and misses nothing after it" {
  with_records(() => {
    set_disk_fault(:slow(50ms))
    _ = simulate(
      only: [],
      () => tasks.all(
        // Each TOPICS ends a change, so the two partitions grow in turn.
        () => ask(
          "producer",
          ["d 4", "a 5", "d 6", "a 7"].map(it => "APPEND t {it}").join("\nTOPICS\n"),
        ),
        () => {
          wait(Duration.from_ms(Sim.below(6) * 40))
          expect ask("ann", "JOIN t g ann end\nAPPEND t d 8").starts_with("OK 1 15000\nOK 0 ")
        },
      ),
    )

    wait(1s)
    heard = values_in(ask("ann", "POLL 9 0")).join(" ")
    expect not heard.is_empty() and "4 5 6 7 8".ends_with(heard)
  })
}

test "when two first joins race, the one that's saved first says where every partition begins" {
  with_records(() => {
    simulate(only: [], () => {
      _ = tasks.all(
        () => { expect ask("ann", "JOIN t g ann end").starts_with("OK ") },
        () => join("bob"),
      )
    })

    // That member still owns both partitions. Its id needn't be the lower one.
    lag = ask("admin", "LAG t g").lines()[1..].map(line => line.cut('#').0).join(", ")
    expect lag is "0 2 2 0 ann, 1 1 1 0 ann" | "0 0 2 2 bob, 1 0 1 1 bob"
  })
}

// The second join has nothing of its own to save.
test "a join gets no OK while its group's beginning is still on its way to the disk" {
  with_records(() => {
    set_disk_fault(:slow(1s))
    _ = write_bytes("ann", "JOIN t g ann end\n", 10ms)
    expect ask("bob", "JOIN t g bob end") == "OK 2 15000"

    power_loss()
    set_disk_fault(:ok)
    start([])
    expect ask("admin", "LAG t g") == "OK 2\n0 2 2 0 -\n1 1 1 0 -"
  })
}

test "a group that begins at the end during a removal holds just what's appended after it" {
  with_records(() => {
    expect race_with_removal(() => ask("ann", "JOIN t g ann end\nAPPEND t d 6")).ends_with("OK 0 2")
    expect values_in(ask("ann", "POLL 9 0")).join(" ") is "6" | "5 6"
    expect after_removal("t").starts_with("0 2 3 2 ")
  })
}

test "whatever fails, a confirmed join at the end is kept, and no group is left anywhere else" {
  with_records(() => {
    reply = simulate(() => ask("ann", "JOIN t g ann end"))

    power_loss()
    start([])
    expect ask("later", "APPEND t d 4") == "OK 0 2"
    lag = ask("later", "LAG t g")
    was_saved = lag == "OK 2\n0 2 3 1 -\n1 1 1 0 -"
    expect was_saved or (lag == "ERR missing" and not reply.starts_with("OK"))
  })
}
