// Limits on a topic's history, and which records they remove.
import random
import time
import server/scenarios {
  becomes_true, close, kill, main_host, move_clock, power_loss, start, wait,
}
import ./client {
  after_removal, append_timed, ask, ask_all, ask_last, ask_untimed, join, random_value, time_of,
}
import ./setups { race_with_removal, with_records, with_server }

with scenarios

// ## Limits

test "each topic has its own limits, which survive a power failure" {
  with_server(() => {
    expect ask("admin", "CREATE a 1\nCREATE b 1\nRETAIN a") == "OK\nOK\nOK - -"
    expect ask("admin", "RETAIN a 0 -\nRETAIN a\nRETAIN b") == "OK\nOK 0 -\nOK - -"
    expect ask("admin", "RETAIN a 1000000000000 1000000000000000\nRETAIN b - 0") == "OK\nOK"

    power_loss()
    start([])
    expect ask("later", "RETAIN a\nRETAIN b") == "OK 1000000000000 1000000000000000\nOK - 0"
    expect ask("later", "RETAIN a - -\nRETAIN a") == "OK\nOK - -"
  })
}

test "limits are refused if they're malformed, or there's no such topic" {
  with_server(() => {
    expect ask("admin", "CREATE a 1") == "OK"
    for i, line in ["RETAIN a 5", "RETAIN a -1 -", "RETAIN a 1000000000001 -"] {
      expect ask_last("stranger-{i}", line) == "ERR bad"
    }

    expect ask("admin", "RETAIN no\nRETAIN no - -\nRETAIN a") == "ERR missing\nERR missing\nOK - -"
  })
}

// ## What goes

test "records over the size limit go for good, and a new group begins with those that are left" {
  with_server(() => {
    expect ask("admin", "CREATE a 1") == "OK"
    times = append_timed("a", ["k 1234"; 5])
    expect ask("admin", "RETAIN a") == "OK - -" and after_removal("a") == "0 0 5 25 - -"
    expect ask("admin", "RETAIN a - 10") == "OK" and after_removal("a") == "0 3 5 10 {times[2]} -"
    expect ask_untimed("reader", "READ a 0 2 9\nREAD a 0 3 9\nREAD a 0 6 9")
      == "ERR gone\nOK 2\nRECORD 0 3 k 1234\nRECORD 0 4 k 1234\nERR range"
    expect ask("admin", "RETAIN a - 9") == "OK" and after_removal("a") == "0 4 5 5 {times[3]} -"
    expect ask("admin", "RETAIN a - -") == "OK" and after_removal("a") == "0 4 5 5 {times[3]} -"

    expect ask_untimed("w", "JOIN a g w\nPOLL 9 0")
      == "OK 1 15000\nOK 2\nASSIGN 0 1 4\nRECORD 0 4 k 1234"
    expect ask("admin", "GROUPS a") == "OK 1\ng 1 1 settled"
  })
}

test "groups hold due records until they commit them or are forgotten, even after a crash" {
  with_server(() => {
    expect ask("admin", "CREATE b 1") == "OK"
    times = append_timed("b", ["k 1234"; 4])
    for name in ["y", "x"] {
      expect ask(name, "JOIN b {name} m\nPOLL 9 0").count("RECORD") == 4
    }

    expect ask("admin", "RETAIN b - 0") == "OK" and after_removal("b") == "0 0 4 20 - x"
    expect ask("x", "COMMIT 0 1 3") == "OK" and ask("y", "COMMIT 0 1 1") == "OK"
    close("y")
    expect after_removal("b") == "0 1 4 15 {times[0]} y"
    expect ask("admin", "FORGET b y") == "OK" and after_removal("b") == "0 3 4 5 {times[2]} x"
    expect ask("x", "COMMIT 0 1 4") == "OK" and after_removal("b") == "0 4 4 0 {times[3]} -"

    kill()
    start([])
    close("admin")
    expect ask("admin", "RETAIN b\nAPPEND b k next") == "OK - 0\nOK 0 4"
    expect after_removal("b") == "0 4 5 5 {times[3]} x"
  })
}

test "an old record goes with no request, and times don't go back after that and a restart" {
  with_server(() => {
    expect ask("admin", "CREATE c 1\nRETAIN c 3000 -") == "OK\nOK"
    times = append_timed("c", ["k v"])
    wait(1s)
    expect ask_untimed("admin", "READ c 0 0 9") == "OK 1\nRECORD 0 0 k v"
    wait(4s)
    expect ask("admin", "READ c 0 0 9\nREAD c 0 1 9") == "ERR gone\nOK 0"
    expect after_removal("c") == "0 1 1 0 {times[0]} -"

    power_loss()
    move_clock(-1h)
    start([])
    expect ask("later", "APPEND c k w\nREAD c 0 1 9") == "OK 0 1\nOK 1\nRECORD 0 1 {times[0]} k w"
  })
}

test "one append under a clock that's ahead keeps its partition's times ahead until it catches up" {
  with_server(() => {
    expect ask("admin", "CREATE t 1") == "OK"
    move_clock(24h)
    ahead = append_timed("t", ["k 1"])[0]
    move_clock(-24h)
    expect append_timed("t", ["k 2"]) == [ahead]
    expect ask("admin", "RETAIN t 0 -") == "OK" and after_removal("t") == "0 0 2 4 - -"

    expect ask("admin", "RETAIN t - 0") == "OK" and after_removal("t") == "0 2 2 0 {ahead} -"
    join("ann")
    expect ask("admin", "REWIND t g {time.format(Clock.now())}") == "ERR gone"
    move_clock(24h)
    expect ask("admin", "REWIND t g {time.format(Clock.now())}") == "OK 1\n0 2 2 0 ann#1"
  })
}

test "once the limits are lifted, nothing more goes, even if a removal was on its way" {
  with_records(() => {
    seen = race_with_removal(() => {
      expect becomes_true(1s, () => ask("operator", "RETAIN t") == "OK - 0")
      ask_all("operator", ["RETAIN t - -", "READ t 0 0 0", "READ t 1 0 0"]).join("\n")
    })

    expect ask("admin", "RETAIN t - -\nREAD t 0 0 0\nREAD t 1 0 0") == seen
  })
}

// ## A failing or full disk

test "whatever fails during a removal, it takes just what's due and passed, once the disk works" {
  with_records(() => {
    join("ann")
    expect ask("ann", "POLL 9 0\nCOMMIT 0 1 1\nCOMMIT 1 1 1").ends_with("\nOK\nOK")
    time = time_of("ann", "t 0 0")
    reply = simulate(() => {
      confirmation = ask("operator", "RETAIN t - 1")
      wait(1s)
      confirmation
    })

    wait(3s)
    expect ask("before", "RETAIN t") == "OK - 1" or reply != "OK"
    seen = ask("before", "PARTITIONS t")
    power_loss()
    start([])
    expect ask("after", "PARTITIONS t") == seen
    if ask("after", "RETAIN t") == "OK - 1" {
      expect seen == "OK 2\n0 1 2 2 {time} g\n1 1 1 0 {time} -"
    } else {
      expect seen == "OK 2\n0 0 2 4 - -\n1 0 1 2 - -"
    }

    expect ask_untimed("after", "JOIN t g bob\nPOLL 9 0").ends_with("\nRECORD 0 1 d 2")
  })
}

fn is_confirmed(append: Str) -> Bool {
  reply = ask("producer", append)
  close("producer")
  reply.starts_with("OK ")
}

test "once appends have filled the disk, limits make room, and then any amount more fits" {
  set_time_limit(120s)
  var rng = random.new(1)
  append = "APPEND t k " + random_value(edit rng, 400_000)
  with_server(() => {
    main_host().edit_disk(disk => { disk.free_bytes = 40 << 20 })
    expect ask("admin", "CREATE t 1") == "OK"

    // The store finds a little more room as it tidies up, so this goes on until that's used too.
    var count = 0
    while becomes_true(20s, () => is_confirmed(append)) { count += 1 }

    expect 10 < count < 100 and ask_last("refused", append) == "ERR unavailable"
    expect ask("admin", "RETAIN t - 1000000") == "OK"
    expect after_removal("t").starts_with("0 {count - 2} {count} 800002 ")
    expect becomes_true(10s, () => is_confirmed(append))
    for i in 1..150 { expect ask("producer", append) == "OK 0 {count + i}" }
  })
}
