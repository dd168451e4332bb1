// Joining a group, polling, and the ways in which a member goes.
import tasks
import server/scenarios { checkpoint, close, send_sigterm, set_disk_fault, wait, write_bytes }
import ./client { ask, ask_last, ask_untimed, join, notices, poll_during }
import ./setups { with_records, with_server, with_short_timeout }

with scenarios

// ## Joins

test "each group reads the whole history at its own pace" {
  with_records(() => {
    expect ask("fast", "JOIN t billing ann") == "OK 1 15000"
    expect ask("slow", "JOIN t audit bob") == "OK 2 15000"
    expect ask_untimed("fast", "POLL 9 0")
      == "OK 5\nASSIGN 0 1 0\nASSIGN 1 1 0\nRECORD 0 0 d 1\nRECORD 0 1 d 2\nRECORD 1 0 a 3"
    expect ask("fast", "POLL 9 0") == "OK 0"
    expect ask_untimed("slow", "POLL 1 0") == "OK 3\nASSIGN 0 1 0\nASSIGN 1 1 0\nRECORD 0 0 d 1"
  })
}

test "a connection joins once, and polls only after that" {
  with_records(() => {
    expect ask("ann", "POLL 1 0") == "ERR not_joined"
    expect ask("ann", "JOIN u g ann") == "ERR missing"
    join("ann")
    expect ask("ann", "JOIN t other ann") == "ERR joined"
    expect ask_last("ann", "POLL 1 10001") == "ERR bad"
  })
}

test "two members may have one name, and are told apart by their ids" {
  with_server(() => {
    expect ask("admin", "CREATE t 1\nAPPEND t k v") == "OK\nOK 0 0"
    expect ask("first", "JOIN t g w") == "OK 1 15000"
      and ask("second", "JOIN t g w") == "OK 2 15000"
    expect ask("admin", "GROUPS t\nLAG t g") == "OK 1\ng 1 2 settled\nOK 1\n0 0 1 1 w#1"
    expect ask("second", "POLL 9 0\nCOMMIT 0 1 0") == "OK 0\nERR stale"

    close("first")
    expect ask_untimed("second", "POLL 9 5000") == "OK 2\nASSIGN 0 2 0\nRECORD 0 0 k v"
    expect ask("admin", "LAG t g") == "OK 1\n0 0 1 1 w#2"
  })
}

test "groups of the same name on different topics are separate" {
  with_records(() => {
    expect ask("admin", "CREATE tt 1") == "OK"
    join("ann")
    expect ask("bob", "JOIN tt g bob").starts_with("OK ")
    expect ask("admin", "GROUPS t\nGROUPS tt") == "OK 1\ng 3 1 settled\nOK 1\ng 0 1 settled"
  })
}

// ## Polls

test "a poll waits for a record or a notice, or until its time is up" {
  with_records(() => {
    join("ann")
    expect ask("ann", "POLL 9 9000").starts_with("OK 5")

    since = checkpoint()
    expect ask("ann", "POLL 9 9000") == "OK 0"
    expect 9000 <= checkpoint().at - since.at < 9500

    expect poll_during("ann", () => { _ = ask("producer", "APPEND t a 4") })
      == "OK 1\nRECORD 1 1 a 4"
    expect poll_during("ann", () => join("bob")) == "OK 1\nREVOKE 1 1"
    expect ask("ann", "POLL 9 9000\nTOPICS") == "OK 0\nOK 1\nt 2"
  })
}

test "a poll that fills its megabyte gives the next partition its turn" {
  value = "x".repeat(400_000)
  with_server(() => {
    expect ask("producer", "CREATE t 2") == "OK"
    for i in 0..4 { expect ask("producer", "APPEND t bob {value}") == "OK 0 {i}" }
    expect ask("producer", "APPEND t ann {value}") == "OK 1 0"
    join("w")
    expect notices("w") == "OK 2\nASSIGN 0 1 0\nASSIGN 1 1 0"

    replies = List.filled_by(3, _ => ask_untimed("w", "POLL 9 0").replace(value, "…"))
    expect replies[0] == "OK 3\nRECORD 0 0 bob …\nRECORD 0 1 bob …\nRECORD 0 2 bob …"
    expect replies[1] == "OK 2\nRECORD 1 0 ann …\nRECORD 0 3 bob …"
    expect replies[2] == "OK 0"
  })
}

test "a shutdown doesn't wait for a poll" {
  with_records(() => {
    join("ann")
    _ = ask("ann", "POLL 9 0")
    expect poll_during("ann", send_sigterm) == ""
  })
}

// ## Departures

test "when a member's connection closes, its partitions go to the others, even with a full disk" {
  with_records(() => {
    join("ann")
    join("bob")
    set_disk_fault(each(:ok, :full))
    expect poll_during("bob", () => close("ann"))
      == "OK 5\nASSIGN 0 2 0\nASSIGN 1 2 0\nRECORD 0 0 d 1\nRECORD 0 1 d 2\nRECORD 1 0 a 3"
  })
}

test "members of several groups that leave while the disk is busy are all removed" {
  with_records(() => {
    for name in ["ann", "bob", "cy"] { join(name) }
    for name in ["di", "ed"] { expect ask(name, "JOIN t h {name}").starts_with("OK ") }

    set_disk_fault(:slow(1s))
    _ = write_bytes("producer", "APPEND t a 4\n", 1ms)
    simulate(only: [], () => {
      _ = tasks.map(["ann", "bob", "di", "ed"], name => close(name))
    })

    wait(5s)
    expect ask("admin", "GROUPS t") == "OK 2\ng 4 1 settled\nh 4 0 empty"
  })
}

test "a member that leaves while syncs fail is removed once the disk works again" {
  with_records(() => {
    join("ann")
    join("bob")
    set_disk_fault(:error)
    expect ask_last("producer", "APPEND t a 4") == "ERR unsure"
    close("ann")
    wait(3s)

    set_disk_fault(:ok)
    wait(3s)
    expect notices("bob") == "OK 2\nASSIGN 0 2 0\nASSIGN 1 2 0"
  })
}

test "whatever fails, a join leaves no member behind once its connection has ended" {
  with_records(() => {
    _ = simulate(() => ask("ann", "JOIN t g ann"))
    close("ann")
    wait(5s)

    join("bob")
    expect notices("bob") == "OK 2\nASSIGN 0 1 0\nASSIGN 1 1 0"
  })
}

// ## Silence

test "a member that goes silent is dropped after the session timeout, and one that polls isn't" {
  with_records(() => {
    join("ann")
    join("bob")
    expect ask("bob", "POLL 0 7000") == "OK 0"
    expect ask("bob", "POLL 0 7000") == "OK 0"
    expect ask("bob", "POLL 0 2000") == "OK 2\nASSIGN 0 2 0\nASSIGN 1 2 0"
    expect ask_last("ann", "POLL 0 0") == ""

    // The time that a poll waits doesn't count as silence.
    expect ask("bob", "POLL 0 9000") == "OK 0"
    wait(14s)
    expect notices("bob") == "OK 0"
  })
}

// Ann still has her partitions a little before that much time has passed, and not a little after.
fn expect_ann_dropped_after(time: Duration) {
  wait(time - 300ms)
  expect ask("admin", "LAG t g") == "OK 2\n0 0 0 0 ann#1\n1 0 0 0 ann#1"
  wait(300ms)
  expect ask("admin", "LAG t g") == "OK 2\n0 0 0 0 -\n1 0 0 0 -"
}

test "a member that hangs in a poll is dropped a session timeout after the poll's wait is up" {
  with_short_timeout(() => {
    _ = write_bytes("ann", "POLL 9 10000\n", 1ms)
    expect_ann_dropped_after(11s)
  })
}

test "a member that hangs partway through a line is dropped after the session timeout" {
  with_short_timeout(() => {
    _ = write_bytes("ann", "POLL 9 100", 1ms)
    expect_ann_dropped_after(1s)
  })
}

test "a member that hangs in a poll holds up a newcomer for only a session timeout" {
  with_short_timeout(() => {
    _ = write_bytes("ann", "POLL 9 10000\n", 1ms)
    since = checkpoint()
    join("bob")
    expect ask("bob", "POLL 9 9000") == "OK 2\nASSIGN 0 2 0\nASSIGN 1 2 0"
    expect 1000 <= checkpoint().at - since.at < 1300
  })
}

test "a member that stops reading its replies is dropped too" {
  with_records(() => {
    join("ann")
    join("bob")
    expect ask("ann", "POLL 0 0\nRELEASE 1 1 0").ends_with("\nOK")
    expect ask("ann", "POLL 9 0").starts_with("OK 2")
    expect ask("bob", "POLL 0 0") == "OK 1\nASSIGN 1 2 0"

    // The test stops reading after a millisecond, long before the large record comes.
    _ = write_bytes("ann", "POLL 9 9000\n", 1ms)
    expect ask("producer", "APPEND t d " + "x".repeat(400_000)) == "OK 0 2"
    expect ask("bob", "POLL 0 9000") == "OK 0"
    expect ask("bob", "POLL 0 9000") == "OK 1\nASSIGN 0 2 0"
  })
}
