// Moving a group back, to a time or to the start.
import tasks
import time
import server/scenarios { power_loss, start, wait }
import ./client {
  Extent, after_removal, append_timed, ask, ask_last, ask_untimed, extents, join, notices,
  poll_during,
}
import ./setups {
  race_with_removal, read_past_a_later_record, with_records, with_server, with_short_timeout,
}

with scenarios

// ## Where a rewind goes

test "a rewind makes a running group read again from that time, and refuses earlier commits" {
  with_records(() => {
    time = read_past_a_later_record()
    heard = poll_during("ann", () => {
      expect ask("admin", "REWIND t g {time}") == "OK 2\n0 2 3 1 ann#1\n1 1 1 0 ann#1"
    })

    expect heard == "OK 3\nASSIGN 0 2 2\nASSIGN 1 2 1\nRECORD 0 2 d 4"
    expect ask("ann", "COMMIT 0 1 3") == "ERR stale"

    power_loss()
    start([])
    expect ask("later", "LAG t g") == "OK 2\n0 2 3 1 -\n1 1 1 0 -"
    expect ask("later", "REWIND t g 1970-01-01T00:00:00Z") == "OK 2\n0 0 3 3 -\n1 0 1 1 -"
  })
}

test "a rewind to the start is like any other" {
  with_records(() => {
    expect ask("admin", "REWIND t g start\nREWIND u g start") == "ERR missing\nERR missing"
    _ = read_past_a_later_record()
    expect ask("admin", "REWIND t g start") == "OK 2\n0 0 3 3 ann#1\n1 0 1 1 ann#1"
    expect ask("ann", "COMMIT 0 1 3") == "ERR stale"
    expect notices("ann") == "OK 2\nASSIGN 0 2 0\nASSIGN 1 2 0"
    expect ask_last("admin", "REWIND t g START") == "ERR bad"
  })
}

test "a rewind to the far future skips nothing, and a handover goes on after it" {
  with_records(() => {
    expect ask("admin", "REWIND t g 2020-01-01T00:00:00Z") == "ERR missing"
    join("ann")
    join("bob")
    _ = ask("ann", "POLL 9 0\nCOMMIT 0 1 1")
    expect ask("admin", "REWIND t g 9999-12-31T23:59:59Z") == "OK 2\n0 1 2 1 ann#1\n1 0 1 1 ann#1"

    expect ask("ann", "RELEASE 1 1 0") == "ERR stale"
    expect notices("ann") == "OK 3\nASSIGN 0 2 1\nASSIGN 1 2 0\nREVOKE 1 2"
    expect ask("ann", "RELEASE 1 2 0") == "OK"
    expect notices("bob") == "OK 1\nASSIGN 1 3 0"
    expect ask_last("admin", "REWIND t g yesterday") == "ERR bad"
  })
}

fn moment(text: Str) -> Moment { time.parse(text) else panic("{text} isn't a time") }

// Writes the time to the microsecond, as a clock that many hours ahead of UTC shows it.
fn finely(at: Moment, zone: Int = 0) -> Text {
  seconds = time.format(at + 1h * zone).first_bytes(19)
  "{seconds}.{(at.micros() % 1_000_000).zero_pad(6)}+{zone.zero_pad(2)}:00"
}

test "a rewind takes a time as the start of its millisecond, for where it goes and for what's gone" {
  with_server(() => {
    expect ask("w", "CREATE u 1\nJOIN u g w") == "OK\nOK 1 15000"
    saved = append_timed("u", ["k v"])[0]
    (at, record) = (moment(saved), "RECORD 0 0 {saved} k v")
    expect ask("w", "POLL 9 0\nCOMMIT 0 1 1") == "OK 2\nASSIGN 0 1 0\n{record}\nOK"

    expect ask("admin", "REWIND u g {finely(at + 1us)}") == "OK 1\n0 0 1 1 w#1"
    expect ask("w", "POLL 9 0\nCOMMIT 0 2 1") == "OK 2\nASSIGN 0 2 0\n{record}\nOK"
    expect ask("admin", "REWIND u g {finely(at + 999us, zone: 2)}") == "OK 1\n0 0 1 1 w#1"
    expect ask("w", "POLL 9 0\nCOMMIT 0 3 1") == "OK 2\nASSIGN 0 3 0\n{record}\nOK"
    expect ask("admin", "REWIND u g {finely(at + 1ms)}") == "OK 1\n0 1 1 0 w#1"
    expect ask("w", "POLL 9 0") == "OK 1\nASSIGN 0 4 1"

    expect ask("admin", "RETAIN u - 0") == "OK" and after_removal("u") == "0 1 1 0 {saved} -"
    expect ask("admin", "REWIND u g {finely(at + 1us)}") == "ERR gone"
    expect ask("w", "COMMIT 0 4 1") == "OK"
    expect ask("admin", "REWIND u g {finely(at + 1ms)}") == "OK 1\n0 1 1 0 w#1"
  })
}

test "a rewind makes a release stale but leaves its deadline, so its owner may be evicted" {
  with_short_timeout(() => {
    join("bob")
    expect notices("ann") == "OK 1\nREVOKE 1 1" and ask("ann", "POLL 0 1300") == "OK 0"
    expect ask("admin", "REWIND t g start").starts_with("OK 2")
    expect ask("ann", "RELEASE 1 1 0") == "ERR stale"
    wait(800ms)
    expect ask_last("ann", "POLL 0 0") == "ERR evicted"
  })
}

// ## Rewinds and removal

test "a rewind that would miss a removed record is refused, and changes nothing" {
  with_server(() => {
    expect ask("admin", "CREATE d 2") == "OK"
    lost = append_timed("d", ["bob 1", "ann 2", "ann 3"])[1]
    expect ask("m", "JOIN d g m\nPOLL 9 0\nCOMMIT 0 1 1\nCOMMIT 1 1 2").ends_with("\nOK\nOK")
    expect ask("admin", "RETAIN d - 4") == "OK"
    expect after_removal("d") == "0 0 1 4 - -\n1 1 2 4 {lost} -"

    expect ask("admin", "REWIND d g {lost}\nREWIND d no {lost}") == "ERR gone\nERR missing"
    expect ask("m", "COMMIT 1 1 2") == "OK"
    expect ask("admin", "REWIND d g {time.format(moment(lost) + 1ms)}")
      == "OK 2\n0 1 1 0 m#1\n1 1 2 1 m#1"
    expect ask("m", "COMMIT 1 1 2") == "ERR stale"

    expect ask("admin", "REWIND d g start") == "OK 2\n0 0 1 1 m#1\n1 1 2 1 m#1"
    expect ask_untimed("m", "POLL 9 0")
      == "OK 4\nASSIGN 0 3 0\nASSIGN 1 3 1\nRECORD 0 0 bob 1\nRECORD 1 1 ann 3"
  })
}

test "a rewound group holds its records again, until a release passes them" {
  with_server(() => {
    expect ask("w", "CREATE t 1\nJOIN t g w") == "OK\nOK 1 15000"
    times = append_timed("t", ["k 1234"; 2])
    expect ask("w", "POLL 9 0\nCOMMIT 0 1 2").ends_with("\nOK")
    expect ask("admin", "REWIND t g start") == "OK 1\n0 0 2 2 w#1"
    expect ask("admin", "RETAIN t - 0") == "OK" and after_removal("t") == "0 0 2 10 - g"

    expect ask_untimed("w", "POLL 9 0")
      == "OK 3\nASSIGN 0 2 0\nRECORD 0 0 k 1234\nRECORD 0 1 k 1234"
    expect ask("w", "RELEASE 0 2 1") == "OK" and after_removal("t") == "0 1 2 5 {times[0]} g"
  })
}

test "a rewind that races with a removal either replays every record or is refused" {
  with_records(() => {
    _ = read_past_a_later_record()
    reply = race_with_removal(() => ask("operator", "REWIND t g 1970-01-01T00:00:00Z"))
    heard = ask_untimed("ann", "POLL 9 0")
    if reply == "ERR gone" {
      expect not heard.contains("ASSIGN") and after_removal("t").starts_with("0 3 3 0 ")
    } else {
      expect reply.starts_with("OK 2\n0 0 3 3 ")
      expect ["0 0 d 1", "0 1 d 2", "0 2 d 4", "1 0 a 3"].all(it => heard.contains("RECORD {it}"))
    }
  })
}

test "a group that's created or rewound to the start during a removal holds what it begins with" {
  with_records(() => {
    is_new = each(true, false)
    if not is_new { _ = read_past_a_later_record() }

    request = if is_new { "JOIN t g ann" } else { "REWIND t g start" }
    expect race_with_removal(() => ask("ann", request)).starts_with("OK ")
    heard = ask("ann", "POLL 9 0")
    for partition, extent in extents(after_removal("t")) {
      Extent { start: first, end, .. } = extent
      expect heard.contains("ASSIGN {partition} {if is_new { 1 } else { 2 }} {first}")
      expect heard.contains("RECORD {partition} {first} ") == (first != end)
    }
  })
}

// ## Races and failures

test "a commit that races with a rewind never undoes it" {
  with_records(() => {
    _ = read_past_a_later_record()
    simulate(only: [], () => {
      _ = tasks.all(
        () => ask("admin", "REWIND t g 1970-01-01T00:00:00Z"),
        () => ask("ann", "COMMIT 0 1 3"),
      )
    })

    expect ask("admin", "GROUPS t") == "OK 1\ng 4 1 settled"
  })
}

test "a rewind to the far future moves nothing back, even if a commit gets in during its search" {
  with_records(() => {
    join("ann")
    _ = ask("ann", "POLL 9 0")
    (_, heard) = simulate(
      only: [],
      () => tasks.all(
        () => ask("admin", "REWIND t g 9999-12-31T23:59:59Z"),
        () => ask("ann", "APPEND t d 4\nPOLL 9 0\nCOMMIT 0 1 3"),
      ),
    )

    position = if heard.ends_with("\nOK") { 3 } else { 0 }
    expect ask("admin", "LAG t g").starts_with("OK 2\n0 {position} 3 ")
  })
}

// Positions are saved and leases aren't, so a failure mustn't keep one half of a rewind.
test "whatever fails, a confirmed rewind is kept, and no earlier commit undoes a saved one" {
  with_records(() => {
    _ = read_past_a_later_record()
    reply = simulate(() => ask("operator", "REWIND t g 1970-01-01T00:00:00Z"))
    wait(3s)
    lag = ask("before", "GROUPS t")
    was_saved = lag.starts_with("OK 1\ng 4 ")
    expect was_saved or (lag.starts_with("OK 1\ng 0 ") and not reply.starts_with("OK"))
    _ = ask("ann", "COMMIT 0 1 3")

    power_loss()
    start([])
    expect ask("after", "GROUPS t") == "OK 1\ng {if was_saved { 4 } else { 0 }} 0 empty"
  })
}
