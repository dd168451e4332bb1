// Commits and releases, and how a partition passes from one member to the next.
import random
import tasks
import server/scenarios { checkpoint, close, power_loss, set_disk_fault, start, wait }
import ./client { ask, ask_all, ask_last, ask_untimed, join, notices, poll_during }
import ./setups { with_records, with_server, with_short_timeout }

with scenarios

// ## Commits

test "a commit can't go back, or pass a record that the member wasn't sent" {
  with_records(() => {
    expect ask("ann", "COMMIT 0 1 0") == "ERR not_joined"
    join("ann")
    _ = ask("ann", "POLL 1 0")
    expect ask("ann", "COMMIT 0 1 2\nRELEASE 0 1 2") == "ERR range\nERR range"
    expect ask("ann", "COMMIT 0 1 1\nCOMMIT 0 1 1\nCOMMIT 0 1 0") == "OK\nOK\nERR range"
    expect ask("ann", "COMMIT 2 1 0") == "ERR stale"
  })
}

test "commits that arrive together share a sync, and each is accepted or refused in its turn" {
  with_records(() => {
    expect ask("ann", "COMMIT 0 1 0\nCOMMIT 0 1 0") == "ERR not_joined\nERR not_joined"
    join("ann")
    _ = ask("ann", "POLL 9 0")
    join("bob")
    set_disk_fault(:slow(1s))
    since = checkpoint()
    expect ask("ann", "COMMIT 0 1 2\nCOMMIT 0 1 1\r\nRELEASE 1 1 0\nCOMMIT 1 1 1\nLAG t g")
      == "OK\nERR range\nOK\nERR stale\nOK 2\n0 2 2 0 ann#1\n1 0 1 1 bob#2"
    expect checkpoint().at - since.at < 2000
    expect ask_last("ann", "COMMIT 0 1 2\nCOMMIT 0\nCOMMIT 0 1 2") == "OK\nERR bad"
  })
}

test "whatever fails, commits that arrive together are kept if they were confirmed" {
  with_records(() => {
    join("ann")
    _ = ask("ann", "POLL 9 0")
    reply = simulate(() => ask("ann", "COMMIT 0 1 2\nCOMMIT 0 1 3\nRELEASE 1 1 1"))

    power_loss()
    start([])
    lag = ask("admin", "GROUPS t")
    was_saved = lag == "OK 1\ng 0 0 empty"
    was_dropped = lag == "OK 1\ng 3 0 empty" and not reply.contains("OK")

    // The network may deliver the first commit before the release, which then has its own sync.
    was_split = lag == "OK 1\ng 1 0 empty" and reply.count("OK") <= 1
    expect was_saved or was_dropped or was_split
  })
}

test "whatever fails, a confirmed commit is kept, and a restart leaves no members behind" {
  with_records(() => {
    join("ann")
    _ = ask("ann", "POLL 9 0")
    reply = simulate(() => ask("ann", "COMMIT 0 1 2"))

    power_loss()
    start([])
    join("bob")
    heard = notices("bob")
    was_saved = heard == "OK 2\nASSIGN 0 1 2\nASSIGN 1 1 0"
    was_dropped = heard == "OK 2\nASSIGN 0 1 0\nASSIGN 1 1 0"
    expect was_saved or (was_dropped and reply != "OK")
  })
}

// ## Releases

test "a partition is reassigned once its owner releases it, from where the owner got to" {
  with_records(() => {
    join("ann")
    expect ask("ann", "POLL 9 0").starts_with("OK 5")
    join("bob")
    expect ask("producer", "APPEND t a 4") == "OK 1 1"
    expect ask("bob", "POLL 9 0") == "OK 0"
    expect ask("bob", "COMMIT 1 1 0\nRELEASE 1 2 0") == "ERR stale\nERR stale"

    expect ask("ann", "POLL 9 0") == "OK 1\nREVOKE 1 1"
    expect ask("ann", "COMMIT 1 1 0") == "OK"
    expect poll_during("bob", () => { expect ask("ann", "RELEASE 1 1 1") == "OK" })
      == "OK 2\nASSIGN 1 2 1\nRECORD 1 1 a 4"

    // Ann is now a former owner, whichever epoch she names. She still has the other partition.
    expect ask("ann", "COMMIT 1 1 1\nCOMMIT 1 2 1\nRELEASE 1 1 1")
      == "ERR stale\nERR stale\nERR stale"
    expect ask("ann", "COMMIT 0 1 2") == "OK"
  })
}

test "a partition that's released unasked comes back, to be read again from the commit" {
  with_records(() => {
    join("ann")
    _ = ask("ann", "POLL 9 0")
    expect ask_untimed("ann", "RELEASE 0 1 1\nPOLL 9 0") == "OK\nOK 2\nASSIGN 0 2 1\nRECORD 0 1 d 2"
  })
}

test "when a release races with the heir's departure and a join, the next owner starts from it" {
  with_records(() => {
    join("ann")
    _ = ask("ann", "POLL 9 0")
    join("bob")
    simulate(only: [], () => {
      _ = tasks.all(
        () => { expect ask("ann", "RELEASE 1 1 1") == "OK" },
        () => close("bob"),
        () => join("cy"),
      )
    })

    // Whoever got the partition in between, Cy ends up with it, and Ann's commit was her last.
    expect ask("ann", "COMMIT 1 1 1") == "ERR stale"
    close("ann")
    wait(100ms)
    expect ask("admin", "LAG t g") == "OK 2\n0 0 2 2 cy#3\n1 1 1 0 cy#3"
    expect ask_untimed("cy", "POLL 9 0").ends_with(" 1\nRECORD 0 0 d 1\nRECORD 0 1 d 2")
  })
}

// ## Late owners

test "an owner that ignores a request to release is evicted, and its commits are refused" {
  with_records(() => {
    join("ann")
    _ = ask("ann", "POLL 9 0")
    join("bob")
    expect notices("ann") == "OK 1\nREVOKE 1 1"
    for _ in 0..3 {
      expect ask("bob", "POLL 0 9000") == "OK 0"
      expect ask("ann", "COMMIT 0 1 1") == "OK"
    }

    expect ask("bob", "POLL 0 4000") == "OK 2\nASSIGN 0 2 1\nASSIGN 1 2 0"
    expect ask("ann", "COMMIT 0 1 2\nRELEASE 1 1 1") == "ERR stale\nERR stale"
    expect ask_last("ann", "POLL 9 0") == "ERR evicted"
    expect notices("bob") == "OK 0"
  })
}

test "a late owner is evicted after two session timeouts, which ends its waiting poll" {
  with_short_timeout(() => {
    since = checkpoint()
    join("bob")
    close("bob")  // The request to release stands, so the group is left with nobody.
    expect notices("ann") == "OK 1\nREVOKE 1 1"
    expect ask_last("ann", "POLL 9 9000") == "ERR evicted"
    expect 2000 <= checkpoint().at - since.at < 2700
    expect ask("admin", "GROUPS t") == "OK 1\ng 0 0 empty"
  })
}

test "a late owner whose time is up while syncs fail is evicted once the disk works again" {
  with_short_timeout(() => {
    join("bob")
    set_disk_fault(:error)
    expect ask_last("producer", "APPEND t a 4") == "ERR unsure"
    expect notices("ann") == "OK 1\nREVOKE 1 1"
    _ = tasks.all(
      () => { expect ask_last("ann", "POLL 0 9000") == "ERR evicted" },
      () => {
        expect ask("bob", "POLL 0 9000") == "OK 2\nASSIGN 0 2 0\nASSIGN 1 2 0"
      },
      () => {
        wait(3s)
        set_disk_fault(:ok)
      },
    )
  })
}

test "an owner that releases in time stays in the group" {
  with_records(() => {
    join("ann")
    join("bob")
    for second in 0..60 {
      if second == 20 { expect ask("ann", "RELEASE 1 1 0") == "OK" }
      for name in ["ann", "bob"] { expect ask(name, "POLL 0 400").starts_with("OK ") }
    }
  })
}

test "an owner that sends all of its releases at once isn't evicted for the time the disk takes" {
  with_server(session_timeout: "1s", () => {
    expect ask("ann", "CREATE t 256\nJOIN t g ann\nPOLL 0 0").count("ASSIGN") == 256
    set_disk_fault(:slow(20ms))
    join("bob")
    releases = notices("ann").lines()[1..].map(line => "RELEASE {line.trim_prefix("REVOKE ")} 0")
    expect ask_all("ann", releases) == List<Text>.filled(128, "OK")
    expect ask("admin", "GROUPS t") == "OK 1\ng 0 2 settled"
  })
}

// ## Many members at once

// A member that does as it's asked, and commits each record that it's sent.
type Worker {
  name: Text,
  epochs: Map<Text, Text> = Map(),
  positions: Map<Text, Int> = Map(),
  received: List<Text> = [],  // The records' keys.
}

fn Worker.new(name: Str) -> Worker {
  join(name)
  Worker { name }
}

// Returns the commits and releases that the poll's reply calls for.
fn Worker.poll(edit self, limit: Int, wait_ms: Int) -> List<Text> {
  var requests = List<Text>()
  for line in ask(@name, "POLL {limit} {wait_ms}").lines() {
    match line.words().list() {
      ["ASSIGN", partition, epoch, offset] => {
        @epochs[partition] = epoch
        @positions[partition] = offset.to_int() else panic("an offset is a number")
      }
      ["REVOKE", partition, epoch] =>
        requests.push("RELEASE {partition} {epoch} {@positions[partition]}")
      ["RECORD", partition, offset, _, key, _] => {
        expect offset.to_int() == @positions[partition]
        @positions[partition] += 1
        @received.push(key)
        requests.push("COMMIT {partition} {@epochs[partition]} {@positions[partition]}")
      }
      else => { expect line.starts_with("OK ") }
    }
  }

  requests
}

// Works for a few short polls, and waits for each reply. Returns the keys that it was sent.
fn consume(name: Str, rounds: Int) -> List<Text> {
  var worker = Worker(name)
  for _ in 0..rounds {
    for request in worker.poll(2, 200) { expect ask(name, request) == "OK" }
  }

  worker.received
}

test "members that join, read and leave at once handle each record exactly once between them" {
  with_server(() => {
    keys = List.filled_by(12, i => "k{i}").sorted()
    expect ask("admin", "CREATE t 4") == "OK"
    (_, early, second, third) = simulate(
      only: [],
      () => tasks.all(
        () => {
          for key in keys { _ = ask("producer", "APPEND t {key} v") }
        },
        () => {
          received = consume("ann", 3)
          close("ann")
          received
        },
        () => consume("bob", 20),
        () => consume("cy", 20),
      ),
    )
    expect (early + second + third).sorted() == keys
    expect ask("admin", "GROUPS t") == "OK 1\ng 0 2 settled"
  })
}

test "at any size and on a slow disk, members that answer at once all stay, settle and catch up" (
  seed: u64,
) {
  set_time_limit(120s)
  var rng = random.new(seed)
  (partition_count, record_count) = (1 + rng.below(256), rng.below(300))
  arrivals = List.filled_by(2 + rng.below(3), _ => Duration.from_ms(rng.below(5000)))
  sync_time = Duration.from_ms(1 + rng.below(1000))
  with_server(() => {
    expect ask("producer", "CREATE t {partition_count}") == "OK"
    _ = ask_all("producer", List.filled_by(record_count, i => "APPEND t k{i} v"))

    set_disk_fault(:slow(sync_time))
    end = Clock.monotonic() + 40s
    _ = tasks.map_index(arrivals.size, i => {
      wait(arrivals[i])
      var worker = Worker("m{i}")
      while Clock.monotonic() < end {
        requests = worker.poll(10_000, 5000)
        expect ask_all(worker.name, requests) == List<Text>.filled(requests.size, "OK")
      }
    })

    expect ask("admin", "GROUPS t") == "OK 1\ng 0 {arrivals.size} settled"
  })
}
