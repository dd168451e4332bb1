// The situations that scenes in several files begin with.
import sim
import tasks
import server/scenarios { set_disk_fault, wait }
import ../main
import ./client { ask, join, time_of }

pub const arguments: List<Str> = ["--listen", "127.0.0.1:8090"]

pub fn with_server(session_timeout: Str? = none, scene: fn()) {
  var settings = copy arguments
  if session_timeout is some(timeout) { settings.extend(["--session-timeout", timeout]) }
  scenarios.run(main.main, settings: settings, scene)
}

// Starts a server whose topic t has two partitions. The first has two records, and the second one.
pub fn with_records(scene: fn()) {
  with_server(() => {
    expect ask("producer", "CREATE t 2\nAPPEND t d 1\nAPPEND t d 2\nAPPEND t a 3")
      == "OK\nOK 0 0\nOK 0 1\nOK 1 0"
    scene()
  })
}

// Starts a server whose session timeout is a second. Ann owns both of t's partitions, and knows it.
pub fn with_short_timeout(scene: fn()) {
  with_server(session_timeout: "1s", () => {
    expect ask("ann", "CREATE t 2\nJOIN t g ann\nPOLL 0 0")
      == "OK\nOK 1 1000\nOK 2\nASSIGN 0 1 0\nASSIGN 1 1 0"
    scene()
  })
}

// Appends a fourth record, to partition 0, and has Ann commit all four. Returns that record's time.
pub fn read_past_a_later_record() -> Text {
  wait(1s)
  expect ask("producer", "APPEND t d 4") == "OK 0 2"
  join("ann")
  expect ask("ann", "POLL 9 0\nCOMMIT 0 1 3\nCOMMIT 1 1 1").ends_with("\nOK\nOK")
  time_of("admin", "t 0 2")
}

// Makes all of t's records due, and takes the action at any time until the sweeper's next turn is
// over. Half of the runs also append a record, which is due at once and may miss that turn.
pub fn race_with_removal(action: concurrent fn() -> Text) -> Text {
  set_disk_fault(:slow(50ms))
  (_, reply) = simulate(
    only: [],
    () => tasks.all(
      () => {
        expect ask("limiter", "RETAIN t - 0") == "OK"
        if Sim.below(2) == 0 { expect ask("producer", "APPEND t a 5").starts_with("OK") }
      },
      () => {
        wait(Duration.from_ms(Sim.below(14) * 50))
        action()
      },
    ),
  )

  wait(2s)
  reply
}
