// The operators' reports, and forgetting a group.
import server/scenarios { close, power_loss, start, wait }
import ./client { ask, ask_last, join, notices }
import ./setups { with_records, with_server }

with scenarios

test "an operator sees each group's lag, and who owns each partition" {
  with_records(() => {
    expect ask("admin", "GROUPS t\nGROUPS u\nLAG t g") == "OK 0\nERR missing\nERR missing"
    join("ann")
    join("bob")
    expect ask("auditor", "JOIN t audit cy").starts_with("OK ")
    close("auditor")
    _ = ask("ann", "POLL 9 0\nCOMMIT 0 1 1")
    expect ask("admin", "GROUPS t") == "OK 2\naudit 3 0 empty\ng 2 2 rebalancing"

    expect ask("ann", "RELEASE 1 1 0") == "OK"
    expect ask("producer", "APPEND t a 4") == "OK 1 1"
    expect ask("admin", "GROUPS t") == "OK 2\naudit 4 0 empty\ng 3 2 settled"
    expect ask("admin", "LAG t g") == "OK 2\n0 1 2 1 ann#1\n1 0 2 2 bob#2"
    expect ask("admin", "LAG t audit") == "OK 2\n0 0 2 2 -\n1 0 2 2 -"
  })
}

test "an operator sees each partition's size, in bytes of keys and values" {
  with_server(() => {
    expect ask("admin", "CREATE t 3\nAPPEND t k é\nAPPEND t k\nAPPEND t bob 1 2").starts_with("OK")
    power_loss()
    start([])
    expect ask("later", "PARTITIONS t") == "OK 3\n0 0 0 0 - -\n1 0 2 4 - -\n2 0 1 6 - -"
    expect ask("later", "PARTITIONS no") == "ERR missing"
    expect ask_last("later", "PARTITIONS t 0") == "ERR bad"
  })
}

test "a group can be forgotten once it has no members, and then starts afresh" {
  with_records(() => {
    join("ann")
    _ = ask("ann", "POLL 9 0\nCOMMIT 0 1 2")
    expect ask("admin", "FORGET t g") == "ERR in_use"
    close("ann")
    wait(100ms)
    expect ask("admin", "FORGET t g\nFORGET t g\nGROUPS t") == "OK\nERR missing\nOK 0"

    join("bob")
    expect notices("bob") == "OK 2\nASSIGN 0 1 0\nASSIGN 1 1 0"
  })
}
