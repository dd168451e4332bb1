// What any connection can count on, from its first line to a shutdown.
import server/scenarios { checkpoint, send_sigterm, write_bytes }
import ./client { ask, ask_last, ask_untimed }
import ./setups { with_server }

with scenarios

test "README.md's sessions run as they're shown" {
  with_server(() => {
    expect ask("first", "CREATE orders 2") == "OK"
    expect ask("first", "APPEND orders ann bought a hat") == "OK 1 0"
    expect ask("first", "JOIN orders billing worker") == "OK 1 15000"
    expect ask_untimed("first", "POLL 100 5000")
      == "OK 3\nASSIGN 0 1 0\nASSIGN 1 1 0\nRECORD 1 0 ann bought a hat"
    expect ask("first", "COMMIT 1 1 1") == "OK"
    expect ask("first", "GROUPS orders") == "OK 1\nbilling 0 1 settled"

    expect ask("second", "JOIN orders alerts worker end") == "OK 2 15000"
    expect ask("second", "POLL 100 0") == "OK 2\nASSIGN 0 1 0\nASSIGN 1 1 1"
  })
}

test "a bad line closes the connection, and the lines after it aren't run" {
  with_server(() => {
    for i, line in ["", "HELLO", "CREATE t", "CREATE t 0", "CREATE t 257", "CREATE a/b 1"] {
      expect ask_last("stranger-{i}", "{line}\nCREATE t 1") == "ERR bad"
    }

    expect ask("admin", "TOPICS") == "OK 0"
  })
}

// The listener does this, so that a web page can't post commands to a local port.
test "a connection is closed with no reply if its first line looks like an HTTP request" {
  with_server(() => {
    expect ask("admin", "CREATE u 1") == "OK"
    expect ask_last("stranger", "APPEND u HTTP/1.1") == ""
    expect ask("admin", "APPEND u HTTP/1.1") == "OK 0 0"
    expect ask("producer", "APPEND u HTTP/1.1 v") == "OK 0 1"
  })
}

test "a line that's too long is refused" {
  with_server(() => {
    expect ask_last("stranger", "APPEND t k " + "x".repeat(600_000)) == "ERR bad"
  })
}

test "a connection that isn't a member is closed after five idle minutes" {
  with_server(() => {
    expect ask("admin", "TOPICS") == "OK 0"
    expect not write_bytes("admin", "", 299s).is_closed()
    expect write_bytes("admin", "", 2s).is_closed()
  })
}

test "a shutdown doesn't wait for an idle client" {
  with_server(() => {
    expect ask("admin", "TOPICS") == "OK 0"
    since = checkpoint()
    send_sigterm()
    expect since.exit_codes() == [0]
    expect checkpoint().at - since.at < 1000
  })
}
