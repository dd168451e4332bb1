// These tests run the real main on a simulated network, disk and clock.
import tasks
import server/scenarios { checkpoint, power_loss, send_sigterm, start }
import ./scenes { ask, ask_last }

with scenarios

fn with_server(scene: fn()) { scenarios.run(main, settings: scenes.arguments, scene) }

// ## Topics

test "topics are listed by name, and survive a power failure" {
  with_server(() => {
    expect ask("admin", "CREATE orders 4") == "OK"
    expect ask("admin", "CREATE clicks 256") == "OK"
    expect ask("admin", "CREATE orders 8") == "ERR exists"

    power_loss()
    start([])
    expect ask("later", "TOPICS") == "OK 2\nclicks 256\norders 4"
  })
}

test "when two clients create the same topic at once, only one succeeds" {
  with_server(() => {
    replies = simulate(only: [], () => tasks.map_index(2, i => ask("admin-{i}", "CREATE t 1")))
    expect replies.sorted() == ["ERR exists", "OK"]
  })
}

test "a bad line closes the connection, and the lines after it aren't run" {
  with_server(() => {
    for i, line in ["", "HELLO", "CREATE t", "CREATE t 0", "CREATE t 257", "CREATE a/b 1"] {
      expect ask_last("stranger-{i}", "{line}\nCREATE t 1") == "ERR bad"
    }

    expect ask("admin", "TOPICS") == "OK 0"
  })
}

test "a shutdown doesn't wait for an idle client" {
  with_server(() => {
    expect ask("admin", "TOPICS") == "OK 0"
    since = checkpoint()
    send_sigterm()
    expect since.exit_codes() == [0]
    expect checkpoint().at - since.at < 1000
  })
}
