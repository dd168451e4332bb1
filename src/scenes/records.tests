// Creating topics, and appending and reading their records.
import tasks
import server/scenarios { checkpoint, power_loss, set_disk_fault, start }
import ./client { ask, ask_last, ask_untimed }
import ./setups { with_server }

with scenarios

// ## Topics

test "topics are listed by name, and survive a power failure" {
  with_server(() => {
    expect ask("admin", "CREATE orders 4") == "OK"
    expect ask("admin", "CREATE clicks 256") == "OK"
    expect ask("admin", "CREATE orders 8") == "ERR exists"

    power_loss()
    start([])
    expect ask("later", "TOPICS") == "OK 2\nclicks 256\norders 4"
  })
}

test "when two clients create the same topic at once, only one succeeds" {
  with_server(() => {
    replies = simulate(only: [], () => tasks.map_index(2, i => ask("admin-{i}", "CREATE t 1")))
    expect replies.sorted() == ["ERR exists", "OK"]
  })
}

// ## Records

test "records are read back as they were appended, even after a power failure" {
  with_server(() => {
    expect ask("producer", "CREATE t 2") == "OK"
    expect ask("producer", "APPEND t a  two  spaces, é ") == "OK 1 0"
    expect ask("producer", "APPEND t d other") == "OK 0 0"
    expect ask("producer", "APPEND t a") == "OK 1 1"

    power_loss()
    start([])
    expect ask("reader", "APPEND t a last") == "OK 1 2"
    expect ask_untimed("reader", "READ t 1 0 2")
      == "OK 2\nRECORD 1 0 a  two  spaces, é \nRECORD 1 1 a "
    expect ask_untimed("reader", "READ t 1 2 9") == "OK 1\nRECORD 1 2 a last"
    expect ask("reader", "READ t 1 3 9") == "OK 0"
    expect ask("reader", "READ t 1 4 9") == "ERR range"
    expect ask("reader", "READ t 2 0 9") == "ERR missing"
    expect ask("reader", "READ u 0 0 9") == "ERR missing"
  })
}

test "a refused append closes the connection, so that no later one overtakes it" {
  with_server(() => {
    expect ask("admin", "CREATE t 1") == "OK"
    expect ask_last("first", "APPEND u k 1\nAPPEND t k 2") == "ERR missing"
    expect ask_last("second", "APPEND t k a\rb\nAPPEND t k 2") == "ERR bad"

    set_disk_fault(:full)
    expect ask_last("third", "APPEND t k 1\nAPPEND t k 2") == "ERR unavailable"
    set_disk_fault(:ok)
    expect ask("admin", "READ t 0 0 9") == "OK 0"
  })
}

test "producers that append at once each get a different offset" {
  with_server(() => {
    expect ask("admin", "CREATE t 1") == "OK"
    replies = simulate(only: [], () => tasks.map_index(3, i => ask("producer-{i}", "APPEND t k v")))
    expect replies.sorted() == ["OK 0 0", "OK 0 1", "OK 0 2"]
  })
}

test "appends that arrive together share a sync, and are answered in order" {
  with_server(() => {
    expect ask("producer", "CREATE t 1") == "OK"
    set_disk_fault(:slow(1s))
    since = checkpoint()
    replies = ask("producer", "APPEND t k v\r\n".repeat(50) + "TOPICS")
    expect replies == List.filled_by(50, i => "OK 0 {i}\n").join("") + "OK 1\nt 1"
    expect checkpoint().at - since.at < 5000
  })
}

test "appends are saved up to the first one that's refused" {
  with_server(() => {
    expect ask("admin", "CREATE t 1") == "OK"
    expect ask_last("first", "APPEND t k 1\nAPPEND u k 2\nAPPEND t k 3") == "OK 0 0\nERR missing"
    expect ask_last("second", "APPEND t k 4\nAPPEND t\nAPPEND t k 5") == "OK 0 1\nERR bad"
    expect ask_untimed("admin", "READ t 0 0 9") == "OK 2\nRECORD 0 0 k 1\nRECORD 0 1 k 4"
  })
}

// This runs many times, with a crash, a power loss or a failing disk at each step in turn.
test "whatever fails, confirmed records are kept, and none is saved without those before it" {
  with_server(() => {
    expect ask("admin", "CREATE t 1") == "OK"
    replies = simulate(() => ask("producer", "APPEND t k 0\nAPPEND t k 1\nTOPICS\nAPPEND t k 2"))

    lines = ask_untimed("reader", "READ t 0 0 9").lines().map(line => "{line}")
    saved = lines.size - 1
    expect lines == ["OK {saved}"] + List.filled_by(saved, i => "RECORD 0 {i} k {i}")
    expect saved >= replies.lines().count(reply => reply.starts_with("OK 0 "))
  })
}
