// Records that have been damaged on disk.
import random
import sim
import server/scenarios { checkpoint, close, main_host, send_sigterm, start, wait }
import ./client { Extent, after_removal, ask, ask_all, ask_last, extents, partitions, random_value }
import ./setups { with_server }

with scenarios

test "a damaged record that's due is left where it is, and the server goes on" {
  sim.allow_panics(2)  // The store stops each try to read it.
  var rng = random.new(1)
  append = "APPEND t k " + random_value(edit rng, 400_000)
  with_server(() => {
    expect ask("producer", "CREATE t 1") == "OK"
    for i in 0..30 { expect ask("producer", append) == "OK 0 {i}" }

    send_sigterm()
    main_host().edit_disk(disk => {
      for path, edit bytes in disk.files {
        if path.ends_with(".table") and bytes.size > 300_000 { bytes[200_000] ^= 1 }
      }
    })

    start([])
    since = checkpoint()
    expect ask("admin", "RETAIN t - 0") == "OK"
    expect after_removal("t").starts_with("0 0 30 ")
      and since.was_logged("can't remove records yet")
  })
}

// Restarts the server with one bit of that value changed on disk. Compression may have broken up
// any one piece of it, so this takes the first that's whole.
fn damage(value: Str) {
  send_sigterm()
  main_host().edit_disk(disk => {
    for path, edit bytes in disk.files {
      if not path.ends_with(".table") { continue }
      places = value.bytes[100..300].chunks(20).filter_map(piece => bytes.find_bytes(piece))
      if places.first() is some(at) { bytes[at] ^= 1 }
    }
  })

  start([])
}

test "a damaged record holds up neither another topic's removal nor its own topic's appends" {
  set_time_limit(120s)
  sim.allow_panics(10)
  var rng = random.new(1)
  (first, value) = (random_value(edit rng, 400_000), random_value(edit rng, 400_000))
  with_server(() => {
    expect ask_all("producer", ["CREATE a 2", "CREATE b 1"]) == ["OK", "OK"]
    for i in 0..30 {
      expect ask("producer", "APPEND a bob {if i == 0 { first } else { value }}") == "OK 0 {i}"
      expect ask("producer", "APPEND b k {value}") == "OK 0 {i}"
    }

    damage(first)
    expect ask_last("reader", "READ a 0 0 1") == "ERR unavailable"
    expect ask_all("admin", ["RETAIN a - 1000000", "RETAIN b - 1000000"]) == ["OK", "OK"]
    expect after_removal("b").starts_with("0 28 30 800002 ")
      and after_removal("a").starts_with("0 0 30 ")
    expect ask("ann", "APPEND a ann v") == "OK 1 0"
    expect ask("bob", "APPEND a bob v") is "OK 0 30" | "ERR unavailable"
  })
}

// Small records share a block of the file, so one bit can damage several, even in two partitions.
test "wherever damage is, just its partitions keep their due records, and appends get true replies" (
  seed: u64,
) {
  set_time_limit(120s)
  sim.allow_panics(1000)
  var rng = random.new(seed)
  homes = ["a", "b", "c"].flat_map(topic => [(topic, 0, "bob"), (topic, 1, "ann")])
  size = [300, 5_000, 50_000][rng.below(3)]
  values = homes.map(_ => List.filled_by(8, _ => random_value(edit rng, size)))
  target = values[rng.below(6)][[0, 7, rng.below(8)][rng.below(3)]]
  filler = "APPEND z k " + random_value(edit rng, 400_000)
  with_server(() => {
    _ = ask_all("producer", ["CREATE a 2", "CREATE b 2", "CREATE c 2", "CREATE z 1"])
    for i, (topic, _, key) in homes {
      _ = ask_all("producer", values[i].map(value => "APPEND {topic} {key} {value}"))
    }

    // This gets them out of the journal, and into a table's file.
    for _ in 0..25 { _ = ask("producer", filler) }

    // A file's first block also has the store's catalog, without which the server can't start.
    since = checkpoint()
    damage(target)
    if since.exit_codes() == [0, 4] and since.was_logged("saved rows can't be read") { return }

    first_unreadable = homes.map(
      ((topic, partition, _)) => List
        .filled_by(8, i => i)
        .first_where(offset => {
          reply = ask("reader", "READ {topic} {partition} {offset} 1")
          close("reader")
          reply == "ERR unavailable"
        })
        .map(it => Int(it))
    )
    expect first_unreadable.any(it => it is not none)

    expect ask_all("admin", ["RETAIN a - 0", "RETAIN b - 0", "RETAIN c - 0"]) == ["OK", "OK", "OK"]
    saved = homes.map(((topic, partition, key)) => {
      replies = ask_all("{topic}-{key}", List<Text>.filled(200, "APPEND {topic} {key} v"))
      confirmed =
        List.filled_by(replies.count(it => it.starts_with("OK")), i => "OK {partition} {8 + i}")
      expect replies
        == if confirmed.size == 200 { confirmed } else { confirmed + ["ERR unavailable"] }
      8 + confirmed.size
    })

    wait(2s)
    for i, (topic, partition, _) in homes {
      Extent { start: first, end, .. } = extents(partitions(topic))[partition]
      expect end == saved[i]
      expect if first_unreadable[i] is some(offset) { first <= offset } else { first == end }
    }
  })
}

test "the server doesn't start if the damage is in the block that has the store's catalog" {
  set_time_limit(120s)
  sim.allow_panics(1)
  var rng = random.new(1)
  (first, filler) = (random_value(edit rng, 300), random_value(edit rng, 400_000))
  with_server(() => {
    expect ask_all("producer", ["CREATE a 1", "APPEND a k {first}"]) == ["OK", "OK 0 0"]
    for _ in 0..25 { _ = ask("producer", "APPEND a k {filler}") }

    since = checkpoint()
    damage(first)
    expect since.exit_codes() == [0, 4]
  })
}
