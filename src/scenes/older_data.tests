// The first start on a data folder from the release before `RETAIN`.
import server/scenarios { close, power_loss, start }
import ../main
import ./client { after_removal, ask }
import ./setups { arguments }

with scenarios

// A data folder that was written by the last release without limits. Topic e has "k é" three times.
// The first of f's two partitions has "d 1" and "d 22", and its group g has committed one of them.
const before_limits = embed "../../test/before_limits/"

// The scene has to start the server.
fn with_older_data(scene: fn()) {
  paths = before_limits.map(((name, _)) => "data/{name}")
  files = List.filled_by(paths.size, i => (paths[i][..], before_limits[i].1[..]))
  scenarios.run(main.main, autostart: false, settings: arguments, files: files, scene)
}

test "an older release's data opens with no limits, and the right sizes" {
  with_older_data(() => {
    start([])
    expect ask("admin", "RETAIN e\nPARTITIONS e") == "OK - -\nOK 1\n0 0 3 9 - -"
    expect ask("admin", "RETAIN e - 3") == "OK"
    expect after_removal("e") == "0 2 3 3 2027-01-06T08:08:43.921Z -"
    expect ask("admin", "APPEND f d 333\nAPPEND f a 1") == "OK 0 2\nOK 1 0"

    power_loss()
    start([])
    expect ask("later", "PARTITIONS f") == "OK 2\n0 0 3 9 - -\n1 0 1 2 - -"
    expect ask("later", "LAG f g") == "OK 2\n0 1 3 2 -\n1 0 1 1 -"

    close("admin")
    expect ask("admin", "RETAIN f 86400000 -") == "OK"
    expect after_removal("f") == "0 1 3 7 2027-01-06T08:08:43.944Z g\n1 0 1 2 - -"
  })
}

test "whatever fails at the first start on older data, the sizes come out right" {
  set_time_limit(120s)
  with_older_data(() => {
    simulate(() => start([]))
    power_loss()
    start([])
    expect ask("admin", "PARTITIONS e\nPARTITIONS f")
      == "OK 1\n0 0 3 9 - -\nOK 2\n0 0 2 5 - -\n1 0 0 0 - -"
  })
}
