// Has 200 producers mix large and small records for a minute, and then again with their partitions
// swapped. That's too slow for the gate, so run it by hand:
//
//     stet build && PROGRAM=$PWD/tmp/main PORT=7001 stet run slow/mixed_sizes.stet
import settings
import ../test/mixes { appends_of, check_mix }

fn main() {
  port = settings.port("PORT") else panic("PORT isn't set")
  for (large, small) in [("k4", "k0"), ("k0", "k4")] {
    check_mix(port, 2, appends_of(large, 1, 200_000) + appends_of(small, 200, 100), 60s)
  }
}
