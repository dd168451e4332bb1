// Each of README.md's limits, at its last good value and its first bad one.

fn is_accepted(line: Str) -> Bool { parse(line) is not none }

test "a name has 1 to 64 letters, digits, dots, dashes or underscores" {
  name = "n".repeat(64)
  expect is_accepted("JOIN {name} {name} {name}") and is_accepted("JOIN azAZ09 ._- n")
  expect is_accepted("JOIN {name} {name} {name} end")
  expect is_accepted("REWIND {name} {name} 2027-01-06T09:30:00.123456789+05:30")

  bad: Text = each("", "{name}n", "a#1", "é", "a\tb")
  expect not is_accepted("JOIN {bad} g n") and not is_accepted("JOIN t {bad} n")
  expect not is_accepted("JOIN t g {bad}") and not is_accepted("APPEND {bad} k v")
  expect not is_accepted("JOIN {bad} g n end") and not is_accepted("JOIN t {bad} n end")
  expect not is_accepted("JOIN t g {bad} end")
}

test "a key has 1 to 1,024 bytes, none of which could break a reply's line" {
  expect is_accepted("APPEND t {"k".repeat(1024)} v") and is_accepted("APPEND t !é v")

  bad: Text = each("", "k".repeat(1025), "a\rb", "a\tb")
  expect not is_accepted("APPEND t {bad} v")
}

test "a value has up to 512 KiB of UTF-8, and the longest append fits in a line" {
  longest = "APPEND {"t".repeat(64)} {"k".repeat(1024)} {"v".repeat(512 << 10)}"
  expect is_accepted(longest) and longest.size <= max_line_size
  expect not is_accepted("{longest}v")
  expect parse(concat(["APPEND t k ", [u8(0xff)]])) is none
}

test is_accepted {
  "POLL 10000 10000"                => true
  "POLL 10001 0"                    => false
  "POLL 0 10001"                    => false
  "POLL -1 0"                       => false
  "READ t 255 0 10000"              => true
  "READ t 256 0 1"                  => false
  "READ t 0 0 10001"                => false
  "COMMIT 255 1 0"                  => true
  "COMMIT 256 1 0"                  => false
  "COMMIT 0 1 -1"                   => false
  "COMMIT 0 1 99999999999999999999" => false
  "COMMIT 0 1"                      => false
  "COMMIT 0  1 0"                   => false
  "RETAIN t 0 0"                    => true
  "RETAIN t 1000000000000 -"        => true
  "RETAIN t 1000000000001 -"        => false
  "RETAIN t - 1000000000000000"     => true
  "RETAIN t - 1000000000000001"     => false
  "RETAIN t - -1"                   => false
  "RETAIN t +1 -"                   => false
  "RETAIN t 1.5 -"                  => false
  "RETAIN t - - -"                  => false
  "RETAIN t  -"                     => false
  "RETAIN"                          => false
}
