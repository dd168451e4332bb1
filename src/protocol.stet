// Parses a line into a request, and lays out a reply. README.md describes the protocol.
import time
import ./consumer { Commit, Event }
import ./groups { GroupId, Origin }
import ./names { Name, Offset, Partition, PartitionCount, RecordKey, RecordLimit, Value }
import ./rejection { Rejection }
import ./retention { AgeLimit, Limits, SizeLimit }
import ./roster { Epoch }
import ./topics { Place, Record }

pub const max_line_size = names.max_value_size + 2048
const max_wait_ms = 10_000

// The most memory that it takes to read one reply's records and lay them out.
pub const reply_memory = 8 << 20

pub data Append { topic: Name, key: RecordKey, value: Value }

pub type Request =
  | create(topic: Name, partition_count: PartitionCount)
  | topics
  | append(Append)
  | read(topic: Name, start: Place, limit: RecordLimit)
  | join(group: GroupId, name: Name, origin: Origin)
  | poll(limit: RecordLimit, wait: Duration)
  | commit(Commit)
  | groups(topic: Name)
  | lag(group: GroupId)
  | rewind(group: GroupId, to: Moment)
  | rewind_to_start(group: GroupId)
  | forget(group: GroupId)
  | partitions(topic: Name)
  | limits(topic: Name)
  | retain(topic: Name, limits: Limits)

// Returns none for anything but a well-formed request.
pub fn parse(line: [u8]) -> Request? {
  text = try line.utf8()
  if text.strip_prefix("APPEND ") is some(rest) { return :append(try parse_append(rest)) }

  // Only an APPEND can be long, so don't split a long line of anything else into words.
  if text.size > 256 { return none }
  match text.split(' ').list() {
    ["CREATE", topic, count] =>
      :create(try Name.of(topic), try PartitionCount.of(try count.parse_digits(10)))
    ["TOPICS"] => :topics
    ["READ", topic, partition, offset, limit] =>
      :read(try Name.of(topic), try parse_place(partition, offset), try parse_limit(limit))
    ["JOIN", topic, group, name] => :join(try parse_group(topic, group), try Name.of(name), :start)
    ["JOIN", topic, group, name, "end"] =>
      :join(try parse_group(topic, group), try Name.of(name), :end)
    ["POLL", limit, wait] => :poll(try parse_limit(limit), try parse_wait(wait))
    [verb, partition, epoch, offset] if verb is "COMMIT" | "RELEASE" => :commit(Commit {
      place: try parse_place(partition, offset),
      epoch: try Epoch.of(try epoch.parse_digits(10)),
      releases: verb == "RELEASE",
    })
    ["GROUPS", topic] => :groups(try Name.of(topic))
    ["LAG", topic, group] => :lag(try parse_group(topic, group))
    ["REWIND", topic, group, "start"] => :rewind_to_start(try parse_group(topic, group))
    ["REWIND", topic, group, to] => :rewind(try parse_group(topic, group), try time.parse(to))
    ["FORGET", topic, group] => :forget(try parse_group(topic, group))
    ["PARTITIONS", topic] => :partitions(try Name.of(topic))
    ["RETAIN", topic] => :limits(try Name.of(topic))
    ["RETAIN", topic, age, bytes] => :retain(try Name.of(topic), try parse_limits(age, bytes))
    else => none
  }
}

// The value is the rest of the line, spaces and all.
fn parse_append(text: Str) -> Append? {
  (topic, rest) = text.cut(' ')
  (key, value) = (try rest).cut(' ')
  Append {
    topic: try Name.of(topic),
    key: try RecordKey.of(key),
    value: try Value.of(value else ""),
  }
}

fn parse_place(partition: Str, offset: Str) -> Place? {
  Place {
    partition: try Partition.of(try partition.parse_digits(10)),
    offset: try Offset.of(try offset.parse_digits(10)),
  }
}

fn parse_limit(word: Str) -> RecordLimit? { RecordLimit.of(try word.parse_digits(10)) }

fn parse_group(topic: Str, group: Str) -> GroupId? { (try Name.of(topic), try Name.of(group)) }

fn parse_wait(word: Str) -> Duration? {
  ms = try word.parse_digits(10)
  if ms <= max_wait_ms { Duration.from_ms(ms) } else { none }
}

fn parse_limits(age: Str, bytes: Str) -> Limits? {
  var limits = Limits {}
  if age != "-" { limits.age_ms = try AgeLimit.of(try age.parse_digits(10)) }
  if bytes != "-" { limits.bytes = try SizeLimit.of(try bytes.parse_digits(10)) }
  limits
}

pub fn limits_reply(limits: Limits) -> Text {
  "OK {limits.age_ms.map(it => "{it}") else "-"} {limits.bytes.map(it => "{it}") else "-"}\n"
}

pub fn event_lines(events: [Event]) -> List<Text> {
  var lines = List<Text>()
  for event in events {
    match event {
      :assign(start, epoch) => lines.push("ASSIGN {start.partition} {epoch} {start.offset}")
      :revoke(partition, epoch) => lines.push("REVOKE {partition} {epoch}")
      :records(start, records) => lines.append(record_lines(start, records))
    }
  }

  lines
}

// Lays out consecutive records, of which the first is at `start`.
pub fn record_lines(start: Place, records: [Record]) -> List<Text> {
  List.filled_by(records.size, i => {
    record = records[i]
    place = "{start.partition} {start.offset + i}"
    "RECORD {place} {time.format(record.time)} {record.key} {record.value}"
  })
}

// A reply of several lines begins by saying how many follow.
pub fn listing(lines: [Text]) -> Text {
  var reply = "OK {lines.size}\n"
  for line in lines {
    reply.add(line)
    reply.push('\n')
  }

  reply
}

pub fn refusal(reason: Rejection) -> Text { "ERR {reason.name}\n" }

pub fn commit_replies(refusals: [Rejection?]) -> Text {
  refusals.map(it => if it is some(reason) { refusal(reason) } else { "OK\n" }).join("")
}
