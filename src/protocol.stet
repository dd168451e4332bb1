// Parses a line into a request, and lays out a reply. README.md describes the protocol.
import ./names { Name, PartitionCount }
import ./rejection { Rejection }

pub const max_line_size = 256

pub type Request = create(topic: Name, partition_count: PartitionCount) | topics

// Returns none for anything but a well-formed request.
pub fn parse(line: [u8]) -> Request? {
  match (try line.utf8()).split(' ').list() {
    ["CREATE", topic, count] =>
      :create(try Name.of(topic), try PartitionCount.of(try count.parse_digits(10)))
    ["TOPICS"] => :topics
    else => none
  }
}

// A reply of several lines begins by saying how many follow.
pub fn listing(lines: [Text]) -> Text {
  var reply = "OK {lines.size}\n"
  for line in lines {
    reply.add(line)
    reply.push('\n')
  }

  reply
}

pub fn refusal(reason: Rejection) -> Text { "ERR {reason.name}\n" }
