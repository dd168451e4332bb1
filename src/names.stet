// The values that clients send. Each one's limits are part of its type, so they're checked once,
// where it's read. The spec gives no limits, so these are the server's own.

pub const max_partitions = 256
pub const max_value_size = 512 << 10  // The store holds up other work to write a row of over 1 MB.

pub type Name = Text where is_name(it)
pub type PartitionCount = Int where 1 <= it <= max_partitions
pub type Partition = Int where 0 <= it < max_partitions

// A record's place in its partition, counting from 0.
pub type Offset = Size

// The most records that a client wants in one reply.
pub type RecordLimit = Int where 0 <= it <= 10_000

// Keys and values are sent back inside lines, so neither may hold a line break.
pub type RecordKey = Text where 1 <= it.size <= 1024 and it.bytes.all(byte => byte > ' ')
pub type Value = Text where it.size <= max_value_size and not it.has('\n') and not it.has('\r')

fn is_name(text: Str) -> Bool {
  1 <= text.size <= 64
    and text.bytes.all(byte => byte is 'a'..='z' | 'A'..='Z' | '0'..='9' | '.' | '_' | '-')
}
