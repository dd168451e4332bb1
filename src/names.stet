// The values that clients send. Each one's limits are part of its type, so they're checked once,
// where it's read. The spec gives no limits, so these are the server's own.

pub const max_partitions = 256

pub type Name = Text where is_name(it)
pub type PartitionCount = Int where 1 <= it <= max_partitions

fn is_name(text: Str) -> Bool {
  1 <= text.size <= 64
    and text.bytes.all(byte => byte is 'a'..='z' | 'A'..='Z' | '0'..='9' | '.' | '_' | '-')
}
