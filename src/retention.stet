// A topic's limits on its history, and which records they make due for removal.

pub type AgeLimit = Int where 0 <= it <= 1_000_000_000_000
pub type SizeLimit = Int where 0 <= it <= 1_000_000_000_000_000

// None means no limit. The size applies to each partition by itself.
pub data Limits { age_ms: AgeLimit? = none, bytes: SizeLimit? = none }
