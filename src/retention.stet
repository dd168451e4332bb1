// A topic's limits on its history, which records they make due, and how removal is measured out.
import ./names { Name, Partition }

pub type AgeLimit = Int where 0 <= it <= 1_000_000_000_000
pub type SizeLimit = Int where 0 <= it <= 1_000_000_000_000_000

// None means no limit. The size applies to each partition by itself.
pub data Limits { age_ms: AgeLimit? = none, bytes: SizeLimit? = none }

// `bytes` is the size of the record together with all the later ones in its partition.
pub fn Limits.is_due(self, time: Moment, bytes: Size, now: Moment) -> Bool {
  (@age_ms is some(age) and now - time > Duration.from_ms(age))
    or (@bytes is some(limit) and bytes > limit)
}

// How much work it is for the store to handle some records, whether it appends or removes them.
// It's counted in bytes. Having one measure for both is what lets removal keep pace with appends.
pub type Effort = Int

// Handling a row at all takes about as long as a kilobyte of its contents does.
pub fn effort_for(record_size: Size) -> Effort { 1024 + record_size }

// Removal that's to be done in one partition, and the effort that it may take. The record that uses
// up the effort is still removed, so that a large one can't block its partition.
pub data Chore { topic: Name, partition: Partition, effort: Effort }
