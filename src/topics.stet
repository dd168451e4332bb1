// The topics. Each has a fixed number of partitions, so that a key stays in the same one.
import server/store
import ./names { Name, PartitionCount }
import ./rejection { Rejection }

const max_topics = 1_000

pub type Topics { partition_counts: store.Table<Name, PartitionCount> = store.Table() }

pub Topics is store.Tables

pub fn Topics.new() -> Topics { Topics {} }

pub fn Topics.create(edit self, topic: Name, partition_count: PartitionCount) {
  if @partition_counts.has(topic) { fail Rejection.exists }
  if @partition_counts.size() >= max_topics { fail Rejection.too_many }
  @partition_counts.insert(topic, partition_count)
}

// Returns each topic's name and its number of partitions, in order of name.
pub fn Topics.list(self) -> List<(Name, PartitionCount)> { @partition_counts.all().to_list() }
