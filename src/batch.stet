// Gathers requests of one kind that a client has sent together, so that they can share one sync of
// the disk.
import server/listener
import ./consumer { Commit }
import ./protocol { Append, Request }
import ./state { database }

const max_requests_per_change = 1_000

// An append that would be refused is left out, to get its own reply.
pub fn appends(edit connection: listener.Connection, take first: Append) -> List<Append> {
  state = database.state()
  gather(edit connection, first, request => {
    if request is :append(next) and state.topics.has(next.topic) { next } else { none }
  })
}

// With a sync for each, an owner of many partitions could miss its deadline to release them.
pub fn commits(edit connection: listener.Connection, first: Commit) -> List<Commit> {
  gather(edit connection, first, request => if request is :commit(next) { next } else { none })
}

// Returns `first`, and the requests that have already arrived behind it. It stops at the first
// line that `select` doesn't want.
fn gather<T: Owned>(
  edit connection: listener.Connection,
  take first: T,
  select: fn(Request) -> T?,
) -> List<T> {
  var batch: List<T> = [first]
  while batch.size < max_requests_per_change and connection.buffered().find('\n') is some(end) {
    line = connection.buffered()[..end]
    request = protocol.parse(line.strip_suffix("\r") else line) else break
    next = select(request) else break
    batch.push(next)
    connection.skip(end + 1)
  }

  batch
}
