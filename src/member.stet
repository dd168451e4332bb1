// A connection's membership of a group, which lasts until the connection ends.
import server/listener
import server/rules
import server/store
import ./consumer { Commit, Consumer, Event }
import ./coordinator { Seat, Timeouts }
import ./groups { GroupId, Origin }
import ./names { Name, RecordLimit }
import ./protocol
import ./rejection { Rejection }
import ./state { database }

pub unique type Member { seat: Seat, consumer: Consumer }

pub fn join(group: GroupId, name: Name, origin: Origin, timeouts: Timeouts) -> Member {
  // The seat comes first, since a change that fails or is interrupted may still have been made.
  seat = Seat(group)
  id = seat.member
  database.change(rules.no_caller(), (state, _) => {
    state.join(group, origin, id, name, timeouts.release_deadline())
  })

  Member { seat, consumer: Consumer(group, id) }
}

pub fn Member.id(self) -> Int { Int(@seat.member) }

// Returns once there's news, `wait` has passed or the client sends another request.
pub fn Member.poll(
  edit self,
  edit connection: listener.Connection,
  limit: RecordLimit,
  wait: Duration,
) -> List<Event> {
  deadline = Clock.monotonic() + wait
  loop {
    connection.reserve_memory(protocol.reply_memory)
    (consumer, events) = store.read_state(database.state(), state => {
      var after = copy @consumer
      found = after.poll(state, limit)
      (after, found)
    })

    @consumer = consumer
    time_left = deadline - Clock.monotonic()
    if not events.is_empty() or time_left <= 0s { return events }

    news = database.watch(state => @consumer.has_news(state, limit))
    connection.mark_idle()  // A shutdown doesn't wait for a poll.
    if connection.wait_for_input_or(news.key, time_left, () => news.is_due())
        is not :condition_met {
      return []
    }
  }
}

// A lease is checked in the change that saves the position, so nobody can take over in between.
pub fn Member.commit_each(self, commits: [Commit]) -> List<Rejection?> {
  database.change(rules.no_caller(), (state, tx) => {
    tx.allow_when_full()  // Consumers have to be able to catch up with a log that's full.
    @consumer.commit_each(edit state, commits)
  })
}
