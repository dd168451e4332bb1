// Handles one connection. A write gets its reply only once it's on disk, and a read sees only
// what's on disk.
import error
import net
import server/listener
import server/rules
import server/store
import ./batch
import ./coordinator { Timeouts }
import ./groups { GroupId, Origin }
import ./history
import ./lag
import ./member { Member }
import ./names { Name }
import ./producer
import ./protocol { Request }
import ./rejection { Rejection }
import ./rewind
import ./state { database }
import ./topics { Budget }

pub const options: listener.Options = listener.Options {
  idle_timeout: 5m,
  request_read_timeout: 30s,
  shutdown_timeout: 4s,
  files_per_connection: 0,
}

type Session { timeouts: Timeouts, member: Member? = none }

pub fn handle_connection(edit connection: listener.Connection, timeouts: Timeouts) {
  var session = Session { timeouts }
  loop {
    connection.mark_idle()  // A shutdown doesn't wait for a connection that is between requests.
    line = connection.read_line(protocol.max_line_size)

    // The client may be speaking another protocol, so its later lines mustn't run as commands.
    request = protocol.parse(line) else return connection.send(protocol.refusal(:bad))
    reply = session.respond(edit connection, request) catch e {
      match e {
        Rejection(reason) if is_final(request, reason) =>
          return connection.send(protocol.refusal(reason))
        Rejection(reason) => protocol.refusal(reason)
        error.Error(failure) => return connection.send(report_store_failure(failure))
        listener.EndReason(reason) => fail reason
      }
    }

    connection.send(reply)
  }
}

// Whether a refusal closes the connection. After an append it does, so that the appends that were
// sent behind it can't overtake it.
fn is_final(request: Request, reason: Rejection) -> Bool {
  request is :append(_) or reason is :evicted
}

pub fn send_goodbye(socket: net.Conn, reason: listener.EndReason) {
  match reason {
    :full => _ = Net.write(socket, "ERR unavailable\n")
    :too_long => _ = Net.write(socket, protocol.refusal(:bad))
    :draining | :idle | :stopped(_) | :closed | :aborted => {}
  }
}

// Logs the failure, and returns the reply, which says whether the request may have taken effect.
fn report_store_failure(failure: error.Error) -> Text {
  Log.line("the store failed: {failure}")
  if failure.had_no_effect() { "ERR unavailable\n" } else { "ERR unsure\n" }
}

fn Session.respond(edit self, edit connection: listener.Connection, request: Request) -> Text {
  match request {
    :create(topic, count) => {
      database.change(rules.no_caller(), (state, _) => state.topics.create(topic, count))
      "OK\n"
    }
    :topics =>
      protocol.listing(database.state().topics.list().map(((topic, count)) => "{topic} {count}"))
    :append(first) => producer.append_all(batch.appends(edit connection, first))
    :read(topic, start, limit) => {
      connection.reserve_memory(protocol.reply_memory)
      store.read_state(database.state(), state => {
        var budget = Budget(limit)
        protocol.listing(protocol.record_lines(start, state.topics.read(topic, start, edit budget)))
      })
    }
    :join(group, name, origin) => @join(edit connection, group, name, origin)
    :poll(limit, wait) =>
      protocol.listing(protocol.event_lines(@joined().poll(edit connection, limit, wait)))
    :commit(first) => {
      edit joined = @joined()
      protocol.commit_replies(joined.commit_each(batch.commits(edit connection, first)))
    }
    :groups(topic) => protocol.listing(lag.of_topic(database.state(), topic))
    :lag(group) => protocol.listing(lag.of_group(database.state(), group))
    :rewind(group, to) => protocol.listing(rewind.to_time(group, to))
    :rewind_to_start(group) => protocol.listing(rewind.to_start(group))
    :forget(group) => {
      database.change(rules.no_caller(), (state, _) => state.groups.forget(group))
      "OK\n"
    }
    :partitions(topic) => protocol.listing(history.of_topic(database.state(), topic, Clock.now()))
    :limits(topic) => protocol.limits_reply(database.state().topics.limits(topic))
    :retain(topic, limits) => {
      database.change(rules.no_caller(), (state, tx) => {
        tx.allow_when_full()  // This is how an operator makes room.
        state.topics.set_limits(topic, limits)
      })

      "OK\n"
    }
  }
}

fn Session.join(
  edit self,
  edit connection: listener.Connection,
  group: GroupId,
  name: Name,
  origin: Origin,
) -> Text {
  if @member is not none { fail Rejection.joined }
  @member = member.join(group, name, origin, @timeouts)

  // A member that stops talking, or stops reading, has vanished.
  connection.idle_timeout = @timeouts.session
  connection.write_timeout = @timeouts.session
  "OK {@joined().id()} {@timeouts.session.ms()}\n"
}

fn Session.joined(edit self) -> edit Member fails Rejection {
  edit joined = @member else fail Rejection.not_joined
  joined
}
