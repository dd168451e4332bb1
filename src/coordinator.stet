// Takes members out of their groups. That's done in the background, so that it's tried again if
// the store refuses it, and no partition stays with a connection that has ended.
import tasks
import server/rules
import ./balance { MemberId }
import ./groups { GroupId }
import ./state { database }

const retry_delay = 1s
const deadline_check_interval = 500ms
const member_left = tasks.Notify.new()

pub data Timeouts { session: Duration }

// An owner has one session timeout to poll and hear the request, and another to comply.
pub fn Timeouts.release_deadline(self) -> MonotonicTime { Clock.monotonic() + @session * 2 }

pub shared port Door = Doorman { next_member, report_departure, has_departures, take_departures }

pub type Doorman { last_member: Int = 0, departures: List<(GroupId, MemberId)> = [] }

pub fn Doorman.new() -> Doorman { Doorman {} }

pub fn Doorman.next_member(edit self) -> MemberId {
  // No id is given twice, which is what keeps a lease ended once its group's epochs start again.
  claim Int(result) == @last_member and @last_member > old @last_member

  @last_member += 1
  MemberId(@last_member)
}

pub fn Doorman.report_departure(edit self, group: GroupId, member: MemberId) {
  @departures.push((group, member))
  member_left.wake_all()
}

pub fn Doorman.has_departures(self) -> Bool { not @departures.is_empty() }

pub fn Doorman.take_departures(edit self) -> List<(GroupId, MemberId)> {
  replace(edit @departures, [])
}

// However a member's connection ends, even in a panic, its Seat is dropped and reports that.
pub unique type Seat { group: GroupId, pub readonly member: MemberId }
  cleanup Door.report_departure(group, member)

pub fn Seat.new(group: GroupId) -> Seat { Seat { group, member: Door.next_member() } }

pub fn run(timeouts: Timeouts) {
  _ = tasks.all(() => remove_departed(timeouts), () => evict_late_owners(timeouts))
}

// Members that go together are removed together, so that partitions aren't passed among them.
fn remove_departed(timeouts: Timeouts) {
  var departed = Map<GroupId, Set<MemberId>>()
  while member_left.wait_until(forever, () => not departed.is_empty() or Door.has_departures()) {
    for (group, member) in Door.take_departures() {
      departed.get_or_insert(group, Set()).add(member)
    }

    database.change(rules.no_caller(), (state, tx) => {
      tx.allow_when_full()
      for group, members in departed {
        state.groups.remove_members(group, members, timeouts.release_deadline())
      }
    }) catch e {
      Log.line("can't remove members yet: {e}")
      if tasks.sleep(retry_delay) is not :woke { return }
      continue
    }

    departed.clear()
  }
}

// An owner that keeps talking but never releases would otherwise hold up its group forever.
fn evict_late_owners(timeouts: Timeouts) {
  while tasks.sleep(deadline_check_interval) is :woke {
    now = Clock.monotonic()
    late_groups = database.state().groups.with_late_owners(now)
    if late_groups.is_empty() { continue }

    // The change looks again at who is late, since a release may get there first.
    database.change(rules.no_caller(), (state, tx) => {
      tx.allow_when_full()
      for group in late_groups {
        state.groups.evict_late_owners(group, now, timeouts.release_deadline())
      }
    }) catch e {
      Log.line("can't evict late owners yet: {e}")
    }
  }
}
