// Puts a group through random steps, and checks the rules against what its members were told. The
// model knows nothing of rosters or plans.
import sim
import ./balance { MemberId }
import ./consumer { Commit, Consumer }
import ./groups { GroupId }
import ./rejection { Rejection }
import ./retention { Limits }
import ./roster { Lease }
import ./topics { Place }

const group: GroupId = ("t", "g")
const partition_count = 5
const deadline = MonotonicTime.distant_future()

type Step = append | join | vanish | poll | commit | release | rewind

// A partition that a member has been assigned.
data Holding { member: Int, partition: Size, epoch: Size, next: Size, is_revoked: Bool = false }

type World {
  state: State = State {},
  consumers: Map<Int, Consumer> = Map(),  // Including those that have gone.
  present: List<Int> = [],
  current: List<Holding> = [],
  former: List<Holding> = [],
  positions: List<Int> = List.filled(partition_count, 0),
  times: List<List<Int>> = List.filled(partition_count, List<Int>()),  // Of each record.
}

fn World.take_step(edit self, step: Step, second: Int) {
  match step {
    :append => {
      place = @state.topics.append("t", "k{Sim.below(9)}", "{second}", Moment.from_seconds(second))
      @times[place.partition].push(second)
    }
    :join => @join()
    :vanish => if @present.size > 1 { @vanish(@present[Sim.below(@present.size)]) }
    :poll => @poll(@present[Sim.below(@present.size)], Sim.below(4))
    :commit | :release => if not @current.is_empty() {
      @commit(Sim.below(@current.size), releases: step is :release)
    }
    :rewind => @rewind(Sim.below(second + 9))
  }
}

fn World.join(edit self) {
  member = @consumers.size
  @state.join(group, :start, MemberId(member), "m", deadline)
  @consumers[member] = Consumer(group, MemberId(member))
  @present.push(member)
}

fn World.vanish(edit self, member: Int) {
  @state.groups.remove_members(group, Set.of([MemberId(member)]), deadline)
  @present.retain(other => other != member)
  @former.append(@current.filter(holding => holding.member == member))
  @current.retain(holding => holding.member != member)
}

fn World.holding(edit self, member: Int, partition: Int) -> edit Holding {
  index = @current.find_where(it => it.member == member and it.partition == partition)
    else panic("a member heard about a partition that isn't its own")
  @current[index]
}

fn World.poll(edit self, member: Int, limit: Int) {
  for event in @consumers[member].poll(@state, limit) {
    match event {
      :assign(start, epoch) => {
        expect not @current.any(holding => holding.partition == start.partition)
        expect start.offset == @positions[start.partition]
        @current.push(Holding { member, partition: start.partition, epoch, next: start.offset })
      }
      :revoke(partition, _) => @holding(member, partition).is_revoked = true
      :records(start, records) => {
        expected = copy @times[start.partition][start.offset..start.offset + records.size]
        expect records.map(record => record.value.to_int()) == expected.map(time => some(time))

        edit holding = @holding(member, start.partition)
        expect start.offset == holding.next and not holding.is_revoked
        holding.next += records.size
      }
    }
  }
}

fn World.send_commit(edit self, holding: Holding, releases: Bool) {
  place = Place { partition: holding.partition, offset: holding.next }
  @consumers[holding.member].commit(edit @state, Commit { place, epoch: holding.epoch, releases })
}

fn World.commit(edit self, index: Size, releases: Bool) {
  holding = @current[index]
  expect @send_commit(Holding { ..holding, next: holding.next + 1 }, releases) fails Rejection.range
  @send_commit(holding, releases)
  @positions[holding.partition] = holding.next
  if releases { @former.push(@current.remove(index)) }
}

fn World.rewind(edit self, second: Int) {
  @state.rewind(group, Moment.from_seconds(second) + 1us * sim.one_of([0, 1, 999]))
  @former.append(replace(edit @current, []))
  for partition, times in @times {
    @positions[partition] = min(@positions[partition], times.count(time => time < second))
  }
}

// Every member does what it's asked, and reads all that there is.
fn World.settle(edit self) {
  for member in copy @present { @poll(member, 0) }
  while @current.find_where(holding => holding.is_revoked) is some(index) {
    @commit(index, releases: true)
  }

  for member in copy @present { @poll(member, 10_000) }
}

test "in any order of events, a partition has one owner, and no record is skipped" {
  simulate(() => {
    var world = World {}
    world.state.topics.create("t", partition_count)
    world.join()
    for second in 0..60 {
      // Polls are listed again, since nothing else gets far without them.
      world.take_step(sim.one_of(Step.all[..] + [Step.poll, :poll, :append]), second)
      if world.former.is_empty() { continue }

      former = world.former[Sim.below(world.former.size)]
      expect world.send_commit(former, Sim.below(2) == 0) fails Rejection.stale
      expect world.state.groups.offsets(group).map(offset => Int(offset)) == world.positions
    }

    world.settle()
    expect world.current.size == partition_count
    for holding in world.current {
      expect not holding.is_revoked and holding.next == world.times[holding.partition].size
    }

    shares = world.present.map(member => world.current.count(holding => holding.member == member))
    expect shares.all(a => shares.all(b => a - b <= 1))
  })
}

// Whether the store would save a commit that trusted a wrong count of what was sent.
fn saves_position(offset: Size) -> Bool {
  var world = World {}
  world.state.topics.create("t", partition_count)
  world.join()
  place = world.state.topics.append("t", "k", "", Moment.epoch())

  var after = copy world.state, tx = saved_state.fake_tx("", Moment.epoch())
  lease = Lease { member: MemberId(0), partition: place.partition, epoch: 1 }
  after.groups.commit(group, lease, offset, sent_up_to: offset)
  saved_state.run_rules(world.state, after, edit tx)
  tx.broken_rule is none
}

test "the store refuses a position that's past its partition's end" {
  expect saves_position(1)
  expect not saves_position(2)
}

// ## Removal

fn at(ms: Int) -> Moment { Moment.from_ms(ms) }

// Topic t has one partition, with a record of five bytes at each of those times.
fn state_with(times: [Int], limits: Limits) -> State {
  var state = State {}
  state.topics.create("t", 1)
  state.topics.set_limits("t", limits)
  for time in times { _ = state.topics.append("t", "k", "1234", at(time)) }

  state
}

// Returns the partition's start afterward.
fn State.sweep(edit self, ms: Int, effort: Effort = 1 << 30) -> Offset {
  _ = @remove_due([Chore { topic: "t", partition: 0, effort: 1 << 30 }], at(ms), effort)
  @topics.start("t", 0)
}

fn State.add_group(edit self, id: GroupId, position: Offset) {
  @join(id, :start, MemberId(1), "m", deadline)
  @groups.commit(id, Lease { member: MemberId(1), partition: 0, epoch: 1 }, position, position)
  @groups.remove_members(id, Set.of([MemberId(1)]), deadline)
}

test "a record is due once it's past either limit, and not while it's exactly at one" {
  var by_size = state_with([0, 0, 0], Limits { bytes: 10 })
  expect by_size.sweep(1 << 40) == 1

  var by_age = state_with([10, 20, 20, 30], Limits { age_ms: 5 })
  expect [-99, 15, 16, 25, 26, 36].map(ms => Int(by_age.sweep(ms))) == [0, 0, 1, 1, 3, 4]

  var by_both = state_with([10, 20, 30], Limits { age_ms: 5, bytes: 10 })
  expect by_both.sweep(0) == 1 and by_both.sweep(26) == 2
}

test "the slowest of a topic's own groups holds its records, and a new group begins at the start" {
  var state = state_with([0, 0, 0, 0], Limits { bytes: 0 })
  state.topics.create("tt", 1)
  state.add_group(("tt", "g"), 0)
  state.add_group(("t", "x"), 3)
  state.add_group(("t", "y"), 1)
  expect state.sweep(0) == 1 and state.removable("t", [0], at(0)).is_empty()

  state.groups.forget(("t", "y"))
  expect state.sweep(0) == 3
  expect state.add_group(("t", "z"), 2) fails Rejection.range
  expect state.groups.offsets(("t", "z")) == [3]
}

test "a partition is removable only if its oldest record is due, and no group is still at it" {
  var state = State {}
  state.topics.create("t", 2)
  for key in ["k4", "k4", "k0", "k0"] { _ = state.topics.append("t", key, "", at(10)) }

  state.topics.set_limits("t", Limits { age_ms: 5 })
  expect state.removable("t", [0, 1], at(15)).is_empty()
  expect state.removable("t", [0, 1], at(16)) == [0, 1] and state.removable("t", [1], at(16)) == [1]

  state.add_group(("t", each("a", "z")), 1)
  state.join(("t", "m"), :end, MemberId(2), "m", deadline)
  expect state.removable("t", [0, 1], at(16)) == [0]
}

test "each due record's holder is the first group by name that's still at it" {
  var state = State {}
  state.topics.create("t", 2)
  state.topics.set_limits("t", Limits { bytes: 0 })
  for key in ["k4", "k0"] { _ = state.topics.append("t", key, "", at(0)) }

  for (name, position) in [("c", 0), ("b", 0), ("a", 1)] { state.add_group(("t", name), position) }

  holds = state.due_holds("t", [0, 1], at(0))
  expect holds.free.is_empty()
  expect holds.held_by.map(((name, places)) => "{name} {places.map(it => it.partition)}")
    == ["a [1]", "b [0]"]
}

test "each partition gets its own effort in a removal, however far the one before it went over" {
  var state = State {}
  state.topics.create("t", 2)
  state.topics.set_limits("t", Limits { bytes: 0 })
  for _ in 0..5 {
    _ = state.topics.append("t", "k4", "x".repeat(100_000), at(0))
    _ = state.topics.append("t", "k0", "", at(0))
  }

  effort = retention.effort_for(2) * 2
  chores = List.filled_by(2, partition => Chore { topic: "t", partition, effort })
  expect state.remove_due(chores, at(0), 1 << 30) == Progress { reached: 2, is_effort_spent: false }
  expect state.topics.starts("t") == [1, 2]
  expect state.remove_due(chores, at(0), 100_000) == Progress { reached: 1, is_effort_spent: true }
  expect state.topics.starts("t") == [2, 2]
}

test "a removal stops when its effort is spent, but always gets somewhere" {
  var state = state_with([0, 0, 0, 0, 0], Limits { bytes: 0 })
  expect state.sweep(0, effort: 1) == 1
  expect state.sweep(0, effort: retention.effort_for(5) * 2) == 3
}

test "a rewind is refused if a record from its time on is lost, even one that ties with a kept one" {
  var state = state_with([10, 20, 20, 30], Limits { bytes: 10 })
  state.add_group(group, 4)
  expect state.sweep(0) == 2
  expect state.rewind(group, at(each(0, 20))) fails Rejection.gone
  expect state.rewind(("t", "none"), at(0)) fails Rejection.missing
  expect state.groups.offsets(group) == [4]

  state.rewind(group, at(21))
  expect state.groups.offsets(group) == [3]
  state.rewind_to_start(group)
  expect state.groups.offsets(group) == [2]
}
