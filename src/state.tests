// Puts a group through random steps, and checks the rules against what its members were told. The
// model knows nothing of rosters or plans.
import sim
import ./balance { MemberId }
import ./consumer { Commit, Consumer }
import ./groups { GroupId }
import ./rejection { Rejection }
import ./roster { Lease }
import ./topics { Place }

const group: GroupId = ("t", "g")
const partition_count = 5
const deadline = MonotonicTime.distant_future()

type Step = append | join | vanish | poll | commit | release | rewind

// A partition that a member has been assigned.
data Holding { member: Int, partition: Size, epoch: Size, next: Size, is_revoked: Bool = false }

type World {
  state: State = State {},
  consumers: Map<Int, Consumer> = Map(),  // Including those that have gone.
  present: List<Int> = [],
  current: List<Holding> = [],
  former: List<Holding> = [],
  positions: List<Int> = List.filled(partition_count, 0),
  times: List<List<Int>> = List.filled(partition_count, List<Int>()),  // Of each record.
}

fn World.take_step(edit self, step: Step, second: Int) {
  match step {
    :append => {
      place = @state.topics.append("t", "k{Sim.below(9)}", "{second}", Moment.from_seconds(second))
      @times[place.partition].push(second)
    }
    :join => @join()
    :vanish => if @present.size > 1 { @vanish(@present[Sim.below(@present.size)]) }
    :poll => @poll(@present[Sim.below(@present.size)], Sim.below(4))
    :commit | :release => if not @current.is_empty() {
      @commit(Sim.below(@current.size), releases: step is :release)
    }
    :rewind => @rewind(Sim.below(second + 9))
  }
}

fn World.join(edit self) {
  member = @consumers.size
  @state.groups.join(group, partition_count, MemberId(member), "m", deadline)
  @consumers[member] = Consumer(group, MemberId(member))
  @present.push(member)
}

fn World.vanish(edit self, member: Int) {
  @state.groups.remove_members(group, Set.of([MemberId(member)]), deadline)
  @present.retain(other => other != member)
  @former.append(@current.filter(holding => holding.member == member))
  @current.retain(holding => holding.member != member)
}

fn World.holding(edit self, member: Int, partition: Int) -> edit Holding {
  index = @current.find_where(it => it.member == member and it.partition == partition)
    else panic("a member heard about a partition that isn't its own")
  @current[index]
}

fn World.poll(edit self, member: Int, limit: Int) {
  for event in @consumers[member].poll(@state, limit) {
    match event {
      :assign(start, epoch) => {
        expect not @current.any(holding => holding.partition == start.partition)
        expect start.offset == @positions[start.partition]
        @current.push(Holding { member, partition: start.partition, epoch, next: start.offset })
      }
      :revoke(partition, _) => @holding(member, partition).is_revoked = true
      :records(start, records) => {
        expected = copy @times[start.partition][start.offset..start.offset + records.size]
        expect records.map(record => record.value.to_int()) == expected.map(time => some(time))

        edit holding = @holding(member, start.partition)
        expect start.offset == holding.next and not holding.is_revoked
        holding.next += records.size
      }
    }
  }
}

fn World.send_commit(edit self, holding: Holding, releases: Bool) {
  place = Place { partition: holding.partition, offset: holding.next }
  @consumers[holding.member].commit(edit @state, Commit { place, epoch: holding.epoch, releases })
}

fn World.commit(edit self, index: Size, releases: Bool) {
  holding = @current[index]
  expect @send_commit(Holding { ..holding, next: holding.next + 1 }, releases) fails Rejection.range
  @send_commit(holding, releases)
  @positions[holding.partition] = holding.next
  if releases { @former.push(@current.remove(index)) }
}

fn World.rewind(edit self, second: Int) {
  @state.rewind(group, Moment.from_seconds(second))
  @former.append(replace(edit @current, []))
  for partition, times in @times {
    @positions[partition] = min(@positions[partition], times.count(time => time < second))
  }
}

// Every member does what it's asked, and reads all that there is.
fn World.settle(edit self) {
  for member in copy @present { @poll(member, 0) }
  while @current.find_where(holding => holding.is_revoked) is some(index) {
    @commit(index, releases: true)
  }

  for member in copy @present { @poll(member, 10_000) }
}

test "in any order of events, a partition has one owner, and no record is skipped" {
  simulate(() => {
    var world = World {}
    world.state.topics.create("t", partition_count)
    world.join()
    for second in 0..60 {
      // Polls are listed again, since nothing else gets far without them.
      world.take_step(sim.one_of(Step.all[..] + [Step.poll, :poll, :append]), second)
      if world.former.is_empty() { continue }

      former = world.former[Sim.below(world.former.size)]
      expect world.send_commit(former, Sim.below(2) == 0) fails Rejection.stale
      expect world.state.groups.offsets(group).map(offset => Int(offset)) == world.positions
    }

    world.settle()
    expect world.current.size == partition_count
    for holding in world.current {
      expect not holding.is_revoked and holding.next == world.times[holding.partition].size
    }

    shares = world.present.map(member => world.current.count(holding => holding.member == member))
    expect shares.all(a => shares.all(b => a - b <= 1))
  })
}

// Whether the store would save a commit that trusted a wrong count of what was sent.
fn saves_position(offset: Size) -> Bool {
  var world = World {}
  world.state.topics.create("t", partition_count)
  world.join()
  place = world.state.topics.append("t", "k", "", Moment.epoch())

  var after = copy world.state, tx = saved_state.fake_tx("", Moment.epoch())
  lease = Lease { member: MemberId(0), partition: place.partition, epoch: 1 }
  after.groups.commit(group, lease, offset, sent_up_to: offset)
  saved_state.run_rules(world.state, after, edit tx)
  tx.broken_rule is none
}

test "the store refuses a position that's past its partition's end" {
  expect saves_position(1)
  expect not saves_position(2)
}
