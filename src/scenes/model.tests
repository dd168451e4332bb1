// Takes random steps over the protocol, and checks each reply against plain lists. It knows only
// what a client could, so it covers the code between a socket and the proved functions.
import random
import time
import server/scenarios { close, move_clock, power_loss, start, wait }
import ./client { ask }
import ./setups { with_server }

with scenarios

const partition_count = 3
const topics: List<Text> = ["t", "u"]

// Each member, and the topic and group that it joins.
const seats: Map<Text, Text> =
  Map.of_pairs([("ann", "t g"), ("bob", "t g"), ("cy", "t g"), ("di", "t h"), ("ed", "u g")])

// The server saved it between `sent` and `confirmed`.
data Entry { text: Text, sent: Moment, confirmed: Moment }

// The value is the text after the key and a space.
fn Entry.size(self) -> Int { @text.size - 1 }

// An age of an hour is passed only by a jump of the clock, so that no record is near the edge.
const ages: List<Int?> = [none, none, 0, 3_600_000]

data Limits { age_ms: Int? = none, bytes: Int? = none }

// A partition that a member has been assigned.
data Holding { member: Text, partition: Int, epoch: Int, next: Int, is_revoked: Bool = false }

type Model {
  rng: random.Rng,
  logs: Map<(Text, Int), List<Entry>> = Map(),  // By topic and partition.
  starts: Map<(Text, Int), Int> = Map(),        // The logs keep what's removed.
  limits: Map<Text, Limits> = Map(),
  homes: Map<(Text, Text), Int> = Map(),    // The partition of each topic and key.
  positions: Map<Text, List<Int>> = Map(),  // By topic and group, as in `seats`.
  present: Set<Text> = Set(),
  current: List<Holding> = [],
  former: List<Holding> = [],  // Only of members that are still connected.
  marks: List<Moment> = [],    // Times between appends, to rewind to.
}

fn Model.new(seed: u64) -> Model {
  var model = Model { rng: random.new(seed) }
  for topic in topics {
    expect ask("admin", "CREATE {topic} {partition_count}") == "OK"
    model.limits[topic] = Limits {}
    for partition in 0..partition_count {
      model.logs[(topic, partition)] = []
      model.starts[(topic, partition)] = 0
    }
  }

  model.append()
  model
}

fn number(word: Str) -> Int { word.to_int() else panic("{word} isn't a number") }

fn topic_of(group: Str) -> Text { group.cut(' ').0 }

fn Model.take_step(edit self) {
  member = seats.keys()[@rng.below(seats.size)]
  match @rng.below(29) {
    0..=2 => @append()
    3..=11 => @poll(member, @rng.below(12))
    12..=18 => if not @current.is_empty() {
      index = @rng.below(@current.size)
      @commit(index, releases: @current[index].is_revoked or @rng.below(4) == 0)
    }
    19..=20 => @leave(member)
    21..=22 => if @positions.has(seats[member]) { @rewind(seats[member]) }
    23..=24 => @set_limits(topic_of(seats[member]))
    25 => move_clock(2h)
    26 => if @positions.has(seats[member]) { @rewind_to_start(seats[member]) }
    27 => if @positions.has(seats[member]) { @forget(seats[member]) }
    else => @lose_power()
  }

  if @limits.any((_, limits) => limits != Limits {}) { wait(2s) }
  for topic in topics { @expect_removal(topic) }

  if not @former.is_empty() {
    former = @former[@rng.below(@former.size)]
    expect send_commit(former, former.next, releases: @rng.below(2) == 0) == "ERR stale"
  }

  for group in @positions.keys() { @expect_lag(group, ask("admin", "LAG {group}")) }
}

// Sends several appends at once, to both topics, so that they share a change.
fn Model.append(edit self) {
  sent = Clock.now()
  @marks.push(sent)
  wait(1ms)
  appends = List.filled_by(1 + @rng.below(12), i => {
    (topics[@rng.below(2)], "k{@rng.below(7)}", "{@marks.size}.{i}")
  })

  request = appends.map(((topic, key, value)) => "APPEND {topic} {key} {value}").join("\n")
  replies = ask("producer", request)
  expect replies.lines().size == appends.size
  for i, reply in replies.lines() {
    (topic, key, value) = appends[i]
    ["OK", partition, offset] = reply.words().list() else panic("an append got {reply}")
    expect @homes.get_or_insert((topic, key), number(partition)) == number(partition)

    edit log = @logs[(topic, number(partition))]
    expect number(offset) == log.size
    log.push(Entry { text: "{key} {value}", sent, confirmed: Clock.now() })
  }
}

fn Model.holding(edit self, member: Str, partition: Str) -> edit Holding {
  index = @current.find_where(it => it.member == member and it.partition == number(partition))
    else panic("{member} heard about a partition that isn't its own")
  @current[index]
}

// Half of the joins say "end", whether or not the group is new.
fn Model.join(edit self, member: Str) {
  group = seats[member]
  is_at_end = @rng.below(2) == 0
  expect ask(member, "JOIN {group} {member}{if is_at_end { " end" } else { "" }}")
    .starts_with("OK ")

  beginning = if is_at_end { @ends_of(topic_of(group)) } else { @starts_of(topic_of(group)) }
  _ = @positions.get_or_insert(group, beginning)
}

fn Model.poll(edit self, member: Str, limit: Int) {
  group = seats[member]
  if @present.add(member) { @join(member) }

  reply = ask(member, "POLL {limit} 0")
  expect reply.lines()[0] == "OK {reply.lines().size - 1}" and reply.count("RECORD") <= limit
  for line in reply.lines()[1..] {
    match line.words().list() {
      ["ASSIGN", word, epoch, offset] => {
        partition = number(word)
        expect not @current.any(it => seats[it.member] == group and it.partition == partition)
        expect number(offset) == @positions[group][partition]
        @current.push(Holding { member, partition, epoch: number(epoch), next: number(offset) })
      }
      ["REVOKE", partition, epoch] => {
        edit holding = @holding(member, partition)
        expect number(epoch) == holding.epoch and not holding.is_revoked
        holding.is_revoked = true
      }
      ["RECORD", partition, offset, saved, key, value] => {
        entry = @logs[(topic_of(group), number(partition))][number(offset)]
        expect "{key} {value}" == entry.text
        expect time.parse(saved) is some(at) and entry.sent <= at <= entry.confirmed

        edit holding = @holding(member, partition)
        expect number(offset) == holding.next and not holding.is_revoked
        holding.next += 1
      }
      else => panic("a poll got {line}")
    }
  }
}

fn send_commit(holding: Holding, offset: Int, releases: Bool) -> Text {
  verb = if releases { "RELEASE" } else { "COMMIT" }
  ask(holding.member, "{verb} {holding.partition} {holding.epoch} {offset}")
}

// Commits some or all of what the member was sent.
fn Model.commit(edit self, index: Size, releases: Bool) {
  holding = @current[index]
  position = @positions[seats[holding.member]][holding.partition]
  offset = max(position, holding.next - @rng.below(2))
  expect send_commit(holding, holding.next + 1, releases) == "ERR range"
  expect send_commit(holding, offset, releases) == "OK"
  @positions[seats[holding.member]][holding.partition] = offset
  if releases { @former.push(@current.remove(index)) }
}

fn Model.leave(edit self, member: Str) {
  if not @present.has(member) { return }
  close(member)
  wait(100ms)
  @present.swap_remove(member)
  @current.retain(it => it.member != member)
  @former.retain(it => it.member != member)
}

fn Model.rewind(edit self, group: Str) {
  to = @marks[@rng.below(@marks.size)]
  reply = ask("admin", "REWIND {group} {time.format(to)}")
  targets = List.filled_by(partition_count, partition => {
    Int(@logs[(topic_of(group), partition)].count(entry => entry.sent < to))
  })

  starts = @starts_of(topic_of(group))
  if any partition in 0..partition_count { targets[partition] < starts[partition] } {
    expect reply == "ERR gone"
  } else {
    @expect_rewind(group, targets, reply)
  }
}

fn Model.rewind_to_start(edit self, group: Str) {
  @expect_rewind(group, @starts_of(topic_of(group)), ask("admin", "REWIND {group} start"))
}

fn Model.expect_rewind(edit self, group: Str, targets: [Int], reply: Str) {
  for partition, target in targets {
    @positions[group][partition] = min(@positions[group][partition], target)
  }

  @former.append(@current.filter(it => seats[it.member] == group))
  @current.retain(it => seats[it.member] != group)
  @expect_lag(group, reply)
}

fn Model.forget(edit self, group: Str) {
  is_in_use = @present.any(member => seats[member] == group)
  expect ask("admin", "FORGET {group}") == if is_in_use { "ERR in_use" } else { "OK" }
  if not is_in_use { @positions.retain((other, _) => other != group) }
}

fn Model.starts_of(self, topic: Str) -> List<Int> {
  List.filled_by(partition_count, partition => @starts[(topic, partition)])
}

fn Model.ends_of(self, topic: Str) -> List<Int> {
  List.filled_by(partition_count, partition => Int(@logs[(topic, partition)].size))
}

fn Model.set_limits(edit self, topic: Str) {
  bytes = if @rng.below(3) == 0 { none } else { some(Int(@rng.below(30))) }
  limits = Limits { age_ms: ages[@rng.below(ages.size)], bytes }
  words = [limits.age_ms, limits.bytes].map(limit => limit.map(it => "{it}") else "-")
  expect ask("admin", "RETAIN {topic} {words[0]} {words[1]}") == "OK"
  @limits[topic] = limits
}

// `kept` is what a partition has left.
fn Limits.is_first_due(self, kept: [Entry]) -> Bool {
  first = kept.first() else return false
  (@age_ms is some(age) and (Clock.now() - first.confirmed).ms() > age)
    or (@bytes is some(bytes) and kept.sum(entry => entry.size()) > bytes)
}

// Removes all that may go, and checks that the server has done just the same.
fn Model.expect_removal(edit self, topic: Str) {
  groups = @positions.keys().filter(group => topic_of(group) == topic).sorted()
  for partition, line in ask("admin", "PARTITIONS {topic}").lines()[1..] {
    log = @logs[(topic, partition)]
    var first = @starts[(topic, partition)], holder: Text = "-"
    while @limits[topic].is_first_due(log[first..]) {
      if groups.first_where(group => @positions[group][partition] <= first) is some(group) {
        holder = group.trim_prefix("{topic} ")
        break
      }

      first += 1
    }

    removed_through = line.words().get(4) else panic("a partition has six columns")
    bytes = log[first..].sum(entry => entry.size())
    expect line == "{partition} {first} {log.size} {bytes} {removed_through} {holder}"
    if first == 0 {
      expect removed_through == "-"
    } else {
      last = log[first - 1]
      expect time.parse(removed_through) is some(at) and last.sent <= at <= last.confirmed
      expect ask("admin", "READ {topic} {partition} {first - 1} 1") == "ERR gone"
    }

    @starts[(topic, partition)] = first
  }
}

fn Model.lose_power(edit self) {
  power_loss()
  start([])
  for member in @present { close(member) }
  for name in ["admin", "producer"] {
    close(name)
    expect ask(name, "TOPICS") == "OK 2\nt {partition_count}\nu {partition_count}"
  }

  @present.clear()
  @current.clear()
  @former.clear()
}

fn Model.expect_lag(self, group: Str, reply: Str) {
  expect reply.lines().size == 1 + partition_count
  for partition, line in reply.lines()[1..] {
    (position, end) = (@positions[group][partition], @logs[(topic_of(group), partition)].size)
    holding = @current.first_where(it => seats[it.member] == group and it.partition == partition)
    owner: Text = if holding is some(it) { "{it.member}#" } else { "" }
    expect line.starts_with("{partition} {position} {end} {end - position} {owner}")
  }
}

// Every member does what it's asked. Then each group has to be balanced, and to have read it all.
fn Model.expect_to_settle(edit self) {
  for member in seats.keys() { @poll(member, 0) }
  for member in seats.keys() { @poll(member, 0) }
  while @current.find_where(it => it.is_revoked) is some(index) { @commit(index, releases: true) }
  for member in seats.keys() { @poll(member, 10_000) }

  expect seats.keys().map(member => @current.count(it => it.member == member)) == [1, 1, 1, 3, 3]
  for holding in @current {
    expect holding.next == @logs[(topic_of(seats[holding.member]), holding.partition)].size
  }
}

test "over the protocol, any order of requests and power failures agrees with a model" (seed: u64) {
  set_time_limit(120s)
  with_server(session_timeout: "1h", () => {
    var model = Model(seed)
    for _ in 0..75 { model.take_step() }

    model.expect_to_settle()
  })
}
