# partlog

partlog is a TCP log server. It lets several services read the same history of events, each at its own pace.

Producers append keyed records to a *topic*. A topic is split into *partitions*, each of which is an ordered log, and all of a key's records go to the same one. A record's *offset* is its number in its partition, counting from 0. Each service reads as a named *group*, whose *members* divide the partitions among themselves. The server saves the group's *position* in each partition, and moves as few partitions as it can when members come or go. Operators can see how far a group lags, rewind it to a time, and limit a topic's history by age and size.

## Running it
Build the server and start it. It creates the folder `data` for its log, and runs until you press Ctrl-C or send it SIGTERM.

    stet build
    tmp/main --listen 127.0.0.1:7000 --data data

The option `--session-timeout` says how long a member may be silent, not counting the time that its polls wait. It's `15s` by default, and may be from `100ms` to `1h`.

**There's no sign-in or TLS, so listen only where you trust every client.** Anyone who can reach the port can append, read, commit, rewind, forget a group and set limits, and so can destroy records that nobody has read.

| Exit code | Meaning |
|-|-|
| 0 | The server was asked to stop, and did so cleanly. |
| 1 | It failed for a reason that isn't listed here, such as a port that's in use. |
| 2 | An option is missing or invalid, or this build can't keep the folder's data. |
| 3 | Another server is using the data folder, or the folder's last backup is newer than it is. |
| 4 | The data is damaged. |
| 101, 102, 143 | It met a bug outside any request (101), ran out of memory (102), or was stopped in the middle of a write (143). |

## A first session
With the server running on an empty folder, connect with any line-based client, such as `nc 127.0.0.1 7000`. Type what follows each `>`. Once you've joined, send a line at least every 15 seconds, or the server closes the connection. The record's time will differ from the one that's shown.

    > CREATE orders 2
    OK
    > APPEND orders ann bought a hat
    OK 1 0
    > JOIN orders billing worker
    OK 1 15000
    > POLL 100 5000
    OK 3
    ASSIGN 0 1 0
    ASSIGN 1 1 0
    RECORD 1 0 2027-01-06T09:30:00.000Z ann bought a hat
    > COMMIT 1 1 1
    OK
    > GROUPS orders
    OK 1
    billing 0 1 settled

That creates a topic with two partitions, and appends a record with the key `ann`, which gets offset 0 in partition 1. The connection then joins the group `billing` and is assigned both partitions. Each assignment has an *epoch*, here 1, which goes up whenever the partition is assigned again. The member reads the record, and commits offset 1 in partition 1 and epoch 1 to say that it has finished with it. That leaves the group with no lag and one member.

## The protocol
A request is one line of UTF-8, with single spaces between its words. Replies come in order, and the server sends nothing unasked. A *listing* is `OK n` and then n lines.

| Request | Reply |
|-|-|
| `CREATE topic partitions` | `OK`. The number of partitions never changes. |
| `TOPICS` | A listing of `topic partitions` |
| `APPEND topic key value` | `OK partition offset`, once it's on disk. The value is the rest of the line, and the partition is the key's CRC-32 modulo their number. |
| `READ topic partition offset limit` | A listing of `RECORD` lines, without joining a group |
| `JOIN topic group name` | `OK member-id session-timeout-ms`. The connection is a member until it closes. |
| `JOIN topic group name end` | The same, but a new group begins at each partition's end (see Joining at the end). |
| `POLL limit wait-ms` | A listing of the events below, with up to `limit` records. If there are none, it waits until there are, the time is up or you send another request. |
| `COMMIT partition epoch offset` | `OK`, once it's on disk. The offset is that of the first record that you haven't finished with. |
| `RELEASE partition epoch offset` | The same, and it gives up the partition. |
| `GROUPS topic` | A listing of `group lag members status`. The status is `empty`, `rebalancing` or `settled`. |
| `LAG topic group` | A listing of `partition position end lag owner`. The owner is `name#member-id`, or `-`. |
| `REWIND topic group time` | Moves the group back to its first records from that RFC 3339 time on, and replies as `LAG` does. A position that's before those stays where it is. Any time counts as the start of its millisecond. |
| `REWIND topic group start` | The same, to each partition's start. |
| `FORGET topic group` | `OK`. It deletes the positions of a group that has no members. |
| `RETAIN topic age-ms bytes` | `OK`, once the limits are on disk. Each is a whole number, or `-` for none. |
| `RETAIN topic` | `OK age-ms bytes`. A topic begins with `- -`. |
| `PARTITIONS topic` | A listing of `partition start end bytes removed-through holder` (see Removing old records) |

| Event | What a member does |
|-|-|
| `ASSIGN partition epoch offset` | Takes the partition, whose records follow from that offset. After a rewind, this comes again with a new epoch, and the old one is no good. |
| `RECORD partition offset time key value` | Handles it, and commits when it likes. |
| `REVOKE partition epoch` | Finishes with what it was sent from that partition, and sends `RELEASE`. |

A member is dropped if it's silent for the session timeout, and `POLL 0 0` will do as a heartbeat. The time that a poll waits doesn't count as silence, which starts with the poll's reply. So a member that hangs in a poll can keep its partitions for the rest of that wait, up to 10 seconds, and then the session timeout. A request to release ends the wait at once. A member is also evicted if it hasn't released a partition two session timeouts after the server decided to move it. Neither a later join nor a slow disk gives it more time. The next owner starts from the last commit, so a record may be handled twice.

Read a poll's reply to its end before you handle its records. The server reads nothing that you send until a reply is out, and drops a member that leaves a large one stuck for the session timeout, even if it's sending heartbeats or commits. If you'd rather handle records as you read them, ask for no more than you can finish in that time.

Appends that you send without waiting share a sync of the disk. Keep reading the replies as you send. If the connection ends, send again in order from the first append that had no `OK`, which may store some records twice. If the network delays what the old connection sent, such a copy can land after newer records with its key.

Commits and releases that you send without waiting share a sync too, and each gets its own reply. So send all of a poll's releases together. If you wait for each `OK` before you send the next, every sync counts toward your deadline.

| `ERR` | Meaning |
|-|-|
| `bad` | The line isn't a well-formed request. |
| `missing`, `exists`, `in_use` | There's no such topic, partition or group; the topic exists; the group has members. |
| `joined`, `not_joined`, `evicted` | The connection is already a member, isn't one yet, or no longer is. |
| `stale` | You don't own that partition in that epoch. Poll to find out what you do own. |
| `range` | A read starts past the end, or a commit goes back or past what you were sent. |
| `gone` | A read starts before the partition's start, or a rewind would miss a record that was removed. |
| `too_many` | A quota is used up. |
| `unavailable`, `unsure` | The server is out of room, or its disk failed. After `unsure`, the request may have taken effect, and so may those that shared its sync. |

The server closes the connection after `bad`, `evicted`, `unavailable`, `unsure` and any refused append, so that later appends can't overtake it.

**Sizes and quotas.** A name is 1 to 64 letters, digits, dots, dashes or underscores. A key is 1 to 1,024 bytes, all above the space character, and a value is up to 512 KiB with no CR or LF. There may be 1,000 topics, each with 256 partitions and 1,000 groups, and a group may have 1,000 members. A reply has at most 10,000 records, and stops after about a megabyte of them. A poll waits 10 seconds at most. An age limit is 0 to 10^12 ms, and a size limit 0 to 10^15 bytes.

## Joining at the end
A group is created by its first join, and begins with the oldest records that are kept. If it has no use for that history, add `end`. You can try that after the first session, on a second connection:

    > JOIN orders alerts worker end
    OK 2 15000
    > POLL 100 0
    OK 2
    ASSIGN 0 1 0
    ASSIGN 1 1 1

A partition's *end* is the offset that its next record will get. The ends are all taken at one moment before the `OK`, and are on disk by then, so the group gets every record that's appended afterward. It holds back no record from before, though `REWIND` can take it into whatever is still kept.

The word does nothing if the group already exists, and the reply is the same either way. So leave it in your consumers' settings: one that reconnects goes on from the group's position, and gets what was appended while it was away. To skip an existing group's backlog, stop its members, `FORGET` it and join with `end`.

## Removing old records
A record's size is the bytes of its key and value. It's *due* if it's more than `age-ms` old, or if it and the later records of its partition add up to more than `bytes`. The server removes due records, oldest first, once every group of the topic has committed past them. So a group that nobody reads any more holds its records until you `FORGET` it, and a topic with no groups keeps only what its limits allow. An append is never refused for being over a limit.

Removal takes up to two seconds, or longer for a large backlog. The disk space comes back a little later, and the files may take two or three times the size of what's kept.

A partition's *start* is the offset of its oldest kept record, or its end if it has none. Offsets never change, and a new group begins at the starts unless it joins at the end. In `PARTITIONS`, `bytes` is the size of what's kept, and `removed-through` is the time of the last record that was removed, or `-`. If the oldest record is due, `holder` is the first group by name whose position is at it, and otherwise it's `-`. A rewind to a time is refused, and changes nothing, unless that time is in a later millisecond than every partition's `removed-through`.

### The line for removal
Removal keeps up with steady appends in every partition, because appends wait for it. An append to a topic with limits waits in line whenever such appends get about 8 MB ahead of removal. Each record counts as a kilobyte more than its size.

Appends to other topics go ahead of that line, unless they come in a crowd too. No other kind of request waits in it.

Producers that already keep the server fully busy get less done while records are being removed. During a backlog, they get about a third to a half as much done. When nothing can be removed, they keep at least half of the rate that they'd have with no limits.

Removal holds up no request for over a second, with one exception. That second doesn't cover appends that wait in line, when there are so many producers that they'd wait about that long with no limits. In one trial with 1,000 producers, their appends took up to 1.7 seconds during a backlog and 0.8 with no limits, while an unrelated append took 0.2.

## What to watch out for
### A full disk
On a full disk, appends and a new group's first join are refused. `RETAIN` and removal still work, and appends resume once the space is back. That relies on a reserve, which the store frees when the disk fills. If another program takes that space too, you have to free some yourself.

### A damaged record
**Restore a damaged record from a backup without delay.** Sooner or later the store refuses all appends, even to healthy topics, and a restart doesn't help.

Until then, the damage has these effects:
- The record is never skipped or removed, so it holds up removal in its own partition. The server's log names that partition, and removal goes on everywhere else.
- An append that meets the damage gets `ERR unavailable`.
- A poll that meets it fails as a whole, so the member gets nothing from its healthy partitions either.

Small records share a block on disk, so they're damaged together, even across two partitions. If that block also has the store's own catalog, the server exits with 4 at its next start.

### A journal that's cut short
The store writes each change to a journal in the data folder before it confirms it. If the server is killed and the journal is then cut short, as by an incomplete copy, the records in the missing part are lost even though they got `OK`. The server starts anyway, with only a line in its log, and gives out their offsets again. After a clean stop, it notices the same cut and exits with 4.

### A clock that's ahead
A record's time is when the server saved it, rounded down to the millisecond. But times never go back within a partition, so if the clock goes back, a record gets the latest time that its partition has ever had. A rewind may then repeat more than was asked, but never less.

One append under a clock that's ahead therefore keeps its partition's times ahead until the clock catches up. An age limit removes those records late, since it goes by their times. If a size limit removes one first, even a rewind to the present gets `ERR gone` until the clock has caught up.

### A rewind during a handover
A rewind ends every epoch in the group, but doesn't put off the deadline for a release. A `RELEASE` that arrives just after it gets `ERR stale`, and the owner has to poll and release again in the new epoch. So a rewind just before that deadline can get a punctual owner evicted.

### A first line that looks like HTTP
If a connection's first line looks like an HTTP request, the server closes the connection with no reply. That keeps web pages from sending it commands. It also catches `APPEND u HTTP/1.1`, which has the key `HTTP/1.1` and no value. That append works as a later line, or with a value.

### Data from an older release
The first start on data from a release without `RETAIN` reads every record, to add up the sizes. That release can't open the folder afterward, so take a backup first.

## What's proved, and what's only tested
A proof covers every input, and a test covers the cases that it tries. `stet prove --thorough` checks the proofs, and `stet test --thorough --scripts` runs the tests.

**These rules are proved of every change to the store,** whichever request or background job makes it (src/state.stet):
- No saved record is changed, and no topic's number of partitions changes.
- A record is removed only if it's due under the limits that were saved when the change began, and every group of its topic is past it. A partition's start and end never go back.
- No group's position is before its partition's start, and a new group's begins at the start or the end.
- A partition's records have no gaps from its start to its end, and their times never go back, even once it has been emptied. All of a key's records are in one partition.
- The size that's saved for a partition is that of its records, and its `removed-through` is no earlier than any record that it has lost.
- While a group has members, an epoch never goes back, and each new owner gets a later one. A member that stays loses a partition only after the server has decided to ask for it.
- A position goes forward only in a group that has members. If it goes back, the partition's epoch ends in the same change.

**These rules are proved of the functions that make each decision,** for every call that returns. A request that they accept can still fail, as when the disk is full or damaged.
- *Owners.* Two members never both own a partition. Once a group has settled, every partition belongs to a member, and shares differ by at most one.
- *Joins and departures.* A join adds just that member. A new member is refused only for a missing topic or a quota, and then nothing changes. A departure removes just those who left, and an eviction just those who are late. None of them takes a partition from a member that stays, moves a position or touches another group.
- *Moves.* At each join, departure or eviction, no balanced plan would move fewer partitions from their current owners. An owner is asked to release only what has to move at that moment. The request stands even if plans change, and its deadline is never put off.
- *Beginnings.* A join with `end` begins a new group at its partitions' ends, all taken at one moment. Any other join begins it at their starts. Neither moves a group that already exists.
- *Polls.* A member hears only of partitions that it owns, and gets each `ASSIGN` and `REVOKE` that it's due. `ASSIGN` gives the group's position, and the log's own records follow from there, with no gap or repeat in that epoch. A poll keeps to its limit, and unless that's 0, returns a record if the member may read one. A member that reads from its group's position or later never finds a record removed.
- *Commits.* A commit or release is accepted exactly when it's from the current owner in the current epoch, and lies between the group's position and the end of what that member's polls returned. It changes no other position, and takes no other partition from its owner.
- *Rewinds.* A rewind to a time moves each position back to the first record that's stamped in that time's millisecond or later, and never forward. It's refused, with nothing changed, exactly when there's no such group or a partition's `removed-through` is in that millisecond or later. A rewind to `start` moves each position to its partition's start. Either kind ends every epoch in the group, so an earlier commit can't undo it, and touches no other group.
- *Records.* An append goes after every earlier record with its key. A read returns the log's own records in order, with none left out, and is refused if it begins before the start.

It's also proved that only these functions call the code that saves a join, commit, release or rewind, and that only the background sweeper calls the code that removes records.

**One rule is checked on every write instead:** no position is past its partition's end. A commit of what a member's polls returned is proved to pass that check. Each removal also checks that it's about to delete just the records that it chose.

**The proofs have their limits.**
- They trust the store, and assume that the data folder began empty and has always kept these rules. Nothing checks that of an existing folder, such as an older release's.
- They go by the times that records are stamped with, and don't say that those are right.
- They cover one poll or commit at a time. It's only tested that a connection keeps its place between them, sends the client what a poll returned, and makes and answers each commit in its turn.
- They don't say that a group ever settles, or that a due record is ever removed.
- They cover two steps of why the line for removal can't stall: the first append in it waits only while the sweeper is due to take on more work, and it may go as soon as the sweeper has. It's only tested that the sweeper does so, and that every append that ends is counted.
- They say that a key always goes to the same partition. It's only tested that the CRC-32 picks it.

**Everything else is only tested.** The tests check that:
- The protocol and its sizes and quotas are as described, and each request reaches the right function with the right arguments, such as the word `end`.
- Confirmed appends, new groups, commits, rewinds and limits survive crashes and power failures.
- The timeouts are kept, a departure is noticed, members who answer at once settle on a slow disk, and partitions take turns.
- Removal happens in time, keeps up with appends in every partition and makes room on a full disk.
- A backlog holds up no other request for over a second, with up to 500 producers appending to it. Their own appends aren't timed.
- Appends keep half their rate when nothing can be removed, with 100 topics of 256 partitions and up to 80 groups each.
- Removal goes on around a damaged record, and appends still get replies.
- The lag and `PARTITIONS` reports are right, and older data gets its sizes.
- The server exits with the right code after a clean stop, and for a port or folder that's in use, an invalid option or damage to the store's catalog.

No test covers the other reasons to exit, a journal that's cut short, or the reserve that lets commits and rewinds through when the disk is nearly full.

## Where things are
The program's modules are in src/:
- **topics** has the log, with its parts **sizes** and **removal**, and **groups** has each group's positions and roster. Both are in the one store, **state**, which has the rules for every change. **changes** survives a change that the store stops.
- **balance** plans who should own what, **fewest_moves** proves that plan the shortest, and **roster** hands partitions over.
- **consumer** works out what a member is due, **retention** says which records are due, and **lag** and **history** make the operators' reports.
- **talk** serves a connection. **protocol** parses its requests, **batch** gathers those that can share a sync, and **producer**, **member** and **rewind** carry out the longer ones.
- In the background, **coordinator** removes members and **sweeper** removes records. **ledger** keeps appends in step with the sweeper.

A module's own tests are beside it. The tests in src/scenes/ run the whole server on a simulated network, disk and clock, with a file for each subject. Two models check the rules over random steps: src/state.tests calls the state directly, and src/scenes/model.tests goes through the protocol. The scripts in test/ run the built server, to check how it starts and how it does at full size and under load. slow/ has one more, which takes too long to run with the rest.
