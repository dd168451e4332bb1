# Reviews

## 2027-01-06, at e42e709
Two bugs, neither in joining at the end. No crash or race lost a confirmed record, or made a group skip one.

### Bugs
**1. A backlog holds up other requests for seconds, if producers are appending to its topics.**
- *Input.* `CREATE other 2`. Create t0 to t99 with one partition each, and append 40 records to each, with the key `k` and 500,000 bytes of random base64. Send `RETAIN tN - 1000000` for all 100 together, and read the replies. Then, on each of 32 connections, send `APPEND tN k v` for all 100 topics together. 50 ms later, send `APPEND other k v` on another connection.
- *Right answer.* `OK` within a second. NOTES.md says that a large backlog "holds up no request for over a second".
- *What it did.* The `OK` took 4.2, 3.9 and 3.5 s in three runs, with the server computing throughout. The same burst just before the `RETAIN`s delayed it by 1 ms, and the backlog with no producers by 0.26 s at worst.
- *Other sizes.* With 16 producers it took 2.2 s. With 64, and 80 records of 100,000 bytes a topic, it took 1.6 s. With 32 steady producers in place of one burst, the worst wait was 1.3 to 4.6 s in four runs. Steady loads vary, though: runs with 8 and with 64 producers stayed under half a second.

**2. A rewind to a time with microseconds can leave out records that were appended after it.** It misses less than a millisecond's worth, but gives no warning, and many clients write their times this way.
- *Input.* `CREATE u 1` and `JOIN u g w`. Note the time on the server's machine, which was `2027-01-06T12:34:29.094036+00:00`. Only then send `APPEND u k v`, within the same millisecond. Poll, `COMMIT 0 1 1`, and `REWIND u g` to the noted time.
- *Right answer.* `0 0 1 1 w#1`, and the record again at the next poll, since it was saved after that time. NOTES.md says that a record's time is when the server saved it, and that a rewind replays every finished record from its time on, or is refused (rule 9).
- *What it did.* It listed `0 1 1 0 w#1`, and the next poll had only `ASSIGN 0 2 1`. The record's time is shown as `12:34:29.094Z`. In a plain loop of noting the time, appending, committing and rewinding, 174 of 200 rewinds missed the record.

### For the owner to decide
I saw each of these. They're documented or may be deliberate, but could hurt a user.
- **One append under a fast clock has lasting effects** (simulated clock). With the clock a year ahead for one append and then put right, the partition's next record got next year's time too, and an age limit of 3 s removed neither. Once a size limit had removed them, a rewind to the present got `ERR gone`. By README.md's rule, that lasts until the year is up.
- **Any client can destroy unread records.** With no sign-in, another connection's `FORGET` of a group whose members were away let `RETAIN r 0 -` remove its backlog within a second.
- **A journal that's cut short after a kill loses confirmed records, with only a log line.** With its file cut in half, the server started with 502 of 600 records, and gave out offset 502 again. After a clean stop, the same cut gives exit code 4.
- **One damaged record stops removal in other topics too.** A healthy topic's due record stayed until the damaged topic's limits were lifted with `RETAIN a - -`. Once removal reached the damage, an append to the damaged topic had its connection reset, with no `ERR`.
- **A join's reply doesn't say whether `end` took effect.** `JOIN … end` on an existing group gets `OK` and then the backlog, which is the open question in NOTES.md. Likewise, a plain join of a group that began at the end gets none of the history.
- **A rewind can get a punctual owner evicted.** Its `RELEASE`, sent 0.2 s before its deadline but just after a rewind, got `ERR stale`. At its next poll, 0.8 s later, it had been evicted.
- **An append that looks like an HTTP request gets no reply if it's a connection's first line.** `APPEND u HTTP/1.1`, which has that key and no value, just closes the connection. That's the listener's guard against web pages, so I don't count it. It works with a value, or as a later line.

### What else I tried
All of this was on the built server, apart from the full disk, and showed nothing wrong.
- Three producers, and 18 members coming and going in six groups that joined at the end, with a size limit, rewinds, 20 kills and 10 clean stops. Of 80,810 confirmed records, each group got every one that was sent after its first `OK`, unchanged and in order.
- Odd keys and values (control characters, Unicode line separators, text like a reply or an access log), malformed joins, numbers out of range, and rewinds to the years 0 and 9999 and to a leap second.
- Members that stop reading, a half-closed connection, a last line cut short, 35 s of split requests, and waiting polls ended by an append or a rewind.
- 1,000 groups polling one topic of 256 partitions, with the largest records. Also 998 such topics with 150 groups each holding due records, where removal elsewhere still took about a second at most.
- Three minutes of steady appends under limits, which kept the folder under 150 MB, and a 1.5 GB backlog, whose space came back.
- First starts on folders from the release before `RETAIN`, with 8 million records (17 s) and with 6 GB of values. The sizes were right.
- A second server on the same folder, also through a link; a folder replaced while in use; and a journal that's missing or has changed bytes. Each time it refused to start or to write.
- On a simulated full disk, a join of an existing group, a commit, a rewind, `RETAIN` and `FORGET` all worked, and appends resumed.

## 2027-01-06, at 8e12ecd
A second review of the same code, which looked where the first didn't. One more bug, which needs a heavy load and loses no data. I didn't try the two above again.

### Bug
**3. Removal falls ever further behind steady appends, if they mix large and small records.**
- *Input.* `CREATE t 2` and `RETAIN t - 1000000`, with no groups. Each of 200 connections sends 201 appends together, reads the replies, and repeats. The first is `APPEND t k4` with 200,000 bytes of random base64, which goes to partition 0. The other 200 are `APPEND t k0` with 100 bytes, which go to partition 1. Watch `PARTITIONS t`.
- *Right answer.* Each partition's size levels off. NOTES.md says that "removal keeps up with steady appends", and so does README.md.
- *What it did.* Partition 0 stayed at 1 MB. Partition 1 had 29, 45, 74 and 97 MB after 45, 90, 135 and 180 s, by when its oldest record had been due for over 13 s. It caught up only once the producers stopped. An earlier run grew likewise, to 19 MB in 40 s.
- *Other inputs.* With just the two keys swapped, both partitions stayed at 1.0 MB. With 64 producers, partition 1 had 11 MB after 40 s. Removal kept up under `RETAIN t 1000 -`, and with records of one size from up to 1,000 producers.

### For the owner to decide
I saw each of these on the built server.
- **One damaged record can stop every topic's appends, even if its own topic has no limits.** README.md warns only of "its topic's appends". I appended 30 records of 400 KB to each of a and b in turn, stopped the server, and changed one bit of a's first record in the `.table` file. After a start and `RETAIN b - 1000000`, b took 1,704 more such appends and then got `ERR unavailable`, in three runs of three. So did a third topic, even after lifting the limit and restarting, though polls and commits still worked. Without the damage, all 8,000 got `OK`. `stet doc DISK` says that the store does this, so I don't count it.
- **A damaged record keeps a group from its healthy partitions too.** With the first record of partition 0 damaged, a lone member's poll got `ERR unavailable` after each of three joins. It got nothing from partition 1, all of which `READ` returned. The reply doesn't say which partition is at fault.
- **Records that groups hold back slow down appends.** With 100 topics of 64 partitions and 10 idle groups each, a producer that sent to all of them fell from 122,000 appends a second to 18,000 once the records were due. With 256 partitions and 100 groups each, it fell to 2,900.

### What else I tried
All of this was on the built server, and showed nothing wrong.
- A full disk, made by failing the server's writes past 400 or 1,000 MB. Appends resumed within 8 s of a `RETAIN` that removed 15% to 90%, also after a kill while full. A group caught up on the full disk with 340,000 commits, none refused.
- Syncs and writes that failed every few calls, and then a kill. Every append that got `OK` was there, and none that got `unavailable`.
- A `.table` file that's missing or cut short, and a missing store folder. Each gave exit code 4.
- Up to 5,000 members joining at once during appends, in 1 to 1,000 groups, and then half of them vanishing. Also 5,000 producers. Every group settled and caught up, and nobody was evicted.
- Members that hang with 1 KB to 1 MB unread, a server paused past a release's deadline, a commit just before a waiting poll, and a refused append with 100,000 more behind it.
- Rewinds by time over 256 partitions of the largest records, 30 at once, which held up an append for 0.15 s at most. Also odd forms of times and names.
- Removing 2 GB of large records from among a million small ones, whose space came back within 20 s.
- A first start on an older release's folder, with 1,000 topics of 256 used partitions and the longest names.
- 50 producers and 50 groups with the largest records, in 256 MB of memory. In 64 MB, many producers' connections were reset and few polls were answered, but the server stayed up.
