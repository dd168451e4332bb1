# Reviews

## 2027-01-06, at e42e709
Two bugs, neither in joining at the end. No crash or race lost a confirmed record, or made a group skip one.

### Bugs
**1. A backlog holds up other requests for seconds, if producers are appending to its topics.**
- *Input.* `CREATE other 2`. Create t0 to t99 with one partition each, and append 40 records to each, with the key `k` and 500,000 bytes of random base64. Send `RETAIN tN - 1000000` for all 100 together, and read the replies. Then, on each of 32 connections, send `APPEND tN k v` for all 100 topics together. 50 ms later, send `APPEND other k v` on another connection.
- *Right answer.* `OK` within a second. NOTES.md says that a large backlog "holds up no request for over a second".
- *What it did.* The `OK` took 4.2, 3.9 and 3.5 s in three runs, with the server computing throughout. The same burst just before the `RETAIN`s delayed it by 1 ms, and the backlog with no producers by 0.26 s at worst.
- *Other sizes.* With 16 producers it took 2.2 s. With 64, and 80 records of 100,000 bytes a topic, it took 1.6 s. With 32 steady producers in place of one burst, the worst wait was 1.3 to 4.6 s in four runs. Steady loads vary, though: runs with 8 and with 64 producers stayed under half a second.

**2. A rewind to a time with microseconds can leave out records that were appended after it.** It misses less than a millisecond's worth, but gives no warning, and many clients write their times this way.
- *Input.* `CREATE u 1` and `JOIN u g w`. Note the time on the server's machine, which was `2027-01-06T12:34:29.094036+00:00`. Only then send `APPEND u k v`, within the same millisecond. Poll, `COMMIT 0 1 1`, and `REWIND u g` to the noted time.
- *Right answer.* `0 0 1 1 w#1`, and the record again at the next poll, since it was saved after that time. NOTES.md says that a record's time is when the server saved it, and that a rewind replays every finished record from its time on, or is refused (rule 9).
- *What it did.* It listed `0 1 1 0 w#1`, and the next poll had only `ASSIGN 0 2 1`. The record's time is shown as `12:34:29.094Z`. In a plain loop of noting the time, appending, committing and rewinding, 174 of 200 rewinds missed the record.

### For the owner to decide
I saw each of these. They're documented or may be deliberate, but could hurt a user.
- **One append under a fast clock has lasting effects** (simulated clock). With the clock a year ahead for one append and then put right, the partition's next record got next year's time too, and an age limit of 3 s removed neither. Once a size limit had removed them, a rewind to the present got `ERR gone`. By README.md's rule, that lasts until the year is up.
- **Any client can destroy unread records.** With no sign-in, another connection's `FORGET` of a group whose members were away let `RETAIN r 0 -` remove its backlog within a second.
- **A journal that's cut short after a kill loses confirmed records, with only a log line.** With its file cut in half, the server started with 502 of 600 records, and gave out offset 502 again. After a clean stop, the same cut gives exit code 4.
- **One damaged record stops removal in other topics too.** A healthy topic's due record stayed until the damaged topic's limits were lifted with `RETAIN a - -`. Once removal reached the damage, an append to the damaged topic had its connection reset, with no `ERR`.
- **A join's reply doesn't say whether `end` took effect.** `JOIN … end` on an existing group gets `OK` and then the backlog, which is the open question in NOTES.md. Likewise, a plain join of a group that began at the end gets none of the history.
- **A rewind can get a punctual owner evicted.** Its `RELEASE`, sent 0.2 s before its deadline but just after a rewind, got `ERR stale`. At its next poll, 0.8 s later, it had been evicted.
- **An append that looks like an HTTP request gets no reply if it's a connection's first line.** `APPEND u HTTP/1.1`, which has that key and no value, just closes the connection. That's the listener's guard against web pages, so I don't count it. It works with a value, or as a later line.

### What else I tried
All of this was on the built server, apart from the full disk, and showed nothing wrong.
- Three producers, and 18 members coming and going in six groups that joined at the end, with a size limit, rewinds, 20 kills and 10 clean stops. Of 80,810 confirmed records, each group got every one that was sent after its first `OK`, unchanged and in order.
- Odd keys and values (control characters, Unicode line separators, text like a reply or an access log), malformed joins, numbers out of range, and rewinds to the years 0 and 9999 and to a leap second.
- Members that stop reading, a half-closed connection, a last line cut short, 35 s of split requests, and waiting polls ended by an append or a rewind.
- 1,000 groups polling one topic of 256 partitions, with the largest records. Also 998 such topics with 150 groups each holding due records, where removal elsewhere still took about a second at most.
- Three minutes of steady appends under limits, which kept the folder under 150 MB, and a 1.5 GB backlog, whose space came back.
- First starts on folders from the release before `RETAIN`, with 8 million records (17 s) and with 6 GB of values. The sizes were right.
- A second server on the same folder, also through a link; a folder replaced while in use; and a journal that's missing or has changed bytes. Each time it refused to start or to write.
- On a simulated full disk, a join of an existing group, a commit, a rewind, `RETAIN` and `FORGET` all worked, and appends resumed.
