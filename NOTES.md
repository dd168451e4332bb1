# Notes

## Open questions
- **Who counts as an operator?** The spec names no sign-in, so there is none. Anyone who can reach the port can append, read, commit and rewind.
- **May a rewind move a group forward?** Here it may not. A partition that hasn't reached the chosen time stays where it is, so a mistyped year can't skip unread records.
- **How long is history kept?** The spec gives no retention, so no record is ever removed. Appends are refused once the disk is full, and so is a new group's first join.
- **Should an owner get more time while the disk holds it up?** Here it doesn't, so that a handover has a fixed bound. An owner that waits for each release's `OK` is evicted if the syncs add up to two session timeouts, as 128 of 20 ms do when the timeout is 1 s, and two such members evict each other forever. The alternative is to put off the deadline at each release, which lets a slow owner hold up its group for much longer.
- **Should a member that reads a reply slowly be dropped?** Here it is, since the server can't tell it from one that has hung without reading ahead. One that asks for 10,000 records, and spends 30 ms on each as it reads them, is dropped after about 20 s with none of its commits saved. The alternative is smaller replies, or a longer timeout for them, which a hung member would get too.
- **Should a producer's repeats be recognized?** Here they aren't, so a key's last record can be a late copy of an older one. The alternative is a producer id and a sequence number in each append.

## Rules that must always hold
1. A partition never has two owners in a group. It changes hands only once its owner has released it or is out of the group.
2. Once a group has settled, every partition has an owner, and no member has two more than another.
3. When members come or go, no more partitions move than that balance needs.
4. A former owner can't change my group's position.
5. Records with the same key are read in the order that they were appended.
6. A record or a commit that got OK is never lost, even in a crash.
7. My group never skips a record: its position only passes records that a member was sent.

## Other rules
- A group is created by its first join, and starts from the oldest records.
- A member's name is only a label. Two members may share one, and a client that reconnects is a new member.
- Members don't survive a restart. Epochs start again from 1 whenever a group has been empty, so they can't fence writes to another system.
- A request to release is never taken back, and a later join or rewind doesn't put off its deadline. If the partition no longer has to move, it goes back to the same member in a new epoch, as does one that's released unasked.
- A member gets no more records from a partition once the server has decided to move it.
- A member's partitions take turns in its polls, so a busy one doesn't starve the rest.
- A record's time is when the server saved it. If the clock goes back, it's the latest time in its partition instead, so a rewind may repeat more than was asked, but never less.
- A rewind makes running members start over from the committed position, even in a partition whose position didn't move.
- A connection that isn't a member is closed after five idle minutes, and any connection if a request takes over 30 seconds to arrive.
- An evicted member's commits get `stale`. It hears `evicted` at its next poll.
