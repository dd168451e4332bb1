# Notes

## Rules that must always hold
1. A partition never has two owners in a group. It changes hands only once its owner has released it or is out of the group.
2. Once a group has settled, every partition has an owner, and no member has two more than another.
3. When members come or go, no more partitions move than that balance needs.
4. A former owner can't change my group's position.
5. Records with the same key are read in the order that they were appended.
6. A commit that got OK is never lost, even in a crash. Nor is a record that got OK lost or changed, except that it's removed when it's due and every group of its topic is past it.
7. My group never skips a record: its position only passes records that a member was sent.
8. No group's position is ever before its partition's start, whatever joins, rewinds, removals and crashes come together.
9. A rewind to a time, however finely it's written, replays every finished record that was appended from that time on, or is refused.
10. A group that begins at the end misses no record that's appended after its join got OK.
11. A join never moves another group's position.
12. Removal keeps up with steady appends in every partition, and holds up no request for over a second, however many producers there are. That second doesn't cover appends that wait in line for removal, when there are so many producers that they'd wait about that long with no limits.

## Other rules
- There's no sign-in. Anyone who can reach the port can append, read, commit, rewind and set limits.
- A record is due if it's older than its topic's age limit, or if it and the later records of its partition are over the size limit. It goes within two seconds of being due and passed by every group, unless there's a large backlog.
- When nothing can be removed, appends run at half their rate without limits, or better.
- Removal gives the disk space back. It works on a full disk, as does setting limits, but appends and a new group's first join are refused until there's room.
- A damaged record is never skipped or removed. For as long as the store accepts writes, removal goes on in every other partition, and it's tried again in the damaged one every ten seconds. An append always gets its reply.
- Once new limits get OK, nothing more goes under the old ones, and nothing comes back. An offset is never used again.
- A group is created by its first join, and starts from the oldest records that are kept, or if that join says `end`, from each partition's end. The ends are taken at one moment, and are on disk by the OK. No later join moves it, with the word or without.
- A group holds back the records from its position on until it's forgotten, even with no members. One that began at the end holds none from before that, unless it's rewound into them.
- A rewind of a group that doesn't exist gets `missing`, even if records from that time are gone.
- A rewind never moves a group forward. A partition that hasn't reached the chosen time stays where it is.
- An owner gets no extra time to release while the disk holds it up, and a member that reads a reply too slowly is dropped.
- A producer's repeats are stored, so a key's last record can be a late copy of an older one.
- A member's name is only a label. Two members may share one, and a client that reconnects is a new member.
- Members don't survive a restart. Epochs start again from 1 whenever a group has been empty, so they can't fence writes to another system.
- A request to release is never taken back, and a later join or rewind doesn't put off its deadline. If the partition no longer has to move, it goes back to the same member in a new epoch, as does one that's released unasked.
- A member gets no more records from a partition once the server has decided to move it.
- A member's partitions take turns in its polls, so a busy one doesn't starve the rest.
- A record's time is when the server saved it, rounded down to the millisecond. If the clock goes back, it's the latest time that its partition has ever had instead, so a rewind may repeat more than was asked, but never less.
- A rewind makes running members start over from the committed position, even in a partition whose position didn't move.
- A connection that isn't a member is closed after five idle minutes, and any connection if a request takes over 30 seconds to arrive.
- An evicted member's commits get `stale`. It hears `evicted` at its next poll.
