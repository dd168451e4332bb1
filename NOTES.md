# Notes

## Rules that must always hold
1. A partition never has two owners in a group. It changes hands only once its owner has released it or is out of the group.
2. Once a group has settled, every partition has an owner, and no member has two more than another.
3. When members come or go, no more partitions move than that balance needs.
4. A former owner can't change my group's position.
5. Records with the same key are read in the order that they were appended.
6. A commit that got OK is never lost, even in a crash. Nor is a record that got OK lost or changed, except that it's removed when it's due and every group of its topic is past it. An offset is never used again.
7. My group never skips a record: its position only passes records that a member was sent.
8. No group's position is ever before its partition's start, whatever joins, rewinds, removals and crashes come together.
9. A rewind to a time, however finely it's written, replays every finished record that was appended from that time on, or is refused.
10. A group that begins at the end misses no record that's appended after its join got OK.
11. A join never moves a group that already exists, whether it's the one that's joined or another.
12. Removal keeps up with steady appends in every partition, and holds up no request for over a second, however many producers there are. That second doesn't cover appends that wait in line for removal, when there are so many producers that they'd wait about that long with no limits.

## Other rules
- Once new limits get OK, nothing more goes under the old ones, and nothing comes back.
- Removal is tried again in a partition with a damaged record every ten seconds. An append always gets its reply, even if it meets the damage.
- A rewind of a group that doesn't exist gets `missing`, even if records from that time are gone.
- A rewind makes running members start over from the committed position, even in a partition whose position didn't move. The group holds back the records from there on again.
- A member's name is only a label. Two members may share one, and a client that reconnects is a new member.
- Members don't survive a restart. Epochs start again from 1 whenever a group has been empty, so they can't fence writes to another system.
- A member gets no more records from a partition once the server has decided to move it.
- A released partition goes back to the same member, in a new epoch, if it no longer has to move or was released unasked.
- A member's partitions take turns in its polls, so a busy one doesn't starve the rest.
- An evicted member's commits get `stale`. It hears `evicted` at its next poll.
- A connection that isn't a member is closed after five idle minutes, and any connection if a request takes over 30 seconds to arrive.
