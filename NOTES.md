# Notes

## Open questions
- **Who counts as an operator?** The spec names no sign-in, so there is none. Anyone who can reach the port can append, read, commit and rewind.
- **May a rewind move a group forward?** Here it may not. A partition that hasn't reached the chosen time stays where it is, so a mistyped year can't skip unread records.
- **How long is history kept?** The spec gives no retention, so no record is ever removed. Appends are refused once the disk is full.

## Rules that must always hold
1. A partition never has two owners in a group. It changes hands only once its owner has released it or is out of the group.
2. Once a group has settled, every partition has an owner, and no member has two more than another.
3. When members come or go, no more partitions move than that balance needs.
4. A former owner can't change my group's position.
5. Records with the same key are read in the order that they were appended.
6. A record or a commit that got OK is never lost, even in a crash.
7. My group never skips a record: its position only passes records that a member was sent.

## Other rules
- A group is created by its first join, and starts from the oldest records.
- A member's name is only a label. Two members may share one, and a client that reconnects is a new member.
- Members don't survive a restart. Epochs start again from 1 whenever a group has been empty, so they can't fence writes to another system.
- A request to release is never taken back, and a later join or rewind doesn't put off its deadline. If the partition no longer has to move, it goes back to the same member in a new epoch, as does one that's released unasked.
- A member gets no more records from a partition once the server has decided to move it.
- A member's partitions take turns in its polls, so a busy one doesn't starve the rest.
- A record's time is when the server saved it. If the clock goes back, it's the latest time in its partition instead, so a rewind may repeat more than was asked, but never less.
- A rewind makes running members start over from the committed position, even in a partition whose position didn't move.
- A connection that isn't a member is closed after five idle minutes.
