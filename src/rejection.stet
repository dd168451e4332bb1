// Why a request was rejected. The client gets "ERR" and the case's name, and nothing has changed.
pub type Rejection =
  | bad         // The line isn't a command, or an argument is malformed or out of range.
  | exists      // A topic already has that name.
  | missing     // There's no such topic, partition or group.
  | range       // The offset is out of range.
  | gone        // The records have been removed.
  | stale       // The member doesn't own that partition in that epoch.
  | joined      // This connection is already a member of a group.
  | not_joined  // This connection isn't a member of a group.
  | evicted     // The member is no longer in its group.
  | in_use      // The group has members.
  | too_many    // One of the server's quotas is used up.
