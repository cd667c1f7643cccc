// How often a save is tried while the disk fails.
//
// Failed tries are counted in three places, since each count answers its own question, and starts
// again at its own time:
// - `Round` counts a group's, to say whether the group is still due. It starts again with each
//   round, so a round comes to an end, and the next one tries the group afresh.
// - `Turns` counts a group's during a warning, to say when the group goes behind the others. It
//   starts again with each turn. A group may have several turns in a round, or one across rounds.
// - `Cell.failed_saves` counts a value's, to say whether an essential change is still urgent. It
//   starts again with each new value, which gets its tries even if its group has used up the
//   others.

pub const max_tries = 3
