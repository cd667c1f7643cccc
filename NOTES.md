# Notes

## Rules that must always hold
1. My odometer never comes back lower than the last value that was confirmed as saved, by whatever
   path a command reaches the state.
2. Related items come back from the same moment, or are all unset, wherever the power was cut and
   whatever gave way, was damaged or was forgotten.
3. Essential items are attempted before optional ones, however little time there is. During a
   warning, an optional save never begins while an essential change is waiting to be attempted.
4. An item that hasn't changed isn't written.
5. An item that's reported as current has the last value that was acknowledged for it, or a later
   one, however many starts ago that was. For this rule, forgetting counts as a new value.
6. An optional item is left out only if recent write times say that it won't fit.
7. If the power returns midway, nothing is lost, and the next warning works like the first.
8. During a warning, no group has two turns while another's essential change waits for one.
9. Passing over a damaged group never lowers or unsets my odometer, and no damaged value is ever
   restored.
10. Wherever the power is cut during an update, the next start has the whole old state or the whole
    new one. Once `updated` is printed, it has the new one.
11. No update, or series of updates, lowers or unsets my odometer. Without `--allow-loss`, none
    loses any value.
12. An update never makes an older item current, and rule 2 holds of its new relations.
13. Once `forgot NAME` is printed, none of the program's own files has a copy of that item's last
    value or any earlier one, and no power cut brings one back.
14. Wherever the power is cut during a `forget`, the next start has the whole state from before it
    or the whole state from after it.
15. A stop that exits with 0 has saved every valid waiting line, up to 1 MB, from any kind of input.

Beyond rules 2 and 9, a disk that spoils synced data is outside these promises. Damage to the latest
save alone looks like a torn write, so the save before it is restored, with a `note` line in the
report, even if its odometer is lower.

## Other rules
- Saving goes in rounds. Each group has one turn in a round, with three tries if the disk fails. An
  item that changes again after its turn waits for the next round, which during a warning follows at
  once.
- A warning or a return of power begins a round. A save that's under way then doesn't use up its
  group's turn in that round.
- During a warning, an essential change doesn't wait for a round, even if that takes the whole
  window. Each new value is attempted until it's saved or has failed three tries.
- Related changes go in one write, which is essential if any of them is.
- During a warning, essential groups take turns, whatever their importance and whatever they carry.
  None gets another until each other waiting one has had a turn since its last. A turn is over once
  its group is saved, or has failed three tries. A save of only optional items is a turn too.
- First turns go by importance. But when the waiting essential writes aren't all expected to fit in
  the time left, those that hold only essential items have theirs first. None is skipped.
- Importance is a rank. Several lesser items never push out a more important one that fits.
- A group ranks as its highest changed item. Of two that rank alike, the quicker goes first.
- An estimate comes from the median of the last five small writes and of the last five large ones,
  plus a quarter. From the twentieth save on, it's the lower of that with the trial writes and
  without them. It leaves out planning, and copying a large value, which can hold up a warning by
  1 ms for each MB.
- Each save writes about 20 bytes of index for every item, changed or not.
- An item that goes back to its saved value is unchanged. Values are compared as JSON text.
- An item that's restored as older stays older until an accepted line gives it a value, or it's
  forgotten. If a line gives it the restored value, it isn't written again, and keeps its time. Being
  older doesn't make an item changed: it isn't planned or listed after `finished without`, and
  doesn't change the exit code.
- A warning that follows a return of power, or comes after the last one's deadline, is a new one and
  gets the whole window. If the last is still in force after its deadline, the saver prints
  `power outlasted the warning` first.
- If a warning and a return of power both come before the saver sees either, their order is unknown.
  It takes them as a new warning, and gives the next warning a whole window too.
- Any other repeated warning doesn't move the deadline. A saver that's still alive a second after
  the deadline takes the power to be back.
- During a warning, a save that's under way gives way after at most 256 KB more if:
  - it holds only optional items, and began before the warning.
  - it holds only optional items, and another group's essential change has been read and is waiting,
    even if the optional save then no longer fits.
  - it holds essential and optional items, another group's write of only essential items is waiting
    for its first turn in this warning, and the other groups' waiting essential writes and the rest
    of this one aren't all expected to fit in the time left.
- A save that gives way loses no turn or try, and is planned again whole. A save of only essential
  items never gives way, and no save gives way to a newer change in its own group.
- Saving goes on while a line is read and parsed. Its changes, and those of later lines, count from
  when that's done.
- A stop during a warning keeps to the plan, and saves the rest only once the power is back.
- A folder's items are set by `init`, which never replaces a state, and changed only by `update`. A
  missing state is an error, and not a new car.
- If a value that both the latest save and the one before it use is damaged, every item of its group
  comes back as `older NAME unset`. Everything else comes back as it would have without that damage,
  also after a torn save. The same goes for a bad value if one index can't be read, or if each save
  has its own bad value in one group.
- If such a group has a counter, or the list of items or both indexes are damaged, `run`, `report`,
  `update` and `forget` exit with 1, and leave the file alone.
- If the state file is moved, cut short or replaced while a saver runs, its later saves fail and
  leave the new file alone, even if that's a link to the old one. A replacement in the middle of a
  save may go unnoticed.
- While a saver, an update or a `forget` runs, any of those or a report on its folder gives up after
  2 s.
- Standard output never holds up a save. Past 100,000 unread lines, more are dropped and then counted
  in a `dropped N lines`. At the exit, the reader gets 5 s to catch up, and the saver is gone
  within 12 s. But an error message waits for room on standard error.
- In an update, an item takes over the stored item of its own name, or else the one that its `was`
  names, with its value, its time and its mark. Any other item is added, as current and unset. A
  stored item that nothing takes over is dropped. `was` isn't stored.
- A new group that has a value is cleared if one of its values doesn't suit its new item, or if it
  joins items from different old groups and any of them is older, even one that's unset. An added
  item is from no old group, and is never cleared.
- A value suits an item just if a run would accept it. So `1.0`, `1e3` and 2^64 suit no counter.
- Clearing a group, or dropping an item that has a value, needs `--allow-loss`. A stored counter
  that has a value is never dropped, cleared, renamed or made an ordinary item.
- An update prints nothing on standard output until the new state is on the disk, so one that fails
  prints nothing there. It writes a whole new file even if everything is kept.
- An update or a `forget` prints the notes that a report would, so damage to the latest save alone
  is noted as an unfinished write.
- An update isn't refused for leaving too little space for the next start.
- If the disk fails only the last sync of an update or a `forget`, after the rename, that exits with
  1 and may leave either whole state. One that's cut short may leave a hidden copy in the folder,
  which the next start, update or `forget` removes.
- A `forget` that names an unknown item, or a counter that has a value, forgets nothing, and gives
  the first such name. A counter that's unset is forgotten like any other item.
- Only then does a `forget` look for relatives that were left out. One that has a value refuses it
  even if the named items are already unset. One that has none keeps its mark.
- A `forget` writes a whole new file even if its items are already unset, so that too fails on a
  full disk. It has removed any hidden copies by then, to free their space.
- A `forget` never removes or changes other people's files. It's refused while one in the folder is
  a backup of the state, or can't be read to find out.
