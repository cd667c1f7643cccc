# Notes

## Rules that must always hold
1. My odometer never comes back lower than the last value that was confirmed as saved, by whatever
   path a command reaches the state. Neither passing over a damaged group nor any series of updates
   lowers or unsets it.
2. Related items come back from the same moment, or are all unset, wherever the power was cut and
   whatever gave way, was damaged or was forgotten. After an update, that holds of the new
   relations.
3. Essential items are attempted before optional ones, however little time there is. During a
   warning, an optional save never begins while an essential change is waiting to be attempted, and
   no group has two turns while another's essential change waits for one.
4. An item that hasn't changed isn't written.
5. An item that's reported as current has the last value that was acknowledged for it, or a later
   one, however many starts ago that was. For this rule, forgetting counts as a new value. No update
   makes an older item current.
6. An optional item is left out only if recent write times say that it won't fit.
7. If the power returns midway, nothing is lost, and the next warning works like the first.
8. No damaged value is ever restored.
9. Wherever the power is cut during an update or a `forget`, the next start has the whole old state
   or the whole new one. Once `updated` or `forgot` is printed, it has the new one.
10. Without `--allow-loss`, no update loses any value.
11. Once `forgot NAME` is printed, none of the program's own files has a copy of that item's last
    value or any earlier one, and no power cut brings one back.
12. A stop that exits with 0 has saved every valid waiting line, up to 1 MB, from any kind of input.

A disk that spoils synced data is outside these promises, except for rules 2 and 8, and what rule 1
says of a damaged group.

## Other rules
### The order of saves
- An item that changes again after its round has saved its group waits for the next round, which
  during a warning follows at once.
- A warning or a return of power begins a round. A save that's under way then leaves its group due
  in that round.
- During a warning, an essential change doesn't wait for a round, even if that takes the whole
  window. Each new value is attempted until it's saved or has failed three tries.
- During a warning, essential groups take turns, whatever their importance and whatever they carry.
  A save of only optional items counts as its group's turn too.
- Importance is a rank. Several lesser items never push out a more important one that fits. Of two
  groups that rank alike, the quicker goes first.
- An estimate goes by the last five small writes and the last five large ones. From the twentieth
  save on, it's the lower of that with the trial writes and without them. It leaves out planning,
  and copying a large value, which can hold up a warning by 1 ms for each MB.
- During a warning, a save that's under way gives way after at most 256 KB more if:
  - it holds only optional items, and began before the warning.
  - it holds only optional items, and another group's essential change has been read and is waiting,
    even if the optional save then no longer fits.
  - it holds essential and optional items, another group's write of only essential items is waiting
    for its first turn in this warning, and the other groups' waiting essential writes and the rest
    of this one aren't all expected to fit in the time left.
- A save that gives way loses no turn or try, and is planned again whole. No save gives way to a
  newer change in its own group.

### Warnings
- A warning that follows a return of power, or comes after the last one's deadline, is a new one and
  gets the whole window. If the last is still in force after its deadline, the saver prints
  `power outlasted the warning` first.
- If a warning and a return of power both come before the saver sees either, their order is unknown.
  It takes them as a new warning, and gives the next warning a whole window too.
- Any other repeated warning doesn't move the deadline. A saver that's still alive a second after
  the deadline takes the power to be back.
- A stop during a warning keeps to the plan, and saves the rest only once the power is back.

### Values and output
- An item that goes back to its saved value is unchanged. Values are compared as JSON text, without
  their spacing.
- If a line gives an older item its restored value, it isn't written again, and keeps its time.
  Being older doesn't make an item changed: it isn't planned or listed after `finished without`, and
  doesn't change the exit code.
- Saving goes on while a line is read and parsed. Its changes, and those of later lines, count from
  when that's done.
- Each save writes about 20 bytes of index for every item, changed or not.
- Standard output never holds up a save. Past 100,000 unread lines, more are dropped and then
  counted in a `dropped N lines`. At the exit, the reader gets 5 s to catch up, and the saver is
  gone within 12 s. But an error message waits for room on standard error.

### The state and its folder
- `init` never replaces a state, and only `update` changes its list of items. A missing state is an
  error, and not a new car.
- While a saver, an update or a `forget` runs, any of those or a report on its folder gives up after
  2 s.
- If the state file is moved, cut short or replaced while a saver runs, its later saves fail and
  leave the new file alone, even if that's a link to the old one. A replacement in the middle of a
  save may go unnoticed.
- A group counts as damaged if both of the last two saves use its bad value, if each has its own bad
  value in it, or if it has one and only one index can be read.
- If a damaged group has a counter, or the list of items or both indexes are damaged, `run`,
  `report`, `update` and `forget` exit with 1, and leave the file alone.

### Updates and forgetting
- An update or a `forget` writes a whole new file even if nothing differs, so that too fails on a
  full disk. One that's cut short may leave a hidden copy in the folder, which the next start,
  update or `forget` removes. A `forget` does that before it writes, to free the space.
- In an update, a value suits an item just if a run would accept it. So `1.0`, `1e3` and 2^64 suit
  no counter.
- An older item clears the groups that an update joins even if it's unset. `was` isn't stored.
- A `forget` gives only the first name that's unknown or is a counter with a value. Only if there's
  none does it look for relatives that were left out, which refuse it even if the named items are
  already unset.
- A `forget` never removes or changes other people's files. It's refused if one in the folder can't
  be read to find out whether it's a backup.
