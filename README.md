# dashsave

A car's dashboard gets only a brief warning before its power disappears, which may be too short to
save everything. dashsave is a Linux program that holds the dashboard's changing values, such as the
odometer, the seat's position and the radio station. When the warning comes, it chooses what to
write by each value's importance and by how long recent writes took. It copes with the power coming
back, and says at the next start which values are current and which are older.

## Saving after a warning
Paste these lines into a shell, at the project's top. They start a saver, send it three values, warn
it, and then kill it in place of a power cut. The warning is signal 30, SIGPWR. It gives only a
microsecond here, so that even a quick computer has to leave something out.

    stet build
    tmp/main init tmp/car example/items.json
    mkfifo tmp/changes
    tmp/main run tmp/car --window 1us < tmp/changes &
    exec 3> tmp/changes
    echo '{"odometer": 48200, "trip": 12, "radio": "Jazz FM"}' >&3
    sleep 1; kill -30 $!; sleep 0.2; kill -9 $!

The saver first lists the new car's eight items as `unset`. It then prints this, with times of its
own:

    ready
    acknowledged 1
    warning
    plan odometer=48200 trip (about 0.31ms)
    skip radio (about 0.31ms)
    saved odometer=48200 trip (0.614ms)
    finished without radio

The odometer is essential, so it was written though there was no time, and the trip went with it
because the two are related. The radio didn't fit, and the next report says that its value was lost:

    $ tmp/main report tmp/car
    current odometer 2027-01-08T06:06:00.853665Z 48200
    current trip 2027-01-08T06:06:00.853665Z 12
    current trip_fuel unset
    current fault_codes unset
    current seat unset
    current mirrors unset
    current route unset
    older radio unset

To start over, remove tmp/car and tmp/changes. For a longer trip, in which the power dips and
returns before it's cut, run `example/demo.sh tmp/main`.

## How it chooses
An *item* is one named value. It's *essential* if its list says so, and otherwise *optional*. Items
that are related, directly or through others, make up a *group*, and an item with no relations is a
group by itself. Each save writes the changed items of one group, so they come back from one moment.

The saver times every save, and from the recent ones it makes an *estimate* of how long each group
would take. So that even the first warning has something to go by, it also times a few *trial
writes* as it starts. They go to an unused part of its file.

After a warning, it makes a *plan* for the *window*, which is the time until the power goes. Groups
with an essential change come first, and are always attempted. The others follow by importance, and
each is skipped if its estimate doesn't fit in the time that's left.

The values are kept in one *state file*, `FOLDER/state`. When an item first changes, the saver
*marks* it there as having a value that isn't saved yet. So even after a cut with no warning, the
next start can call each item either *current* or *older*, which means that a later value was lost.

## Items
`init FOLDER ITEMS` makes a new state from a JSON list, such as example/items.json. Each item has
these fields:

| Field | Meaning |
|-|-|
| `name` | Letters, digits and underscores |
| `size` | The most bytes that its value may take as JSON, up to a billion |
| `importance` | A number from 0 up. Higher goes first |
| `essential` | If true, it's attempted first, however little time there is |
| `counter` | If true, it's a whole number that can't go down. An item named `odometer` must be one |
| `related` | Any items that have to come back from the same moment. This goes both ways, and through chains |
| `was` | Any former name, for `update`. No other item may have the same `was`, and no item may have that name. `init` only checks it |

## Running
`report FOLDER` says what's saved, and changes nothing. `run FOLDER` prints that report, and then
reads changes from standard input. Each line is a JSON object of new values, which all change at one
moment. While the power is steady, it saves every `--interval` (30s).

| Signal | Meaning |
|-|-|
| SIGPWR | The power will be gone in `--window` (200ms). Save what fits |
| SIGUSR1 | The power is back. Save the rest, and carry on |
| SIGTERM, SIGINT, SIGHUP or the end of the input | Save everything, and exit |

A stop signal first takes in the input that's waiting, up to 1 MB.

| It prints | Meaning |
|-|-|
| `note an unfinished or damaged write was passed over` | One of the last two saves isn't whole, so the other is restored |
| `note damaged NAMES` | These items are older and unset, since a value in their group was damaged. It follows any other note, and is gone once a run has started from the state |
| `current NAME TIME VALUE`, `older NAME TIME VALUE` | An item as restored, and when it was saved, or `unset`. An older one had a later value that was lost, and stays older until a line gives it a value, or it's forgotten |
| `ready` | The report is over |
| `acknowledged N` | The changes up to line N are either saved, or sure to be reported as older |
| `refused N WHY` | Line N changed nothing |
| `warning`, `plan …`, `skip …`, `finished`, `finished without …` | A warning, its first plan with the estimates, and how it ended |
| `saved odometer=48200 trip (0.6ms)` | The confirmation that these are on the disk |
| `interrupted …`, `failed to …` | A save gave way to a warning or an essential change, or the disk failed |
| `power returned`, `power outlasted the warning` | The warning is over |

It exits with 1 after an error or if a change couldn't be saved, and with 2 for a wrong command
line. After an error in the input, it first saves the lines that it has read. If all is saved but
its reader has stalled partway through the output, it exits with 101.

## Forgetting items
`forget FOLDER NAME...` wipes items, as before a sale, while no saver is running. For the car above:

    $ tmp/main forget tmp/car radio route
    forgot route
    forgot radio

Each stays in the list, and is then `current NAME unset`, as in a new car. Every other item stays as
it was. Any notes are printed first, as in a report, and are gone afterward.
Nothing is printed until the result is on the disk. By then the state has no copy of the items' last
or earlier values, and any hidden copy that a cut or a kill left in the folder is gone.

Related items are forgotten together. A request is refused if it leaves out a relative that has a
value, current or older, even through a chain. Each such relative is named:

    $ tmp/main forget tmp/car trip
    dashsave: odometer is related and has a value, so it can't be left out

A counter that has a value, such as the odometer, can't be forgotten, since it would count from 0
again. So the trip can't be forgotten while its odometer has a value. A request is also refused
while a backup of the state file is in the folder.

After such a refusal, an unknown name, a full disk or anything that would fail a report, it says why
on standard error, exits with 1 and forgets nothing. With no names, it exits with 2. A power cut
leaves the whole old state or the whole new one, and the command can safely be repeated.

## Changing the items
`update FOLDER ITEMS` gives a state a whole new list, while no saver is running. For the car above:

    $ tmp/main update tmp/car example/new_items.json
    kept odometer
    kept trip
    kept trip_fuel
    kept fault_codes
    kept seat
    kept mirrors
    renamed radio station
    added climate
    dropped route
    updated

| It prints | Meaning |
|-|-|
| `note …` | As in a report, with the old names. It's gone after the update |
| `kept NAME`, `renamed OLD NAME` | The item takes over the stored one of its name, or failing that of its `was`. It keeps the value, the time, and whether it's current or older |
| `added NAME` | Nothing matches it, so it's current and unset |
| `cleared NAME` | It's now older and unset, like all of its new group but the added items. The group had a value, and either one of its values doesn't suit its new item, or it joins items from different old groups and one of them is older |
| `dropped NAME` | Nothing takes over this stored item |
| `updated` | The new state is on the disk |

An update that would clear a group, or drop an item that has a value, is refused without
`--allow-loss`. Even with it, a counter that has a value can't be dropped, cleared, renamed or made
an ordinary item. A refusal goes to standard error:

    dashsave: radio has a value, and would be dropped
    dashsave: the update is refused, and --allow-loss would help

After a refusal, an invalid list, a full disk or anything that would fail a report, it exits with 1
and leaves the state as it was. A power cut leaves the whole old state or the whole new one, and an
update can safely be repeated. `--dry-run` decides and prints the same, without `updated`, and
changes nothing.

## Limits
### Space and files
- The saver is meant for up to 500 items of up to 20 MB each. It doesn't enforce that.
- The state file takes twice the sum of the items' sizes, each rounded up to 4 KB. Its own records
  add 12 KB for a few items, and about 80 KB for 500. That's 4.1 MB for example/items.json, 76 KB
  for example/new_items.json, and 20 GB for 500 items of 20 MB.
- A start or a `forget` needs as much free space as the file takes, since it writes a new copy. On a
  full disk, `run` refuses to start, exits with 1 and leaves the state as it was. Saves, `report`
  and `--dry-run` need no free space.
- An update needs as much free space as the new file takes. The next start needs that much too,
  which the update doesn't check. So if the file grows, have twice the new size less the old size
  free.
- A start, a report or a `forget` needs memory of about twice the file's size. An update needs about
  twice the larger file's size.
- The state file can't be a symbolic link. Every command refuses one, and exits with 1. A link to
  the folder works. A hard link to the file is only a backup, which the next start leaves behind.

### Input
- From a pipe, a file or a stream socket, a line may have any length.
- On a SOCK_SEQPACKET or datagram socket, each packet must be under 1 MB (1,048,576 bytes), so send
  a longer line in several. After a larger one, the saver saves the lines before it, says that the
  input is too large, and exits with 1. A line still needs its newline, and an empty packet ends the
  input.
- Unless a terminal is in raw mode, Linux cuts its lines to 4,095 bytes, and discards the waiting
  ones at a Ctrl-C. Closing it discards them too, and is an error in the input.
- A stop may leave input beyond its 1 MB, and lines that are sent after the signal. That's so that a
  dashboard that keeps sending can't prevent the stop.
- A saver that's never idle, as when `--interval` is shorter than a save, stops acknowledging lines.

### Warnings
- While a huge optional route is parsed, an odometer sent after it waits, even past the deadline.
- A warning that comes during a start waits for the whole start, which is slow for a large state.
- A failed save is tried again at once, so the odometer's three tries can all go in a millisecond.
- A change just before a warning is marked first, so it needs two syncs. One just after needs one.
- `finished` can be a warning's last word, though a change that came after it was left out.

### Estimates
- Slow trial writes can get a large item skipped until the twentieth save, however long that takes.
  From then on they no longer raise an estimate. Marking an item counts as a save, and nothing extra
  is written to reach twenty.
- From then until the first large save, of 32 KB or more, a large item's estimate covers only its
  syncs. On a disk that's slow at large writes, a warning may then begin one that doesn't fit, and
  lose the optional items behind it.
- The timings of real large saves don't lapse. Only later large saves replace them, so a route
  that's saved slowly can get a later one skipped.

### Failures and forgetting
- If one trial write fails, or a report holds the folder for 2 s, `run` exits with 1 at its start.
- Damage to the latest save alone looks like an unfinished write, and brings back the save before
  it, even if its odometer is lower. A start, an update or a `forget` then prints a note, and goes
  on from that earlier save.
- An update or a `forget` may have been carried out though it fails, if only its last sync or its
  output failed. After such a failure, run the command again.
- `forget` doesn't scrub the disk's freed blocks, so someone who reads the raw disk may still find
  the values.
- Nor does `forget` remove copies that you made yourself. It doesn't notice a saved report, an
  archive or anything in a subfolder, and a linked or damaged backup may go unnoticed too.

## How it works
The state file has a fixed size, with two *places* for each item, one in use and one spare
(src/image.stet). A save writes a group's changed items to their spare places, along with an
*index*, and calls fdatasync (src/store.stet). The index gives every item's place, checksum, time
and mark. The file keeps the last two indexes, so if any of a save is torn, the one before it
stands. Nothing is created or renamed during a warning.

One task owns the state (src/saver.stet). Lines (src/reader.stet) and signals (src/signals.stet)
wait for it in a queue (src/inbox.stet). Its *schedule* (src/schedule.stet) makes the plan
(src/plan.stet) again before each save, with the latest estimates (src/timings.stet) and the time
that's really left. So an essential change that comes during a warning goes ahead of every optional
save that hasn't begun.

A large save is synced in pieces of 256 KB. During a warning, the saver takes in lines between them,
and the save may *give way* to another group's essential change. NOTES.md says when.

A start, an update and a `forget` each write a whole new file, and rename it over the old one
(src/state_folder.stet). An update first matches the items (src/matching.stet), and checks what
would be lost (src/update.stet). For `forget` (src/forget.stet), the new file leaves behind the
earlier values in the spare places.

## What's proved, and what's tested
What's proved holds for every input, under the assumptions that are named here, and
`stet prove --thorough` checks it. What's only tested was tried on chosen and random cases, which
`stet test --thorough --scripts` runs. Below, an item is *lost* if it was restored as older, and has
been given no value since.

### The state file
Proved:
- No two places share a 4 KB block, and each value that a save writes fits its place.
- Saves and trial writes touch only spare places. A save writes its changed values and the next
  index, and nothing else. It's called done only once it has written all of those, and a sync has
  then succeeded.
- The next index moves each changed item to its other place, and calls it current. Every other item
  keeps its value and its time, and has the mark that the saver asked for.
- Whatever bytes a cut leaves in the spare places, a start restores the last confirmed save, or one
  that's no earlier and matches all of its checksums. Once all of a save's writes are in the file, a
  start restores that save (src/image_cuts.stet).
- Each value that's restored matches its checksum.
- Of the save that a start has chosen, each group with a bad value comes back wholly unset and
  older, and every other item as it was saved. That's an error just if such a group has a counter.
- Damage to values that both of the last two saves use never takes a counter back. If the start
  succeeds, each counter is as the later save has it, and so is every item that isn't listed as
  damaged. If only one index can be read, they're as that one has them.
- The new file that a start writes holds the values, times and marks that it restored, given that
  each value fits its item.

These stop at the disk. They're about the calls that a save makes, and about the bytes that a start
reads, and no proof joins the two. That assumes a disk that keeps what it has synced and whose torn
writes stay inside their 4 KB blocks, that no torn write matches its checksum, and that no other
program changes the file. Noticing a file that has been replaced is only tested, as are the report's
notes, and going back to the earlier save when it's damaged and the later one is torn.

For the new file that a start, an update or a `forget` writes, it's only tested that it has the
right list of items, with its counters and relations, and that it takes the old file's place, all or
nothing. That needs a file system whose renames survive a cut whole, unlike FAT. The lock that keeps
commands apart, and refusing a linked state, are only tested too.

### Items and confirmations
Proved:
- `init` accepts only items with distinct names, and an odometer only as a counter. Such items share
  a group just when a chain of relations joins them.
- A well-formed line that names only known items is accepted just when each value fits, and each
  counter gets a whole number that's no lower. It then changes those items and no others. A refused
  line changes nothing. In a run, a lost item stays older until an accepted line names it.
- While the saver runs, neither a counter's latest value nor the one that it takes as saved ever
  falls, and no value picked for writing is below the saved one.
- A group's save has all of its changed items as they were when it began, and no others. The saver
  takes them as saved, and prints `saved`, only after the store has called that save done. Other
  groups' changes stay unsaved, and so do those that came during the save.
- When the saver acknowledges a line, no write has failed since the last confirmed index. Each item
  that's current in that index isn't lost, and has the length and checksum of its latest value.
- The report calls an item current or older as the restored index does, and gives its restored value
  if it has one.

Reading the input, parsing a line's JSON and matching its names to items are only tested. So are the
names and numbers after `saved` and `acknowledged`, and the report's times and its `unset`. So is
taking in the waiting lines at a stop.

### The order of saves
Saving goes in *rounds*. In each, a group is *due* until it's saved, or has failed three tries.
During a warning, groups also take *turns*, which decide the order of the essential ones across
rounds.

Proved:
- Each save that the saver begins is the one that the schedule has just picked.
- While a changed essential item's group is due, the next save is of a group that has an essential
  change. During a warning that also holds once it's no longer due, until three failed saves have
  been counted for that item's value.
- During a warning, such a change waits for no group that has had a turn since its own last one. A
  group goes behind all of the others once a save that began in this warning succeeds, or fails its
  third try. Only that, or a change in the power, alters their order.
- A save uses up only its own group's tries. A warning or a return of power gives every group three
  new ones, and every warning gets the same window. The schedule takes a warning for a repeat just
  when another is in force, and its deadline hasn't passed.
- The schedule picks no save only when each change whose group is due is optional, and its
  group's estimate is more than the time that's left.
- In a plan, a group is essential if one of its changed items is. Its importance is that of its
  highest changed item, and its cost is the estimate for its changed bytes. An estimate comes from
  the medians of the recorded timings, plus a quarter. After twenty timed saves, it's no higher than
  it would be without the trial writes.
- Given each group's rank and estimate, a plan puts essential groups first, in the order of their
  last turns. Of those that have had none, the ones with no optional change lead if they don't all
  fit. Otherwise it goes by importance.
- A plan leaves a group out just when that's optional and, after those ahead of it, doesn't fit in
  the time that the plan was given. A plan that's expected to overrun that time has no optional
  group.
- The schedule has a save give way only during a warning, and never one of only essential items.
  Asked during a warning, it drops an optional save that began before it, or that holds up another
  group's essential change with tries left. It drops an essential save only if another group has
  changes, all of them essential, and has had no turn.

No proof says that anything happens in time. These are only tested:
- That a plan is given no more time than is really left, so that a warning skips what won't fit.
- That saves follow the plan's order, beyond putting essential groups first and by turns.
- Measuring a save, and counting it toward a round and a turn.
- Which signals count as a new warning, when input is taken in, and when rounds begin.
- Asking between a save's pieces whether to give way, and whether time is short enough for an
  essential save to do so.

### Updates
Proved, starting from the state that a report would show:
- No accepted list has a `was` twice, or one that's also an item's name.
- Items are matched, and groups are cleared, just as described above. Each item then has its stored
  value, time and mark, or is unset: older if it's cleared, and current if it's added.
- A valid list is refused just in the cases above.
- An update never decides to lower or unset the odometer: each counter that has a value stays a
  counter, with the same name and value. Without `--allow-loss`, every value is kept.
- No older item becomes current, and each value suits its new item.
- If an item keeps a value, each of its new relatives that isn't added is kept too. The two were in
  one group before, or are both current.
- An update saves at most one file, which holds the values, times and marks that were decided. A
  refusal or a dry run saves nothing. Only a dry run prints on standard output with no finished
  save.

The lines that it prints are only tested. So is keeping the odometer through a series of updates,
since that relies on each new file's list of items.

### Forgetting
Proved, starting from the state that a report would show:
- The names are refused just if one is unknown, is a counter that has a value, or shares a group
  with an item that has a value and isn't named.
- Each named item is then current and unset. Every other keeps its value, time and mark, and no
  counter's value changes.
- Any two items of a group then both have the values that they had, or are both unset.
- The new file is the same byte for byte, whatever values, times and marks the named items had.
- That file is all that's saved. If the names are refused, nothing is saved or removed. Nothing is
  printed on standard output until the save has finished.

So the new file is proved to have no trace of the values. That no other copy stays in the folder is
only tested: replacing the old file, removing just the hidden copies, and noticing a backup. So are
the lines that it prints.

### The whole program
That the rules in NOTES.md hold from one start to the next is only tested. The real main runs on a
simulated machine, with kills, power cuts and failing syncs.
- src/run_*.tests play chosen scenes, with a file for each subject, such as warnings, stops or
  damage.
- src/power_cuts.tests checks each restart after random trips: the odometer is at least its last
  confirmed value, related items are from one moment, and "current" is true.
- src/busy_trips.tests adds a second essential item, saves in several pieces, saves that give way,
  and garbled writes. Its model also checks the contents and the order of every save, that "older"
  is true, and that power which returns leaves nothing unsaved.
- src/damage.tests damages values after drawn saves and tears, and compares the whole report.
- src/update_command.tests kills an update, cuts its power or fails its disk at each file operation,
  and runs other commands beside it. src/update_series.tests compares drawn updates with a model.
- src/forget_command.tests puts `forget` through the same faults and other commands, and searches
  every file for the forgotten values after a cut.
- src/links.tests races a saver with commands that reach its state by other paths.
- The scripts in test/ try the built program with real signals, pipes, terminals, sockets and locks,
  a long line, a stalled or full output, a hard link, and kills during `update` and `forget`. No
  real power was cut.

The checksums are checked at every start. Before each save, the saver checks that the file still has
its last index, and that the next one fits its place.
