# dashsave

Saves a car dashboard's state in the moments after a shutdown warning. It chooses what to write by
each item's importance and by how long recent writes took, copes with the power coming back, and
says at the next start which items are current and which are older. It runs on Linux.

    stet build                  # writes tmp/main
    example/demo.sh tmp/main    # plays a trip with a dip in the power, and then a cut

Or by hand:

    tmp/main init tmp/car example/items.json
    echo '{"odometer": 48200, "radio": "Jazz FM"}' | tmp/main run tmp/car --window 200ms
    tmp/main report tmp/car

## Items
`init` reads a JSON list, such as example/items.json. Each item has:

| Field | Meaning |
|-|-|
| `name` | Letters, digits and underscores |
| `size` | The most bytes that its value may take as JSON, up to a billion |
| `importance` | A number from 0 up. Higher goes first |
| `essential` | If true, it's attempted first, however little time there is |
| `counter` | If true, it's a whole number that can't go down. An item named `odometer` must be one |
| `related` | Any items that have to come back from the same moment. This goes both ways, and through chains |

## Running
`run` prints the report, and then reads changes from standard input. Each line is a JSON object of
new values, which all change at one moment. While the power is steady, it saves every `--interval`
(30s).

| Signal | Meaning |
|-|-|
| SIGPWR | The power will be gone in `--window` (200ms). Save what fits |
| SIGUSR1 | The power is back. Save the rest, and carry on |
| SIGTERM, SIGINT, SIGHUP or the end of the input | Save everything, and exit |

| It prints | Meaning |
|-|-|
| `current NAME TIME VALUE`, `older NAME TIME VALUE` | An item as restored, and when it was saved, or `unset`. An older one had a later value that was lost, and stays older until a line gives it a value |
| `ready` | The report is over |
| `acknowledged N` | The changes up to line N are either saved, or sure to be reported as older |
| `refused N WHY` | Line N changed nothing |
| `warning`, `plan …`, `skip …`, `finished`, `finished without …` | A warning, its first plan with the estimates, and how it ended |
| `saved odometer=48200 trip (0.6ms)` | The confirmation that these are on the disk |
| `interrupted …`, `failed to …` | A write gave way to a warning, or the disk failed |
| `power returned`, `power outlasted the warning` | The warning is over |

It exits with 1 after an error or if a change couldn't be saved, and with 2 for a wrong command line.

## How it works
- **One file of fixed size has two places for each item** (src/image.stet). A save writes the changed
  items of one related group to their spare places, with a checksummed index, and calls fdatasync.
  If any of it is torn, the index before it stands. Nothing is created or renamed during a warning.
- **The index also says which items have unsaved changes.** It's written when an item first changes,
  so the report holds even after a cut with no warning. Later runs keep the mark of a lost change.
- **Every save is timed** (src/timings.stet), as are a few trial writes at the start. The plan
  (src/plan.stet) is made again before each save, with the time that's really left. So an essential
  change that comes during a warning goes ahead of every optional save that hasn't begun.

## What's proved, and what's tested
Proved:
- While the saver runs, neither a counter's live value nor the one that it takes as saved ever
  falls, and no value picked for writing is below the saved one.
- The values picked for a group's save include all of its changed items, and no unchanged item.
- The store calls a save done only after a sync has succeeded that follows all of its writes.
- While a changed essential item still has its turn in the round (see NOTES.md), the save that's
  picked next is an essential one. During a warning that also holds after its turn, until three
  failed saves have been counted for it.
- Given each group's rank and estimate, a plan puts essential groups first. If those don't all fit,
  the ones with no optional change lead. Each kind goes by importance, except that groups which have
  just had a turn follow the rest of their kind.
- A plan leaves a group out just when that's optional and doesn't fit after those ahead of it, and
  a plan that's expected to overrun has no optional group.

Only tested:
- What comes back after a power cut: the odometer is at least its last confirmed value, related
  items are from one moment, and "current" is true, however many starts follow. The whole program is
  run on a simulated machine with kills, torn writes and failing syncs (src/power_cuts.tests).
- Finding the groups and their importance, the estimates, counting turns and failed saves, and the
  loop that acts on input, signals and plans, including returning power.
- Real signals, pipes and locks (test/run.sh). No real power was cut.

It assumes a disk that keeps what it has synced, and whose torn writes stay inside their 4 KB blocks.
Checksums are checked at every start.
