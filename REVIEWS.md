# Reviews
All four bugs below have since been fixed, and so has gap 8. Gap 14 is gone, since a linked state is
now refused. The owner has left the other gaps as they are, and README.md now mentions 2 and 6.

## 2027-01-08, at a35af2b
One bug was found. These were tried on the built program, and were right but for what's below:
- Odd JSON and options, values at their size limit, and a report piped into a run.
- Input from pipes, sockets, terminals and a file, and output that's closed, full or stalled.
- 150 kills during random trips, and warnings with 500 items and syncs slowed to 15 ms.
- A kill, a disk error and a full disk at each write, sync and rename of `update` and `forget`, and
  five `forget`s at once.
- A state that's damaged, cut short, replaced while in use, backed up, or reached through a link.
- A 2 GB state of 500 items. Each command took under 10 s, and the memory that README.md gives.

No real power was cut, and the disk's freed blocks weren't read.

### Bug: a stop loses waiting lines, if the input is a terminal or a packet socket
**Input.** After `tmp/main init tmp/car example/items.json`, send 100 readings through a terminal,
and then SIGTERM:

    import os, pty, subprocess
    ours, theirs = pty.openpty()
    saver = subprocess.Popen(["tmp/main", "run", "tmp/car"], stdin=theirs, stdout=subprocess.PIPE)
    while saver.stdout.readline() != b"ready\n": pass
    os.write(ours, b"".join(b'{"odometer": %d}\n' % n for n in range(1, 101)))
    saver.terminate()
    print(saver.communicate()[0].decode(), saver.returncode)

**Right answer.** `saved odometer=100`. NOTES.md says "A stop signal first takes in the input that's
waiting, up to 1 MB", and README.md says "Save everything, and exit". These are 1,692 bytes, all sent
before the signal, and neither page says that the input has to be a pipe.

**What it did.** In 10 runs of 10, it printed `acknowledged 34` and `saved odometer=34`, and exited
with 0. The other 66 lines were lost without a word, and a report calls the odometer `current` at 34.
SIGINT and SIGHUP do the same, even with FIONREAD showing every byte waiting before the signal. So
does SIGTERM with a SOCK_SEQPACKET socket that carries a line in each packet. A pipe, a stream socket
and a terminal in raw mode all gave 100.

### Gaps for the owner to decide
Each of these was seen. None is counted as a bug, since it's documented or could fairly be wanted.
1. **One bad byte in the latest save winds the odometer back.** One run saves 48200, a later one
   prints `saved odometer=48300` and exits, and a byte of that value is changed. The report has its
   note, and then calls 48200 `current`. If that was the first save, it's `current odometer unset`.
   An earlier ticket accepted this. But now `forget` and `update` also make it permanent and clear
   the note, with exit code 0, so an installer that checks only the code hides the loss.
2. **`forgot route` can be printed while the address is still in the folder.** It stayed readable in
   the saver's own output (`run car > car/log`), through a symbolic link to a backup elsewhere, and
   in a backup with one bad byte in its list of items. That last is what's left if a damaged state
   is renamed to make way for `init`. README.md warns only of the first.
3. **An optional route can cost the odometer its warning.** With 15 ms syncs, a line with an 18 MB
   route of 9 million numbers was followed by `{"odometer": 5}` and a warning. Eleven optional
   settings were saved in the 200 ms, and the odometer only at 433 ms. NOTES.md allows this, as lines
   count only once they're parsed. A 19 MB string held the odometer up to just 74 ms.
4. **A warning during a start waits for the whole start.** With ten items of size 20 MB, a reading and
   a warning that came before `ready` were acted on 940 ms later. Neither page says so.
5. **A stop leaves waiting input beyond 1 MB, and exits with 0.** With a file of a million readings
   as the input, SIGTERM left the odometer `current` at 62814.
6. **A `forget` or an update can fail though it was carried out.** It exits with 1 if only the last
   sync fails, as NOTES.md says, and with 101 if its output is on a full disk. The ticket and
   README.md say that one which fails changes nothing.
7. **On a full disk the saver doesn't start,** so that trip isn't saved. An earlier ticket accepted
   this.

## 2027-01-08, second review, at b402aaf
Three more bugs were found. None shows with a pipe as the input and a plain state file. The code is
the same as above, so that bug is still open. These were tried on the built program, and were right
but for what's below:
- One processor core, a line just before a warning, and a stop with 1 MB waiting and 500 items.
- Output to a stalled terminal or socket, closed descriptors, a hangup, and a reset connection.
- Slow and failing syncs at the start and in a warning, and signals during an update.
- Lists with no items, 5,000 items, 499 that all name each other, and a 20 MB name.
- Odd folder names, one state's folder inside another's, five `init`s at once, and `forget` beside
  backups and other files with 19 odd names.
- Two million readings among 10,000 warnings and returns, in under 4 MB throughout. A 1.5 GB line,
  and a start during a report on a 6 GB state.

No real power was cut, the clock wasn't changed, and everything ran as one user.

### Bug 1: through a link, an update runs beside the saver and winds the odometer back
**Input.** The state file is a link into a subfolder. The saver is given the outer folder, and the
update the inner one:

    tmp/main init tmp/car/v1 example/items.json
    ln -s v1/state tmp/car/state
    seq -f '{"odometer": %.0f}' 2000000 | tmp/main run tmp/car --interval 1ms > tmp/log &
    sleep 0.1; tmp/main update tmp/car/v1 example/items.json; wait
    grep '^saved' tmp/log | tail -1; tmp/main report tmp/car

**Right answer.** The odometer is at least its last `saved` value, by SPEC.md and rules 1 and 11. The
update could wait or give up, as it does when both are given one folder, or the link could be
refused, as one that leaves the folder is. No other program changed the file.

**What it did.** The update printed `updated` while the saver ran. In 9 runs of 10, the odometer came
back below its confirmed value, as in `saved odometer=151552` and then `current` at 131072, with no
note. The saver's later saves failed, and it exited with 1. With a reading every millisecond, an
update, a `forget` and a second `run` each lowered it in 10 runs of 10, and themselves exited with 0.

### Bug 2: on a packet socket, a line over 64 KB is lost, and takes the next line with it
**Input.** After `tmp/main init tmp/car example/items.json`, send three valid lines, one to a packet:

    import socket, subprocess
    ours, theirs = socket.socketpair(type=socket.SOCK_SEQPACKET)
    ours.send(b'{"route": "%s"}\n' % (b"x" * 70000))
    ours.send(b'{"odometer": 2}\n')
    ours.send(b'{"radio": 1}\n')
    ours.close()
    subprocess.run(["tmp/main", "run", "tmp/car"], stdin=theirs)

**Right answer.** All three are saved, since the route may take 2 MB. At the least, README.md says that
after `acknowledged 2` the odometer is "either saved, or sure to be reported as older".

**What it did.** It printed `refused 1 expected a JSON object…`, `saved radio` and `acknowledged 2`,
and exited with 0. A report has `current odometer unset`, and the lines' numbers are out by one from
there on. A datagram socket loses the same two lines. A stream socket, or a route of 65,000 letters,
saves all three.

### Bug 3: after a hangup, it says that changes weren't saved, though all were
**Input.** In a new car, send a reading through a terminal, and then close the terminal:

    import os, pty, subprocess
    ours, theirs = pty.openpty()
    saver = subprocess.Popen(["tmp/main", "run", "tmp/car"], stdin=theirs, stdout=subprocess.PIPE)
    os.write(ours, b'{"odometer": 5}\n')
    while saver.stdout.readline() != b"acknowledged 1\n": pass
    os.close(ours)
    print(saver.communicate()[0].decode(), saver.returncode)

**Right answer.** `saved odometer=5`, and no message that says otherwise. It may fairly say that the
input failed, and exit with 1 for that.

**What it did.** It printed `saved odometer=5`, the input's error, and then
`dashsave: some changes weren't saved`. A report has the odometer `current` at 5, so only the message
is wrong. A dashboard that uses one socket both ways gets it too, if it closes with output unread.

### More gaps for the owner to decide
Each of these was seen. None is counted as a bug, since it's documented or could fairly be wanted.

8. **Three slow trial writes at the start can cost the route later.** They took 60 ms each. Twenty
   small saves then took about 3 ms each, but a warning still skipped a 1 MB route, as needing 299 ms.
   It took 11 ms once the power was back. Only large saves replace those timings, as NOTES.md says.
9. **The odometer's three tries can all go in a warning's first millisecond.** After three failed
   syncs the disk worked again, and the radio was saved. The saver printed `finished without odometer`,
   and left the other 199 ms unused.
10. **A change just before a warning needs two syncs, and one just after it needs one.** With 120 ms
    syncs, a reading sent 2 ms before the warning was first marked as older, and saved at 242 ms,
    past the deadline. One sent 2 ms after it was saved at 129 ms.
11. **A passing problem at the start leaves the whole trip without a saver.** `run` exits with 1 if one
    trial write's sync fails. So it does if a `report` holds the folder for over 2 s, as one did when
    its read was slowed. Neither page mentions either case.
12. **A saver that's never idle stops acknowledging.** With `--interval 10ms`, 15 ms syncs and a reading
    every 5 ms, it went on saving, but acknowledged only the first 4 of 600 lines.
13. **`finished` can be a warning's last word though a change was then left out.** A route that came
    just after it, and wasn't expected to fit, got no `skip` or `finished without`.
14. **If the state is a link to `car.bin` beside it, a killed update blocks `forget`.** That calls the
    program's own hidden copy a backup, and refuses instead of removing it.
