# Reviews

## 2027-01-08, at a35af2b
One bug was found. These were tried on the built program, and were right but for what's below:
- Odd JSON and options, values at their size limit, and a report piped into a run.
- Input from pipes, sockets, terminals and a file, and output that's closed, full or stalled.
- 150 kills during random trips, and warnings with 500 items and syncs slowed to 15 ms.
- A kill, a disk error and a full disk at each write, sync and rename of `update` and `forget`, and
  five `forget`s at once.
- A state that's damaged, cut short, replaced while in use, backed up, or reached through a link.
- A 2 GB state of 500 items. Each command took under 10 s, and the memory that README.md gives.

No real power was cut, and the disk's freed blocks weren't read.

### Bug: a stop loses waiting lines, if the input is a terminal or a packet socket
**Input.** After `tmp/main init tmp/car example/items.json`, send 100 readings through a terminal,
and then SIGTERM:

    import os, pty, subprocess
    ours, theirs = pty.openpty()
    saver = subprocess.Popen(["tmp/main", "run", "tmp/car"], stdin=theirs, stdout=subprocess.PIPE)
    while saver.stdout.readline() != b"ready\n": pass
    os.write(ours, b"".join(b'{"odometer": %d}\n' % n for n in range(1, 101)))
    saver.terminate()
    print(saver.communicate()[0].decode(), saver.returncode)

**Right answer.** `saved odometer=100`. NOTES.md says "A stop signal first takes in the input that's
waiting, up to 1 MB", and README.md says "Save everything, and exit". These are 1,692 bytes, all sent
before the signal, and neither page says that the input has to be a pipe.

**What it did.** In 10 runs of 10, it printed `acknowledged 34` and `saved odometer=34`, and exited
with 0. The other 66 lines were lost without a word, and a report calls the odometer `current` at 34.
SIGINT and SIGHUP do the same, even with FIONREAD showing every byte waiting before the signal. So
does SIGTERM with a SOCK_SEQPACKET socket that carries a line in each packet. A pipe, a stream socket
and a terminal in raw mode all gave 100.

### Gaps for the owner to decide
Each of these was seen. None is counted as a bug, since it's documented or could fairly be wanted.
1. **One bad byte in the latest save winds the odometer back.** One run saves 48200, a later one
   prints `saved odometer=48300` and exits, and a byte of that value is changed. The report has its
   note, and then calls 48200 `current`. If that was the first save, it's `current odometer unset`.
   An earlier ticket accepted this. But now `forget` and `update` also make it permanent and clear
   the note, with exit code 0, so an installer that checks only the code hides the loss.
2. **`forgot route` can be printed while the address is still in the folder.** It stayed readable in
   the saver's own output (`run car > car/log`), through a symbolic link to a backup elsewhere, and
   in a backup with one bad byte in its list of items. That last is what's left if a damaged state
   is renamed to make way for `init`. README.md warns only of the first.
3. **An optional route can cost the odometer its warning.** With 15 ms syncs, a line with an 18 MB
   route of 9 million numbers was followed by `{"odometer": 5}` and a warning. Eleven optional
   settings were saved in the 200 ms, and the odometer only at 433 ms. NOTES.md allows this, as lines
   count only once they're parsed. A 19 MB string held the odometer up to just 74 ms.
4. **A warning during a start waits for the whole start.** With ten items of size 20 MB, a reading and
   a warning that came before `ready` were acted on 940 ms later. Neither page says so.
5. **A stop leaves waiting input beyond 1 MB, and exits with 0.** With a file of a million readings
   as the input, SIGTERM left the odometer `current` at 62814.
6. **A `forget` or an update can fail though it was carried out.** It exits with 1 if only the last
   sync fails, as NOTES.md says, and with 101 if its output is on a full disk. The ticket and
   README.md say that one which fails changes nothing.
7. **On a full disk the saver doesn't start,** so that trip isn't saved. An earlier ticket accepted
   this.
