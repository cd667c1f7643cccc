// Passes the signals on to the inbox, as news of the power or as a request to stop.
import sockets
import unix
import ./inbox { Inbox }

pub const handled: List<unix.SignalKind> = [:pwr, :usr1, :term, :int, :hup]

// Signals that wait together have no order, and their repeats are merged. So a warning and a return
// that are found together are taken as a new warning, though the power may be back. The warning
// after that is told so by `may_be_back`, which has the saver take it as a new one too.
pub fn listen(queue: sockets.SignalQueue) {
  var may_be_back = false
  while queue.next() is some(first) {
    // The time is noted here, since the power is fading even while the saver is busy.
    now = Clock.monotonic()
    var kinds: List<unix.SignalKind> = [first]
    while queue.next(wait: 0s) is some(kind) { kinds.push(kind) }

    (is_warned, is_restored) = (kinds.has(:pwr), kinds.has(:usr1))
    if is_restored { Inbox.add_signal(:restored(now)) }
    if is_warned { Inbox.add_signal(:warning(now, may_be_back)) }
    if is_warned or is_restored { may_be_back = is_warned and is_restored }
    if kinds.any(kind => kind is not :pwr | :usr1) { Inbox.request_stop() }
  }
}
