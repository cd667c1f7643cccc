#!/usr/bin/env python3
# Tries the built program, $PROGRAM, with each kind of input that Linux has.
import contextlib, errno, os, pty, shutil, signal, socket, subprocess, time

PROGRAM = os.environ["PROGRAM"]
SOCKETS = {
    "stream": socket.SOCK_STREAM,
    "packets": socket.SOCK_SEQPACKET,
    "datagrams": socket.SOCK_DGRAM,
}
KINDS = ["pipe", "terminal", *SOCKETS]

with open("items.json", "w") as items:
    items.write("""[
      {"name": "odometer", "size": 16, "importance": 3, "essential": true, "counter": true},
      {"name": "route", "size": 2000000, "importance": 2},
      {"name": "radio", "size": 64, "importance": 1}
    ]""")


def connect(kind):
    """Returns the dashboard's descriptor, and the saver's."""
    if kind == "pipe":
        return os.pipe()[::-1]
    if kind == "terminal":
        return pty.openpty()
    ours, theirs = socket.socketpair(type=SOCKETS[kind])
    ours.setsockopt(socket.SOL_SOCKET, socket.SO_SNDBUF, 2 << 20)
    return ours.detach(), theirs.detach()


def await_line(saver, wanted):
    assert wanted in iter(saver.stdout.readline, b""), f"the saver never said {wanted}"


@contextlib.contextmanager
def new_car(kind):
    """Gives a saver that's ready, and the other end of its input."""
    shutil.rmtree("car", ignore_errors=True)
    subprocess.run([PROGRAM, "init", "car", "items.json"], check=True)
    ours, theirs = connect(kind)
    pipes = {"stdout": subprocess.PIPE, "stderr": subprocess.PIPE, "bufsize": 0}
    saver = subprocess.Popen([PROGRAM, "run", "car"], stdin=theirs, **pipes)
    os.close(theirs)
    with saver, open(ours, "wb", buffering=0) as dashboard:
        try:
            await_line(saver, b"ready\n")
            yield saver, dashboard
        finally:
            saver.kill()


def current_values():
    lines = subprocess.check_output([PROGRAM, "report", "car"], text=True).splitlines()
    return {words[1]: words[-1] for words in map(str.split, lines) if words[0] == "current"}


def reading(number):
    return b'{"odometer": %d}\n' % number


def stop_saves_waiting_lines(kind, stop):
    """Guards `Source.read_within`, since 100 reads are more than a stop may wait for."""
    with new_car(kind) as (saver, dashboard):
        # The saver is held still, so that every line is waiting when it sees the signal.
        saver.send_signal(signal.SIGSTOP)
        os.waitpid(saver.pid, os.WUNTRACED)
        for number in range(1, 101):
            dashboard.write(reading(number))
        saver.send_signal(stop)
        saver.send_signal(signal.SIGCONT)
        assert saver.wait(30) == 0
    assert current_values()["odometer"] == "100", (kind, current_values())


def sending_does_not_prevent_a_stop(kind):
    with new_car(kind) as (saver, dashboard):
        saver.terminate()
        deadline, number = time.monotonic() + 5, 0
        while saver.poll() is None and time.monotonic() < deadline:
            number += 1
            with contextlib.suppress(OSError):  # The saver may just have gone.
                dashboard.write(reading(number))
            time.sleep(0.005)
        assert saver.poll() == 0, kind


def route(letters):
    return b'{"route": "%s"}\n' % (b"x" * letters)


def long_packet_is_saved(kind):
    with new_car(kind) as (saver, dashboard):
        for line in route(70_000), reading(2), b'{"radio": 1}\n':
            dashboard.write(line)
        dashboard.close()
        if kind == "datagrams":  # Their receiver doesn't see a close.
            saver.terminate()
        output, _ = saver.communicate(timeout=30)
        assert saver.returncode == 0 and b"refused" not in output, (kind, output)
    assert current_values() == {"odometer": "2", "route": f'"{"x" * 70_000}"', "radio": "1"}


def packet_of_1mb_is_an_error(kind):
    most_letters = (1 << 20) - 1 - len(route(0))
    with new_car(kind) as (saver, dashboard):
        try:
            dashboard.write(route(most_letters))
            dashboard.write(route(most_letters + 1))
        except OSError as error:
            assert error.errno == errno.EMSGSIZE
            return print("this machine's net.core.wmem_max allows no packet of 1 MB")
        _, errors = saver.communicate(timeout=30)
        assert saver.returncode == 1 and b"too large" in errors, (kind, errors)
    assert current_values()["route"] == f'"{"x" * most_letters}"'


def line_spans_packets_and_an_empty_one_ends_the_input():
    with new_car("packets") as (saver, dashboard):
        for packet in b'{"odom', b'eter": 5}\n', b"", reading(6):
            with contextlib.suppress(BrokenPipeError):  # The saver may go before the last one.
                dashboard.write(packet)
        output, _ = saver.communicate(timeout=30)
    lines = sorted(line.split(b" (")[0] for line in output.splitlines())
    assert saver.returncode == 0 and lines == [b"acknowledged 1", b"saved odometer=5"], output
    assert current_values()["odometer"] == "5"


def hangup_is_no_loss():
    with new_car("terminal") as (saver, dashboard):
        dashboard.write(reading(5))
        await_line(saver, b"acknowledged 1\n")
        dashboard.close()
        output, errors = saver.communicate(timeout=30)
    assert saver.returncode == 1 and b"saved odometer=5 " in output, output
    assert errors.startswith(b'dashsave: "standard input": ') and errors.count(b"\n") == 1, errors


hangup_is_no_loss()
line_spans_packets_and_an_empty_one_ends_the_input()

for kind in SOCKETS:
    long_packet_is_saved(kind)

for kind in "packets", "datagrams":
    packet_of_1mb_is_an_error(kind)

for kind in KINDS:
    for stop in signal.SIGTERM, signal.SIGINT, signal.SIGHUP:
        stop_saves_waiting_lines(kind, stop)
    sending_does_not_prevent_a_stop(kind)
