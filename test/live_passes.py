#!/usr/bin/env python3
# Gives the built program live passes over real pipes, connections and terminals. Each ends, fails
# or is stopped by a signal, and has to be kept, even if its run has to wait for another.
import fcntl
import itertools
import os
import pty
import random
import re
import select
import socket
import struct
import subprocess
import termios
import time
import tty
from pathlib import Path
from signal import SIG_DFL, SIG_IGN, SIGCONT, SIGHUP, SIGINT, SIGSTOP, SIGTERM, signal
from subprocess import DEVNULL, PIPE

PROGRAM = os.environ["PROGRAM"]
STOP_SIGNALS = [SIGINT, SIGTERM, SIGHUP]
FIRST_REPORT = b"5818b710447c1d80 log.txt: 57 of 103 independent frames, 46 more needed\n"
MANY_FILES = ["./" * 500 + "empty"] * 200  # Their counts are more than a pipe holds.


def run(*arguments):
    return subprocess.run([PROGRAM, *arguments], capture_output=True, timeout=60)


def encode(name, contents):
    with open(name, "wb") as file:
        file.write(contents)
    return run("encode", name, "-o", "-").stdout


def start(folder, recordings=("-",), ignored=None, **streams):
    def set_signals():
        for each in STOP_SIGNALS:
            signal(each, SIG_IGN if each == ignored else SIG_DFL)
        os.setpgid(0, 0)

    streams = {"stdin": PIPE, "stdout": PIPE, "stderr": PIPE, **streams}
    command = [PROGRAM, "collect", "--into", folder, *recordings]
    return subprocess.Popen(command, bufsize=0, preexec_fn=set_signals, **streams)


def wait_for_unread(pipe, size):
    deadline = time.monotonic() + 60
    while memoryview(fcntl.ioctl(pipe, termios.FIONREAD, bytes(4))).cast("i")[0] != size:
        assert time.monotonic() < deadline, f"the input never had {size} bytes left"
        time.sleep(0.005)


def feed(process, recording):
    process.stdin.write(recording)
    wait_for_unread(process.stdin, 0)


def expect_first_pass_kept(process, folder, exit_code=1):
    assert process.wait(60) == exit_code, (folder, process.returncode)
    assert process.stdout.read() == FIRST_REPORT, folder
    assert run("collect", "--into", folder).stdout == FIRST_REPORT, folder


def open_channel(kind):
    """Returns the descriptors that a receiver writes to, and that the program reads."""
    if kind == "pipe":
        return os.pipe()[::-1]
    if kind == "fifo":
        source = os.open("first", os.O_RDONLY | os.O_NONBLOCK)
        return os.open("first", os.O_WRONLY), source
    if kind == "line":
        receiver, line = pty.openpty()
        tty.setraw(line)
        return receiver, line
    with socket.create_server(("127.0.0.1", 0)) as server:
        sender, source = socket.create_connection(server.getsockname()), server.accept()[0]
    if kind == "reset":  # Closing this connection resets it.
        sender.setsockopt(socket.SOL_SOCKET, socket.SO_LINGER, struct.pack("ii", 1, 0))
    return sender.detach(), source.detach()


def files_in(folder):
    paths = Path(folder).rglob("*")
    return {path.relative_to(folder): path.read_bytes() for path in paths if path.is_file()}


def check_live_pass(folder, heard, channel, stop, later, ignored=None):
    """However a pass ends, it counts just as it would from an ordinary file."""
    case = (folder, channel, stop, later)
    kind, name = channel
    receiver, source = open_channel(kind)
    os.write(receiver, heard)
    wait_for_unread(source, len(heard))
    recording = name or (os.ttyname(source) if kind == "line" else "first")
    process = start(folder, [recording, *later], ignored, stdin=source if name else DEVNULL)
    wait_for_unread(source, 0)
    if stop:
        process.send_signal(stop)
        process.wait(60)
    os.close(receiver)
    report, errors = process.communicate(timeout=60)
    os.close(source)

    Path("heard").write_bytes(heard)
    readable = [each for each in later if each == "more" or each == "/dev/null" and not stop]
    troubled = [each for each in later if each not in readable]
    if not stop and kind in ["line", "reset"]:
        troubled.insert(0, "standard input" if name == "-" else recording)
    plain = run("collect", "--into", f"plain-{folder}", "heard", *readable)
    assert process.returncode == (2 if troubled else 1), (case, process.returncode)
    assert report == plain.stdout, (case, report)
    assert files_in(folder) == files_in(f"plain-{folder}"), case
    assert re.findall('satpass: "(.*)": ', errors.decode()) == troubled, (case, errors)
    if heard == pass1:
        assert report == run("collect", "--into", folder).stdout == FIRST_REPORT, (case, report)


def check_cut_short(folder, format, stop):
    """The pass stops after its last frame, but before that packet or line has ended."""
    process = start(folder)
    feed(process, run("encode", "log.txt", "-o", "-", "-n", "57", "--format", format).stdout[:-1])
    process.send_signal(stop)
    expect_first_pass_kept(process, folder)


def check_feeder_ends_too(folder, recordings, exit_code):
    """The end of the input races the signal."""
    process = start(folder, recordings)
    feed(process, pass1)

    def join_group():
        signal(SIGINT, SIG_DFL)
        os.setpgid(0, process.pid)

    feeder = subprocess.Popen(["sleep", "60"], stdout=process.stdin, preexec_fn=join_group)
    process.stdin.close()
    os.killpg(process.pid, SIGINT)
    feeder.wait()
    expect_first_pass_kept(process, folder, exit_code)


def check_late_signal(folder, stop):
    """The end of the input wins that race by far."""
    process = start(folder)
    feed(process, photo)
    process.stdin.close()
    assert b"valid frames" in process.stderr.readline()
    process.send_signal(stop)
    assert process.wait(60) == 0, (folder, process.returncode)


def check_reader_ends_too(folder):
    """As when Ctrl-C also ends a `tee` that was keeping the report."""
    process = start(folder)
    feed(process, pass1)
    process.stdout.close()
    process.stderr.close()
    process.send_signal(SIGINT)
    assert process.wait(60) == 2, (folder, process.returncode)
    assert run("collect", "--into", folder).stdout == FIRST_REPORT, folder


def check_hang_up(folder):
    """A line that hangs up fails the read, as well as sending SIGHUP."""
    receiver, line = open_channel("line")
    os.write(receiver, pass1[:1000])
    wait_for_unread(line, 1000)
    process = start(folder, stdin=line)
    wait_for_unread(line, 0)

    # The program is paused, so that it meets both together.
    process.send_signal(SIGSTOP)
    os.waitpid(process.pid, os.WUNTRACED)
    os.close(receiver)
    process.send_signal(SIGHUP)
    process.send_signal(SIGCONT)
    assert process.wait(60) == 1, (folder, process.returncode)
    assert b" 3 of 103 " in run("collect", "--into", folder).stdout


def start_stuck(folder, recordings):
    """Returns a run that can't get past MANY_FILES until its standard error is read."""
    process = start(folder, recordings)
    if recordings[0] == "-":
        feed(process, pass1)
        process.send_signal(SIGINT)
    assert b"valid frames" in process.stderr.readline()
    return process


def check_signal_before_live_pass(folder, recordings, stop):
    process = start_stuck(folder, recordings)
    process.send_signal(stop)
    assert process.wait(60) == -stop, (folder, process.returncode)


def check_signal_between_live_recordings(folder, stop):
    process = start(folder, ["-", *MANY_FILES, "second"])
    feed(process, pass1)
    process.stdin.close()
    assert b"valid frames" in process.stderr.readline()
    process.send_signal(stop)
    assert b'satpass: "second": ' in process.stderr.read()
    expect_first_pass_kept(process, folder, exit_code=2)


def check_slow_finish(folder):
    process = start_stuck(folder, ["-", *MANY_FILES])
    time.sleep(6)  # The runtime's usual limit on work after a signal is 5 seconds.
    assert process.poll() is None
    process.stderr.read()
    expect_first_pass_kept(process, folder)


def check_second_ctrl_c(folder):
    process = start_stuck(folder, ["-", *MANY_FILES])
    time.sleep(0.5)  # The runtime takes two that come close together for one.
    process.send_signal(SIGINT)
    assert process.wait(60) == -SIGINT, (folder, process.returncode)


def check_long_wait(folder):
    """A stopped pass waits for a run that's been paused in the middle of solving."""
    Path("photo.stream").write_bytes(photo)
    solver = start(folder, ["photo.stream"])
    while not is_locking(folder):
        assert solver.poll() is None, "the first run was never seen to take its turn"
    solver.send_signal(SIGSTOP)
    try:
        waiter = start(folder)
        feed(waiter, photo[:1000])
        waiter.send_signal(SIGINT)
        assert b"valid frames" in waiter.stderr.readline()
        assert select.select([waiter.stderr], [], [], 60)[0], "the second run said nothing"
    finally:
        solver.send_signal(SIGCONT)
    assert (solver.wait(60), waiter.wait(60)) == (0, 0)
    notice = waiter.stderr.read().decode()
    version = photo[5:13].hex()
    assert notice == f"{version}: waiting for another run to finish; leave both running\n", notice


def is_locking(folder):
    """A run's turn is a lock on a hidden file."""
    for path in Path(folder).glob(".*"):
        with open(path, "r+b") as file:
            try:
                os.lockf(file.fileno(), os.F_TEST, 0)
            except OSError:
                return True
    return False


pass1 = encode("log.txt", b"".join(b"%d\n" % number for number in range(1, 5001)))[:15000]
photo = encode("photo", random.Random(0).randbytes(1_000_000))
run("encode", "log.txt", "-o", "more", "--first-seed", "500", "-n", "5")
os.mkdir("folder")
Path("empty").touch()
os.mkfifo("first")
os.mkfifo("second")

# A channel is a kind and the name that the program is given for it. With none, that's its own path.
# A connection has no path, even as /dev/stdin.
channels = [
    *itertools.product(["pipe", "line", "connection", "reset"], ["-"]),
    *itertools.product(["pipe", "line"], ["/dev/stdin"]),
    *itertools.product(["fifo", "line"], [None]),
]
sequels = [[], ["missing", "more", "folder"], ["/dev/null", "more"]]

# Each row has a channel, the signal that stops it, if any, and the recordings that come after it.
cut_passes = [
    *itertools.product(channels, [None, *STOP_SIGNALS], sequels),
    *itertools.product(channels, STOP_SIGNALS, [["more", "second", "/dev/zero"]]),
    *itertools.product([("fifo", None)], STOP_SIGNALS, [["-", "first"]]),
]
whole_passes = [
    *itertools.product([("pipe", "-"), ("fifo", None)], STOP_SIGNALS, [[], ["second"]]),
    (("reset", "-"), None, []),
]
for number, row in enumerate(cut_passes):
    folder = f"live{number}"
    size = random.Random(folder).randrange(1, 4000)  # A terminal holds only 4,095 bytes.
    check_live_pass(folder, pass1[:size], *row)
for number, row in enumerate(whole_passes):
    check_live_pass(f"whole{number}", pass1, *row)

# A script's `&` starts a program with SIGINT ignored.
check_live_pass("background", pass1, ("pipe", "-"), SIGINT, [], ignored=SIGINT)

for stop in STOP_SIGNALS:
    check_cut_short(f"kiss-{stop.name}", "kiss", stop)
    check_cut_short(f"hex-{stop.name}", "hex", stop)
    check_late_signal(f"late-{stop.name}", stop)
    check_signal_before_live_pass(f"files-{stop.name}", MANY_FILES, stop)
    check_signal_before_live_pass(f"early-{stop.name}", [*MANY_FILES, "-"], stop)
    check_signal_between_live_recordings(f"between-{stop.name}", stop)
for number in range(20):
    check_feeder_ends_too(f"feeder{number}", ["-"], 1)
    check_feeder_ends_too(f"feeders{number}", ["-", "second"], 2)
check_reader_ends_too("reader")
check_hang_up("hang-up")
check_slow_finish("slow")
check_second_ctrl_c("twice")
check_long_wait("waiting")
