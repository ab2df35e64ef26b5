#!/usr/bin/env python3
# Plays lossy passes to the built program. The frames and the expected progress come from a second
# implementation of README.md's frame format, which shares no code with the program.
import hashlib
import os
import random
import struct
import subprocess
import zlib

PROGRAM = os.environ["PROGRAM"]
WORD = (1 << 64) - 1


def selection(seed, block_count):
    state, bits = seed, 0
    for first_block in range(0, block_count, 64):
        state = (state + 0x9E3779B97F4A7C15) & WORD
        word = (state ^ state >> 30) * 0xBF58476D1CE4E5B9 & WORD
        word = (word ^ word >> 27) * 0x94D049BB133111EB & WORD
        bits |= (word ^ word >> 31) << first_block
    return bits & ((1 << block_count) - 1) or 1 << seed % block_count


class Sender:
    def __init__(self, name, contents, block_size):
        self.name, self.contents, self.block_size = name, contents, block_size
        self.blocks = [
            int.from_bytes(contents[at:at + block_size], "little")
            for at in range(0, len(contents), block_size)
        ]
        self.description = (
            struct.pack(">IH", len(contents), block_size)
            + hashlib.sha256(contents).digest()
            + name.encode()
        )
        self.version = hashlib.sha256(self.description).digest()[:8]

    def frame(self, kind, seed, payload):
        header = b"\x1a\xcf\xfc\x1d" + kind + self.version + struct.pack(">IH", seed, len(payload))
        return header + payload + struct.pack(">I", zlib.crc32(header + payload))

    def announcement(self):
        return self.frame(b"A", 0, self.description)

    def mixture(self, seed):
        selected, mixed = selection(seed, len(self.blocks)), 0
        for index, block in enumerate(self.blocks):
            if selected >> index & 1:
                mixed ^= block
        return self.frame(b"M", seed, mixed.to_bytes(self.block_size, "little"))


class Listener:
    """Works out what the program should say about one version."""

    def __init__(self, sender, folder):
        self.sender, self.is_announced, self.basis = sender, False, []
        self.path = f"{folder}/{sender.version.hex()}/{sender.name}"

    def hear(self, seed):
        bits = selection(seed, len(self.sender.blocks))
        for earlier in self.basis:
            bits = min(bits, bits ^ earlier)
        if bits:
            self.basis.append(bits)

    def is_solved(self):
        return self.is_announced and len(self.basis) == len(self.sender.blocks)

    def line(self):
        version, rank, total = self.sender.version.hex(), len(self.basis), len(self.sender.blocks)
        if not self.is_announced:
            return f"{version}: frames kept until an announcement is heard"
        if self.is_solved():
            return f"{version} {self.sender.name}: solved, in {self.path}"
        needed = f"{total - rank} more needed"
        return f"{version} {self.sender.name}: {rank} of {total} independent frames, {needed}"


def run(arguments, recording):
    return subprocess.run([PROGRAM, *arguments], input=recording, capture_output=True, timeout=60)


def check_encoder(sender):
    with open(sender.name, "wb") as file:
        file.write(sender.contents)
    options = ["-n", "9", "--first-seed", "4294967287", "--block-size", str(sender.block_size)]
    stream = run(["encode", sender.name, "-o", "-", *options], b"").stdout
    mixtures = [sender.mixture(seed) for seed in range(4294967287, 1 << 32)]
    assert stream == sender.announcement() + b"".join(mixtures), "the streams differ"


def record_pass(rng, listeners):
    """Returns a recording, how many valid frames it has, and the listeners of their versions."""
    recording, sent = bytearray(), []
    for _ in range(rng.randrange(1, 20 + len(listeners[0].sender.blocks))):
        listener = rng.choice(listeners)
        is_announcement = rng.random() < 0.03
        seed = rng.randrange(3 * len(listener.sender.blocks) + 30)
        sender = listener.sender
        whole = sender.announcement() if is_announcement else sender.mixture(seed)
        sent.append((len(recording), whole, listener, is_announcement, seed))
        frame = bytearray(whole)
        fate = rng.choice(["heard", "heard", "flipped", "cut"])
        if fate == "flipped":
            frame[rng.randrange(len(frame))] ^= 1 << rng.randrange(8)
        elif fate == "cut":
            # If its last byte is the one that frames start with, the next frame can stand in for it.
            del frame[-1 if frame[-1] == frame[0] else rng.randrange(len(frame)):]
        recording += frame + rng.randbytes(rng.choice([0, 0, 7]))

    frame_count, heard = 0, set()
    for start, whole, listener, is_announcement, seed in sent:
        if recording.startswith(whole, start):
            frame_count += 1
            heard.add(listener)
            if is_announcement:
                listener.is_announced = True
            else:
                listener.hear(seed)
    return recording, frame_count, heard


def check_mission(rng, folder, size, block_size):
    contents = rng.randbytes(size)
    edited = contents[:-1] + bytes([contents[-1] ^ 1])
    senders = [Sender("Zürich 1.jpg", each, block_size) for each in (contents, edited)]
    check_encoder(senders[0])

    listeners = [Listener(sender, folder) for sender in senders]
    while not all(listener.is_solved() for listener in listeners):
        recording, frame_count, heard = record_pass(rng, listeners)
        outcome = run(["collect", "--into", folder, "-"], recording)
        expected = sorted(each.line() for each in heard) or ["no valid frames were found"]
        assert sorted(outcome.stdout.decode().splitlines()) == expected, (outcome, expected)
        assert outcome.stderr.startswith(b"-: %d valid frame" % frame_count), (outcome, frame_count)
        is_done = heard and all(each.is_solved() for each in heard)
        assert outcome.returncode == (0 if is_done else 1), outcome
        for listener in listeners:
            assert os.path.exists(listener.path) == listener.is_solved(), listener.path

    for listener in listeners:
        with open(listener.path, "rb") as file:
            assert file.read() == listener.sender.contents, listener.path


missions = [(1, 1), (2, 1), (5, 232), (64, 1), (129, 2), (1000, 7), (70_000, 232), (200_000, 65_535)]
for number, (size, block_size) in enumerate(missions):
    check_mission(random.Random(number), f"mission{number}", size, block_size)
