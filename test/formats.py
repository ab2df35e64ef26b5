#!/usr/bin/env python3
# Gives the built program damaged recordings in each format, and in mixtures of them. What it should
# find comes from a second implementation of README.md's formats.
import os
import random
import re
import subprocess
import zlib

PROGRAM = os.environ["PROGRAM"]
SYNC = b"\x1a\xcf\xfc\x1d"
FORMATS = ["raw", "kiss", "hex"]
NOISE = [SYNC, b"aB", *(bytes([byte]) for byte in b"\xc0\xdb\xdc\xdd\0\n\r \t5|")]


def run(*arguments, recording=b""):
    return subprocess.run([PROGRAM, *arguments], input=recording, capture_output=True, timeout=60)


def write(format, frame):
    if format == "kiss":
        escaped = frame.replace(b"\xdb", b"\xdb\xdd").replace(b"\xc0", b"\xdb\xdc")
        return b"\xc0\0" + escaped + b"\xc0"
    return frame.hex().upper().encode() + b"\n" if format == "hex" else frame


def search(raw):
    """Returns the frames, and how many bytes are in none. None is forged, or inside another."""
    frames, covered = [], set()
    for sync in re.finditer(SYNC, raw):
        at = sync.start()
        end = at + 19 + int.from_bytes(raw[at + 17:at + 19], "big")
        if raw[end:end + 4] == zlib.crc32(raw[at:end]).to_bytes(4, "big"):
            frames.append(raw[at:end + 4])
            covered.update(range(at, end + 4))
    return frames, len(raw) - len(covered)


def read(format, recording):
    if format == "raw":
        return search(recording)

    frames, skipped = [], 0
    for part in recording.split(b"\xc0" if format == "kiss" else b"\n"):
        if format == "kiss":
            runs = [part.replace(b"\xdb\xdc", b"\xc0").replace(b"\xdb\xdd", b"\xdb")]
            is_counted = part and runs[0][0] % 16 == 0
        else:
            texts = re.findall(rb"(?:[0-9a-fA-F]{2}[ \t]*)+", part)
            runs = [bytes.fromhex(text.decode()) for text in texts]
            is_counted = part.strip(b" \t\r")
        found = [frame for each in runs for frame in search(each)[0]]
        frames += found
        skipped += bool(is_counted and not found)
    return frames, skipped


def counts(format, frames, skipped):
    def count(number, noun):
        return f"{number:,} {noun}{'' if number == 1 else 's'}"

    label = {"raw": "", "kiss": " in KISS", "hex": " in hex"}[format]
    unit = {"raw": "byte", "kiss": "packet", "hex": "line"}[format]
    return f"-: {count(len(frames), 'valid frame')}{label}, {count(skipped, unit)} skipped\n"


def record(rng, sent):
    recording, formats = bytearray(), rng.sample(FORMATS, rng.choice([1, 1, 2, 3]))
    for _ in range(rng.randrange(12)):
        format = rng.choice(formats)
        header = rng.randbytes(rng.choice([0, 0, 3]))
        packet = header + b"".join(rng.choices(sent, k=rng.choice([1, 2])))
        if format == "hex" and rng.random() < 0.5:
            recording += packet.hex(rng.choice(" \t"), rng.choice([1, 4])).encode() + b"\r\n"
        else:
            recording += write(format, packet)
    for _ in range(rng.randrange(8)):
        at = rng.choice([rng.randrange(len(recording) + 1), max(len(recording) - 1, 0)])
        noise = b"".join(rng.choices(NOISE, k=rng.randrange(3)))
        recording[at:at + rng.choice([0, 0, 1, 9])] = noise
    return bytes(recording)


def saved(folder):
    return [open(entry, "rb").read() for entry in os.scandir(folder) if entry.is_file()]


def check_recording(name, recording, given):
    format = given or max(FORMATS, key=lambda each: sum(map(len, read(each, recording)[0])))
    frames, skipped = read(format, recording)
    option = ["--format", given] if given else []
    os.mkdir(name)
    outcome = run("collect", "--into", name, *option, "-", recording=recording)
    assert outcome.stderr.decode() == counts(format, frames, skipped), (name, outcome, recording)

    # The same frames, sent raw, have the same effect.
    os.rename(name, f"{name}-first")
    os.mkdir(name)
    plain = run("collect", "--into", name, "--format", "raw", "-", recording=b"".join(frames))
    assert (outcome.returncode, outcome.stdout) == (plain.returncode, plain.stdout), (name, outcome)
    assert saved(f"{name}-first") == saved(name), name


rng = random.Random(0)
with open("file", "wb") as file:
    file.write(bytes(rng.choices(b"\0\xc0\xdb\xdc\xdd\n", k=40)))
encode = ["encode", "file", "--block-size", "5", "--announce-every", "4", "-o", "-"]
sent, _ = search(run(*encode).stdout)
assert len(sent) == 70
for format in FORMATS:
    assert run(*encode, "--format", format).stdout == b"".join(write(format, each) for each in sent)
for number in range(400):
    check_recording(f"pass{number}", record(rng, sent), rng.choice([None, None, *FORMATS]))
