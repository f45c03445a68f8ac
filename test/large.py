#!/usr/bin/env python3
"""Runs the built program on years of damaged readings, and kills it partway a few times."""
import itertools
import json
import os
import random
import subprocess
import time

from harness import LOG, PROGRAM, RECORD_COUNT, SIDE, run, start_with, timestamp

REPAIR = "repair description.json log"


def repair():
    return run(f"{REPAIR} --force", timeout=120)


def original():
    """Rebuilds the old log from the new one and the side file, which has to hold one repair."""
    heading, *changes = map(json.loads, SIDE.read_bytes().splitlines())
    log, at, old = LOG.read_bytes(), 0, bytearray()
    for change in changes:
        kept = change["offset"] - len(old)
        old += log[at : at + kept]
        at += kept + len(change["added"].encode())
        [(kind, value)] = change["removed"].items()
        old += {"text": str.encode, "hex": bytes.fromhex, "zeros": bytes}[kind](value)
    assert heading["new_size"] == len(log)
    return old + log[at:]


def years_of_readings():
    rng = random.Random(1)
    meant, whole, parts = {}, set(), []
    for minute in range(RECORD_COUNT):
        stamp = timestamp(minute)
        line = f"{stamp},{rng.uniform(-20, 40):.2f},{rng.uniform(0, 60):.1f},{rng.randrange(3000)}\n"
        meant[stamp] = line
        if rng.random() < 0.02:
            parts.append(line[: rng.randrange(len(line))] + "\0" * rng.choice([0, 0, 0, 512]))
        else:
            parts.append(line)
            whole.add(line)
    damaged = "".join(parts).encode()

    start_with(f"{len(damaged) >> 20} MB of readings", damaged)
    took = repair().seconds
    repaired, removed = LOG.read_bytes(), SIDE.read_bytes()
    assert original() == damaged
    lines = repaired.decode().splitlines(keepends=True)
    assert whole <= set(lines)
    for line in lines:
        if line not in whole:
            fields, truth = line.strip().split(","), meant[line[:19]].strip().split(",")
            assert len(fields) == 4 and all(a in (b, "NA") for a, b in zip(fields, truth)), line

    print("the next start, and then all of it again")
    repair()
    os.remove("log.verified")
    repair()
    assert (LOG.read_bytes(), SIDE.read_bytes()) == (repaired, removed)

    start_with("the same after five kills", damaged)
    for share in [0.5, 0.7, 0.8, 0.9, 1.0]:
        with subprocess.Popen([PROGRAM, *REPAIR.split()], stdout=subprocess.DEVNULL) as process:
            time.sleep(took * share)
            process.kill()
        assert LOG.read_bytes() in (damaged, repaired)
    repair()
    assert (LOG.read_bytes(), SIDE.read_bytes()) == (repaired, removed)


def very_long_lines():
    for title, log, expected in [
        ("64 MB of zeros", bytes(64 << 20), b""),
        ("200,000 stumps", b"1800000000,5,6" * 200_000, b"1800000000,5,NA\n" * 200_000),
        ("200,000 ambiguous stumps", b"1800000000," * 200_000, b""),
        ("8 MB of digits", b"1" * (8 << 20), b""),
        ("8 MB of erased flash", b"\xff" * (8 << 20), b""),
    ]:
        start_with(title, log, time="unix", places=[0, 0])
        repair()
        assert LOG.read_bytes() == expected and original() == log

    # With a header that begins with the separator, every byte of these could be a scrap.
    for title, log in [
        ("200,000 stumps that may be scraps", b"1800000000,1" * 200_000),
        ("those and garbage", b"1800000000,1" * 200_000 + b"x"),
        ("garbage and those", b"x" + b"1800000000,1" * 200_000),
    ]:
        start_with(title, log, time="unix", places=[0, 0], header=[",wind,rain"])
        repair()
        assert LOG.read_bytes() == b"" and original() == log


def any_mix_of_long_runs():
    """Each of these takes a fraction of a second, unless the time grows faster than the line."""
    for pattern, stamp, header in [
        ("unix", b"1800000000", [",wind,rain"]),
        ("DD,MM,YYYY,hh,mm", b"15,01,2027,15,01", []),
    ]:
        parts = {
            "garbage": b"x",
            "scraps": stamp[:1] * 100_000,
            "stumps that may be scraps": (stamp + b",1") * 30_000,
            "dates": (stamp[:10] + b",") * 30_000,
            "stumps": (stamp + b",5,6") * 30_000,
        }
        for names in itertools.permutations(parts, 3):
            log = b"".join(parts[name] for name in names)
            start_with(f"{pattern} {names}", log, time=pattern, places=[0, 0], header=header)
            run(f"{REPAIR} --force --dry-run", timeout=10)


years_of_readings()
very_long_lines()
any_mix_of_long_runs()
