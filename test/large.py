#!/usr/bin/env python3
"""Runs the built program on years of damaged readings, and kills it partway a few times."""
import datetime
import itertools
import json
import os
import random
import subprocess
import time

PROGRAM = os.environ["PROGRAM"]
RECORDS = 1_000_000  # nearly two years, at one a minute
COMMAND = [PROGRAM, "repair", "description.json", "log"]


def read(path):
    with open(path, "rb") as file:
        return file.read()


def start_with(log, time_pattern, places, header=()):
    for name in os.listdir("."):
        if name.startswith("log"):
            os.remove(name)
    sensors = [{"name": f"sensor{i}", "places": count} for i, count in enumerate(places)]
    with open("description.json", "w") as file:
        description = {"time": time_pattern, "interval_seconds": 60, "sensors": sensors}
        json.dump({**description, "header": header}, file)
    with open("log", "wb") as file:
        file.write(log)


def repair(title):
    began = time.monotonic()
    subprocess.run(COMMAND + ["--force"], check=True, stdout=subprocess.DEVNULL, timeout=120)
    took = time.monotonic() - began
    print(f"{title}: {took:.2f} s")
    return took


def original():
    """Rebuilds the old log from the new one and the side file, which has to hold one repair."""
    heading, *changes = map(json.loads, read("log.removed").splitlines())
    log, at, old = read("log"), 0, bytearray()
    for change in changes:
        kept = change["offset"] - len(old)
        old += log[at : at + kept]
        at += kept + len(change["added"].encode())
        [(kind, value)] = change["removed"].items()
        old += {"text": str.encode, "hex": bytes.fromhex, "zeros": bytes}[kind](value)
    assert heading["new_size"] == len(log)
    return old + log[at:]


def years_of_readings():
    rng = random.Random(1)
    start = datetime.datetime(2027, 1, 1)
    meant, whole, parts = {}, set(), []
    for minute in range(RECORDS):
        stamp = (start + datetime.timedelta(minutes=minute)).isoformat()
        line = f"{stamp},{rng.uniform(-20, 40):.2f},{rng.uniform(0, 60):.1f},{rng.randrange(3000)}\n"
        meant[stamp] = line
        if rng.random() < 0.02:
            parts.append(line[: rng.randrange(len(line))] + "\0" * rng.choice([0, 0, 0, 512]))
        else:
            parts.append(line)
            whole.add(line)
    damaged = "".join(parts).encode()

    start_with(damaged, "YYYY-MM-DDThh:mm:ss", [2, 1, 0])
    took = repair(f"{len(damaged) >> 20} MB of readings")
    repaired, removed = read("log"), read("log.removed")
    assert original() == damaged
    lines = repaired.decode().splitlines(keepends=True)
    assert whole <= set(lines)
    for line in lines:
        if line not in whole:
            fields, truth = line.strip().split(","), meant[line[:19]].strip().split(",")
            assert len(fields) == 4 and all(a in (b, "NA") for a, b in zip(fields, truth)), line

    repair("the next start")
    os.remove("log.verified")
    repair("all of it again")
    assert (read("log"), read("log.removed")) == (repaired, removed)

    start_with(damaged, "YYYY-MM-DDThh:mm:ss", [2, 1, 0])
    for share in [0.5, 0.7, 0.8, 0.9, 1.0]:
        with subprocess.Popen(COMMAND, stdout=subprocess.DEVNULL) as process:
            time.sleep(took * share)
            process.kill()
        assert read("log") in (damaged, repaired)
    repair("after five kills")
    assert (read("log"), read("log.removed")) == (repaired, removed)


def very_long_lines():
    for title, log, expected in [
        ("64 MB of zeros", bytes(64 << 20), b""),
        ("200,000 stumps", b"1800000000,5,6" * 200_000, b"1800000000,5,NA\n" * 200_000),
        ("200,000 ambiguous stumps", b"1800000000," * 200_000, b""),
        ("8 MB of digits", b"1" * (8 << 20), b""),
        ("8 MB of erased flash", b"\xff" * (8 << 20), b""),
    ]:
        start_with(log, "unix", [0, 0])
        repair(title)
        assert read("log") == expected and original() == log

    # With a header that begins with the separator, every byte of these could be a scrap.
    for title, log in [
        ("200,000 stumps that may be scraps", b"1800000000,1" * 200_000),
        ("those and garbage", b"1800000000,1" * 200_000 + b"x"),
        ("garbage and those", b"x" + b"1800000000,1" * 200_000),
    ]:
        start_with(log, "unix", [0, 0], header=[",wind,rain"])
        repair(title)
        assert read("log") == b"" and original() == log


def any_mix_of_long_runs():
    """Each of these takes a fraction of a second, unless the time grows faster than the line."""
    for pattern, stamp, header in [
        ("unix", b"1800000000", [",wind,rain"]),
        ("DD,MM,YYYY,hh,mm", b"15,01,2027,15,01", []),
    ]:
        parts = {
            "garbage": b"x",
            "scraps": stamp[:1] * 100_000,
            "stumps that may be scraps": (stamp + b",1") * 30_000,
            "dates": (stamp[:10] + b",") * 30_000,
            "stumps": (stamp + b",5,6") * 30_000,
        }
        for names in itertools.permutations(parts, 3):
            start_with(b"".join(parts[name] for name in names), pattern, [0, 0], header)
            print(pattern, names, flush=True)
            command = COMMAND + ["--force", "--dry-run"]
            subprocess.run(command, check=True, stdout=subprocess.DEVNULL, timeout=10)


years_of_readings()
very_long_lines()
any_mix_of_long_runs()
