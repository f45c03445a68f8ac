#!/usr/bin/env python3
"""Runs the side file's commands on a million records, with a thousand repairs behind them."""
import datetime
import json
import os
import pathlib
import subprocess
import time
import zlib

PROGRAM = os.environ["PROGRAM"]
LOG, SIDE = pathlib.Path("log"), pathlib.Path("log.removed")
START = datetime.datetime(2027, 1, 1)
RECORDS = [
    f"{(START + datetime.timedelta(minutes=i)).isoformat()},{i % 40}.25,{i % 60}.5,{i % 3000}\n".encode()
    for i in range(1_000_000)
]


def describe(name, places, missing="NA"):
    sensors = [{"name": f"sensor{i}", "places": count} for i, count in enumerate(places)]
    description = {"time": "YYYY-MM-DDThh:mm:ss", "interval_seconds": 60, "sensors": sensors}
    pathlib.Path(name).write_text(json.dumps({**description, "missing": missing}))


def run(command, typed=b"", exit_code=0):
    began = time.monotonic()
    arguments = [PROGRAM, *command.split()]
    done = subprocess.run(arguments, input=typed, stdout=subprocess.PIPE, timeout=60)
    assert done.returncode == exit_code, command
    print(f"  {command}: {time.monotonic() - began:.2f} s", flush=True)
    return done.stdout


def section(old, new, offset, line):
    """The entries of a repair that set one line aside. `old` and `new` are sizes and checksums."""
    heading = dict(zip(["old_size", "old_crc32", "new_size", "new_crc32"], old + new))
    removed = {"text": line.decode()}
    change = {"line": 1, "offset": offset, "reason": "unreadable", "removed": removed, "added": ""}
    return f"{json.dumps(heading)}\n{json.dumps(change)}\n"


def every_command():
    print("each repair set aside the last line of what was appended")
    size, crc, sections, kept = 0, 0, [], []
    for start in range(0, len(RECORDS), 1000):
        good, last = b"".join(RECORDS[start : start + 999]), RECORDS[start + 999]
        size, crc = size + len(good), zlib.crc32(good, crc)
        sections.append(section((size + len(last), zlib.crc32(last, crc)), (size, crc), size, last))
        kept.append(good)
    LOG.write_bytes(b"".join(kept))
    SIDE.write_text("".join(sections))

    assert run("pending right.json log").count(b" (fits now)\n") == 1000
    assert run("gaps right.json log").endswith(b"waiting for a person: 1000\n")
    assert run("dismiss log 1000") == b"dismissed 1000\n"
    assert run("restore right.json log 1", RECORDS[999]) == b"restored 1\n"

    print("and then a wrong description set aside all the rest")
    run("repair wrong.json log --force")
    assert LOG.read_bytes() == b""
    assert run("pending right.json log").count(b" (fits now)\n") == len(RECORDS) - 1
    assert run("restore right.json log --fitting").count(b"restored ") == len(RECORDS) - 1
    assert LOG.read_bytes() == b"".join(RECORDS[:-1])
    assert run("pending right.json log") == b"nothing waits\n"
    assert run("original log") == b"".join(RECORDS)


def changes_at_the_start():
    print("each repair set aside the log's first line, which moved all the others")
    body = b"".join(RECORDS[1000:])

    # The body's checksum is affine in the one before it, so 33 passes do for all thousand.
    base = zlib.crc32(body)
    by_bit = [zlib.crc32(body, 1 << bit) ^ base for bit in range(32)]

    def extent(start):
        head, crc = b"".join(RECORDS[start:1000]), base
        head_crc = zlib.crc32(head)
        for bit in range(32):
            crc ^= by_bit[bit] if head_crc >> bit & 1 else 0
        return (len(head) + len(body), crc)

    LOG.write_bytes(body)
    SIDE.write_text("".join(section(extent(i), extent(i + 1), 0, RECORDS[i]) for i in range(1000)))
    assert run("restore right.json log --fitting").count(b"restored ") == 1000
    assert LOG.read_bytes() == b"".join(RECORDS)


def several_markers():
    print("a probe failed in every hundredth record, in words that the description didn't list")
    markers = ["NA", "nan", "9.9E+37"]
    describe("markers.json", [2, 1, 0], markers)
    records = list(RECORDS)
    for i in range(50, len(records), 100):
        records[i] = records[i].rsplit(b",", 1)[0] + f",{markers[1 + i // 100 % 2]}\n".encode()
    LOG.write_bytes(b"".join(records))
    SIDE.unlink()

    run("repair right.json log")
    assert run("pending markers.json log").count(b" (fits now)\n") == 10_000
    assert run("restore markers.json log --fitting").count(b"restored ") == 10_000
    assert b"nothing to repair" in run("repair markers.json log")
    assert LOG.read_bytes() == b"".join(records)
    gaps = run("gaps markers.json log").splitlines()
    assert gaps[:2] == [b"sensor0: no gaps", b"sensor1: no gaps"] and len(gaps) == 10_002
    assert all(gap.startswith(b"sensor2: 1 missing between") for gap in gaps[2:])


def a_number_that_is_found_late():
    print("a long typed number matches at each of eight million bytes, but always after a digit")
    stamp, number = RECORDS[0][:19], b"7" * 100_000
    LOG.write_bytes(stamp + b",-" + b"7" * (8 << 20) + b",x" + number + b"\n")
    SIDE.unlink()
    run("repair right.json log --force")
    typed = stamp + b",NA,NA," + number + b"\n"
    assert run("restore right.json log 1", typed) == b"restored 1\n"
    assert LOG.read_bytes() == typed


def a_zero_before_each_line():
    print("no line fits the time, and each would be headless")
    written = b"".join(b"\0" + record.replace(b"T", b" ") for record in RECORDS)
    LOG.write_bytes(written)
    SIDE.unlink()
    pathlib.Path("log.verified").unlink(missing_ok=True)
    run("repair right.json log", exit_code=1)
    assert LOG.read_bytes() == written

    print("they all fit, and so does a long run of zeros, until its count is raised")
    written = b"".join(b"\0" + record for record in RECORDS) + bytes(64 << 20)
    LOG.write_bytes(written)
    run("repair right.json log")
    assert run("original log") == written
    entries = SIDE.read_text()
    damaged = entries
    for name, size in [("old_size", len(written)), ("zeros", 64 << 20)]:
        damaged = damaged.replace(f'"{name}":{size}', f'"{name}":{size + 900_000_000_000_000}')
    SIDE.write_text(damaged)
    run("original log", exit_code=1)

    print("a crash left those entries, and the log was rotated")
    SIDE.unlink()
    pathlib.Path("log.removed.mend-next").write_text(entries)
    LOG.write_bytes(RECORDS[1])
    run("repair right.json log")
    assert pathlib.Path("log.kept-1.entries").read_text() == entries and not SIDE.exists()


describe("right.json", [2, 1, 0])
describe("wrong.json", [3, 1, 0])
every_command()
changes_at_the_start()
several_markers()
a_number_that_is_found_late()
a_zero_before_each_line()
