#!/usr/bin/env python3
"""Runs the side file's commands on a million records, with a thousand repairs behind them."""
import datetime
import json
import os
import pathlib
import subprocess
import time
import zlib

PROGRAM = os.environ["PROGRAM"]
LOG, SIDE = pathlib.Path("log"), pathlib.Path("log.removed")
START = datetime.datetime(2027, 1, 1)
RECORDS = [
    f"{(START + datetime.timedelta(minutes=i)).isoformat()},{i % 40}.25,{i % 60}.5,{i % 3000}\n".encode()
    for i in range(1_000_000)
]


def describe(name, places):
    sensors = [{"name": f"sensor{i}", "places": count} for i, count in enumerate(places)]
    description = {"time": "YYYY-MM-DDThh:mm:ss", "interval_seconds": 60, "sensors": sensors}
    pathlib.Path(name).write_text(json.dumps(description))


def run(command, typed=b""):
    began = time.monotonic()
    arguments = [PROGRAM, *command.split()]
    done = subprocess.run(arguments, input=typed, stdout=subprocess.PIPE, check=True, timeout=60)
    print(f"  {command}: {time.monotonic() - began:.2f} s", flush=True)
    return done.stdout


def section(old, new, offset, line):
    """The entries of a repair that set one line aside. `old` and `new` are sizes and checksums."""
    heading = dict(zip(["old_size", "old_crc32", "new_size", "new_crc32"], old + new))
    removed = {"text": line.decode()}
    change = {"line": 1, "offset": offset, "reason": "unreadable", "removed": removed, "added": ""}
    return f"{json.dumps(heading)}\n{json.dumps(change)}\n"


def every_command():
    print("each repair set aside the last line of what was appended")
    size, crc, sections, kept = 0, 0, [], []
    for start in range(0, len(RECORDS), 1000):
        good, last = b"".join(RECORDS[start : start + 999]), RECORDS[start + 999]
        size, crc = size + len(good), zlib.crc32(good, crc)
        sections.append(section((size + len(last), zlib.crc32(last, crc)), (size, crc), size, last))
        kept.append(good)
    LOG.write_bytes(b"".join(kept))
    SIDE.write_text("".join(sections))

    assert run("pending right.json log").count(b" (fits now)\n") == 1000
    assert run("gaps right.json log").endswith(b"waiting for a person: 1000\n")
    assert run("dismiss log 1000") == b"dismissed 1000\n"
    assert run("restore right.json log 1", RECORDS[999]) == b"restored 1\n"

    print("and then a wrong description set aside all the rest")
    run("repair wrong.json log --force")
    assert LOG.read_bytes() == b""
    assert run("pending right.json log").count(b" (fits now)\n") == len(RECORDS) - 1
    assert run("restore right.json log --fitting").count(b"restored ") == len(RECORDS) - 1
    assert LOG.read_bytes() == b"".join(RECORDS[:-1])
    assert run("pending right.json log") == b"nothing waits\n"
    assert run("original log") == b"".join(RECORDS)


def changes_at_the_start():
    print("each repair set aside the log's first line, which moved all the others")
    body = b"".join(RECORDS[1000:])

    # The body's checksum is affine in the one before it, so 33 passes do for all thousand.
    base = zlib.crc32(body)
    by_bit = [zlib.crc32(body, 1 << bit) ^ base for bit in range(32)]

    def extent(start):
        head, crc = b"".join(RECORDS[start:1000]), base
        head_crc = zlib.crc32(head)
        for bit in range(32):
            crc ^= by_bit[bit] if head_crc >> bit & 1 else 0
        return (len(head) + len(body), crc)

    LOG.write_bytes(body)
    SIDE.write_text("".join(section(extent(i), extent(i + 1), 0, RECORDS[i]) for i in range(1000)))
    assert run("restore right.json log --fitting").count(b"restored ") == 1000
    assert LOG.read_bytes() == b"".join(RECORDS)


describe("right.json", [2, 1, 0])
describe("wrong.json", [3, 1, 0])
every_command()
changes_at_the_start()
