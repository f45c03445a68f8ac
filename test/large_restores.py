#!/usr/bin/env python3
"""Restores ten thousand lines at once, and types one in the stead of a very long line."""
from harness import LOG, describe, million_records, run, start_with, timestamp


def several_markers():
    markers = ["NA", "nan", "9.9E+37"]
    records = million_records()
    for i in range(50, len(records), 100):
        records[i] = records[i].rsplit(b",", 1)[0] + f",{markers[1 + i // 100 % 2]}\n".encode()
    written = b"".join(records)
    start_with("a probe failed in every hundredth record, in words that weren't listed", written)
    run("repair description.json log")

    describe("markers.json", missing=markers)
    assert run("pending markers.json log").output.count(b" (fits now)\n") == 10_000
    assert run("restore markers.json log --fitting").output.count(b"restored ") == 10_000
    assert b"nothing to repair" in run("repair markers.json log").output
    assert LOG.read_bytes() == written
    gaps = run("gaps markers.json log").output.splitlines()
    assert gaps[:2] == [b"sensor0: no gaps", b"sensor1: no gaps"] and len(gaps) == 10_002
    assert all(gap.startswith(b"sensor2: 1 missing between") for gap in gaps[2:])


def a_number_that_is_found_late():
    stamp, number = timestamp(0).encode(), b"7" * 100_000
    line = stamp + b",-" + b"7" * (8 << 20) + b",x" + number + b"\n"
    start_with("a long typed number matches at eight million bytes, but always after a digit", line)
    run("repair description.json log --force")
    typed = stamp + b",NA,NA," + number + b"\n"
    assert run("restore description.json log 1", typed).output == b"restored 1\n"
    assert LOG.read_bytes() == typed


several_markers()
a_number_that_is_found_late()
