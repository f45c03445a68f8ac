#!/usr/bin/env python3
"""Runs the side file's commands on a million records, with a thousand repairs behind them."""
import json
import zlib

from harness import LOG, SIDE, describe, million_records, run, start_with

RECORDS = million_records()


def section(old, new, offset, line):
    """The entries of a repair that set one line aside. `old` and `new` are sizes and checksums."""
    heading = dict(zip(["old_size", "old_crc32", "new_size", "new_crc32"], old + new))
    removed = {"text": line.decode()}
    change = {"line": 1, "offset": offset, "reason": "unreadable", "removed": removed, "added": ""}
    return f"{json.dumps(heading)}\n{json.dumps(change)}\n"


def every_command():
    size, crc, sections, kept = 0, 0, [], []
    for start in range(0, len(RECORDS), 1000):
        good, last = b"".join(RECORDS[start : start + 999]), RECORDS[start + 999]
        size, crc = size + len(good), zlib.crc32(good, crc)
        sections.append(section((size + len(last), zlib.crc32(last, crc)), (size, crc), size, last))
        kept.append(good)
    start_with("each repair set aside the last line of what was appended", b"".join(kept))
    SIDE.write_text("".join(sections))

    assert run("pending description.json log").output.count(b" (fits now)\n") == 1000
    assert run("gaps description.json log").output.endswith(b"waiting for a person: 1000\n")
    assert run("dismiss log 1000").output == b"dismissed 1000\n"
    assert run("restore description.json log 1", RECORDS[999]).output == b"restored 1\n"

    print("and then a wrong description set aside all the rest")
    describe("wrong.json", places=[3, 1, 0])
    run("repair wrong.json log --force")
    assert LOG.read_bytes() == b""
    assert run("pending description.json log").output.count(b" (fits now)\n") == len(RECORDS) - 1
    restored = run("restore description.json log --fitting").output
    assert restored.count(b"restored ") == len(RECORDS) - 1
    assert LOG.read_bytes() == b"".join(RECORDS[:-1])
    assert run("pending description.json log").output == b"nothing waits\n"
    assert run("original log").output == b"".join(RECORDS)


def changes_at_the_start():
    body = b"".join(RECORDS[1000:])

    # The body's checksum is affine in the one before it, so 33 passes do for all thousand.
    base = zlib.crc32(body)
    by_bit = [zlib.crc32(body, 1 << bit) ^ base for bit in range(32)]

    def extent(start):
        head, crc = b"".join(RECORDS[start:1000]), base
        head_crc = zlib.crc32(head)
        for bit in range(32):
            crc ^= by_bit[bit] if head_crc >> bit & 1 else 0
        return (len(head) + len(body), crc)

    start_with("each repair set aside the log's first line, which moved all the others", body)
    SIDE.write_text("".join(section(extent(i), extent(i + 1), 0, RECORDS[i]) for i in range(1000)))
    assert run("restore description.json log --fitting").output.count(b"restored ") == 1000
    assert LOG.read_bytes() == b"".join(RECORDS)


every_command()
changes_at_the_start()
