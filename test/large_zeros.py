#!/usr/bin/env python3
"""Runs the built program on a million records that each follow a zero, and on their side file."""
import pathlib

from harness import LOG, SIDE, million_records, record, run, start_with

ZERO_BEFORE_EACH = b"".join(b"\0" + line for line in million_records())
LONG_RUN = 64 << 20
WRITTEN = ZERO_BEFORE_EACH + bytes(LONG_RUN)


def start_repaired(title):
    """Returns the side file's entries, of which there's one for each run of zeros."""
    start_with(title, WRITTEN)
    run("repair description.json log")
    return SIDE.read_text()


def a_wrong_time_is_refused():
    written = ZERO_BEFORE_EACH.replace(b"T", b" ")
    start_with("no line fits the time, and each would be headless", written)
    run("repair description.json log", exit_code=1)
    assert LOG.read_bytes() == written


def zeros_are_rebuilt_unless_a_count_was_raised():
    entries = start_repaired("a long run of zeros is rebuilt, until its count is raised")
    assert run("original log").output == WRITTEN
    for name, size in [("old_size", len(WRITTEN)), ("zeros", LONG_RUN)]:
        entries = entries.replace(f'"{name}":{size}', f'"{name}":{size + 900_000_000_000_000}')
    SIDE.write_text(entries)
    run("original log", exit_code=1)


def a_rotated_logs_entries_are_kept():
    entries = start_repaired("a crash left a million entries, and the log was rotated")
    SIDE.rename("log.removed.mend-next")
    LOG.write_bytes(record(1))
    run("repair description.json log")
    assert pathlib.Path("log.kept-1.entries").read_text() == entries and not SIDE.exists()


a_wrong_time_is_refused()
zeros_are_rebuilt_unless_a_count_was_raised()
a_rotated_logs_entries_are_kept()
