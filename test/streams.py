#!/usr/bin/env python3
"""Runs the built program with each output stream broken in each way, on each kind of log."""
import itertools
import os
import pathlib
import subprocess

PROGRAM = os.environ["PROGRAM"]
SOUND = "1800000000,1.25\n1800001200,1.45\n"
GAP = b"air: 1 missing between 2027-01-15T08:00:00 and 2027-01-15T08:20:00\n"
STATES = ["working", "full", "no reader", "closed"]


def run(command, log, stdout="working", stderr="working"):
    def break_streams():
        for number, state in [(1, stdout), (2, stderr)]:
            if state == "full":
                os.dup2(os.open("/dev/full", os.O_WRONLY), number)
            elif state == "no reader":
                reader, writer = os.pipe()
                os.close(reader)
                os.dup2(writer, number)
        for number, state in [(1, stdout), (2, stderr)]:
            if state == "closed":
                os.close(number)

    arguments = [PROGRAM, *command, "air.json", log]
    return subprocess.run(arguments, capture_output=True, preexec_fn=break_streams, timeout=60)


pathlib.Path("air.json").write_text(
    '{"time": "unix", "interval_seconds": 600, "sensors": [{"name": "air", "places": 2}]}'
)

for number, case in enumerate(itertools.product([None, SOUND, SOUND + "18"], STATES, STATES)):
    contents, stdout, stderr = case
    log = pathlib.Path(f"log{number}")
    if contents:
        log.write_text(contents)
        # These have nothing to give but their report.
        for command in [["gaps"], ["repair", "--dry-run"]]:
            assert (run(command, log, stdout, stderr).returncode == 0) == (stdout == "working"), case

    first = run(["repair"], log, stdout, stderr)
    assert first.returncode == 0, case
    assert (b"the report was lost" in first.stderr) == (stderr == "working" != stdout), case
    if contents:
        assert log.read_text() == SOUND, case
        assert (first.stdout + run(["repair"], log).stdout).count(GAP) == 1, case
