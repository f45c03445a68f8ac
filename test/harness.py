"""What the scripts on large inputs share. Each scenario begins with `start_with`."""
import collections
import datetime
import json
import os
import pathlib
import subprocess
import time

PROGRAM = os.environ["PROGRAM"]
LOG, SIDE = pathlib.Path("log"), pathlib.Path("log.removed")
RECORD_COUNT = 1_000_000  # nearly two years, at one a minute

Run = collections.namedtuple("Run", ["output", "seconds"])


def timestamp(minute):
    return (datetime.datetime(2027, 1, 1) + datetime.timedelta(minutes=minute)).isoformat()


def record(minute):
    return f"{timestamp(minute)},{minute % 40}.25,{minute % 60}.5,{minute % 3000}\n".encode()


def million_records():
    return [record(minute) for minute in range(RECORD_COUNT)]


def describe(name, places=(2, 1, 0), **members):
    """Writes a description, which fits `record` unless the arguments say otherwise."""
    sensors = [{"name": f"sensor{i}", "places": count} for i, count in enumerate(places)]
    description = {"time": "YYYY-MM-DDThh:mm:ss", "interval_seconds": 60, "sensors": sensors}
    pathlib.Path(name).write_text(json.dumps({**description, **members}))


def start_with(title, log, **description):
    """Leaves just the log and description.json, and nothing of an earlier scenario."""
    print(title, flush=True)
    for path in [*pathlib.Path().glob("log*"), *pathlib.Path().glob("*.json")]:
        path.unlink()
    describe("description.json", **description)
    LOG.write_bytes(log)


def run(command, typed=b"", exit_code=0, timeout=60):
    """Runs the built program, checks its exit code and prints how long it took."""
    began = time.monotonic()
    arguments = [PROGRAM, *command.split()]
    done = subprocess.run(arguments, input=typed, stdout=subprocess.PIPE, timeout=timeout)
    seconds = time.monotonic() - began
    assert done.returncode == exit_code, command
    print(f"  {command}: {seconds:.2f} s", flush=True)
    return Run(done.stdout, seconds)
