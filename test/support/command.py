"""Runs the built command on a catalog and a household."""
import collections
import json
import os
import pathlib
import subprocess
import tempfile
import time

# `report` is none if the quote was refused at the search's limit.
Run = collections.namedtuple("Run", "report seconds megabytes")


def quote(program, catalog, household, arguments, most_seconds):
    """Fails unless the command gives a report, or refuses the quote at the search's limit.

    `most_seconds` are the processor's, so that a busy machine doesn't stop the command.
    """
    command = ["sh", "-c", f'ulimit -t {most_seconds} && exec "$@" > out 2> err', "sh"]
    command += [program, "catalog", "household", *arguments]
    with tempfile.TemporaryDirectory() as name:
        folder = pathlib.Path(name)
        (folder / "catalog").write_text(json.dumps(catalog))
        (folder / "household").write_text(json.dumps(household))

        start = time.monotonic()
        child = subprocess.Popen(command, cwd=folder)
        _, status, usage = os.wait4(child.pid, 0)
        seconds = time.monotonic() - start
        output, errors = (folder / "out").read_text(), (folder / "err").read_text()

    exit_code = os.waitstatus_to_exitcode(status)
    is_refused = "too many bundles compete" in errors and "--effort" in errors and not output
    assert exit_code == (2 if is_refused else 0), f"it exited with {exit_code}: {errors}"
    return Run(None if is_refused else output, seconds, usage.ru_maxrss // 1024)
