# Runs and times the built program, for the scripts in this folder.
import os
import subprocess
import time
from pathlib import Path

STANDARD = (Path(__file__).resolve().parent.parent / "examples/standard.machine").read_text()


def run(machine, *arguments, exit_code, cores=os.cpu_count(), time_limit=20):
    """Returns the report. `machine` is the text of the machine's file, and the limit is in seconds."""
    Path("machine").write_text(machine)
    start = time.monotonic()
    done = subprocess.run(
        [os.environ["PROGRAM"], "machine", *arguments],
        capture_output=True,
        env={**os.environ, "STET_CORES": str(cores)},
    )
    seconds = time.monotonic() - start
    print(*arguments, f"took {seconds:.3f} s on {cores} cores")
    assert (done.returncode, done.stderr) == (exit_code, b""), (done.returncode, done.stderr)
    assert seconds < time_limit
    return done.stdout.decode()
