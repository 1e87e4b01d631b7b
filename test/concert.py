#!/usr/bin/env python3
# Times the built program on an hour of duets, and checks every byte that it writes against the
# digests of what the first, plain version of the program wrote.
import hashlib
import os
import subprocess
import time
from pathlib import Path

STANDARD = (Path(__file__).resolve().parent.parent / "examples/standard.machine").read_text()
NAMES = "C C# D Eb E F F# G Ab A Bb B".split()
BEATS = [[4]] * 4 + [[8, 8]] * 4 + [[16, 16, 16, 16]] + [[8, 16, 16]] * 2
STEPS = [-5, -4, -3, -2, -2, -2, -1, -1, 1, 1, 2, 2, 2, 3, 4, 5]
G3, G4, A5, A6 = 55, 67, 81, 93

seed = 1


def pick(choices):
    """Python's own generator may change from one version to the next."""
    global seed
    seed = (seed * 6364136223846793005 + 1442695040888963407) % 2**64
    return choices[(seed >> 33) % len(choices)]


def name(pitch):
    return f"{NAMES[pitch % 12]}{pitch // 12 - 1}"


def voice(bar_count, low, high):
    pitch, bars = (low + high) // 2, []
    for _ in range(bar_count):
        words = [pick("pp p mp mf f ff".split())] if pick(range(4)) == 0 else []
        for length in [length for _ in range(4) for length in pick(BEATS)]:
            last, step = pitch, pick(STEPS)
            pitch += step if low <= pitch + step <= high else -step
            sound, chance = name(pitch), pick(range(100))
            if chance < 4 and pitch + 9 <= A6:
                sound += "+" + name(pitch + pick([3, 4, 5, 7, 8, 9]))
            elif chance < 7:
                sound = f"{name(last)}~{sound}"
            words.append(f"{sound}/{length}")
        bars.append(" ".join(words) + " |\n")
    return "".join(bars)


def digest(path):
    total = hashlib.sha256()
    with open(path, "rb") as file:
        while piece := file.read(1 << 20):
            total.update(piece)
    return total.hexdigest()[:16]


def run(finger, *options):
    """Returns the digest of the report."""
    Path("machine").write_text(STANDARD.replace("finger 1000", f"finger {finger}"))
    with open("report", "wb") as report:
        start = time.monotonic()
        done = subprocess.run([os.environ["PROGRAM"], "machine", "score", *options], stdout=report)
    print(f"finger {finger}", *options, f"took {time.monotonic() - start:.3f} s")
    assert done.returncode == 1, done.returncode
    return digest("report")


Path("score").write_text(f"tempo 120\n{voice(1800, G4, A6)}voice\n{voice(1800, G3, A5)}")
found = [run(1000, "--audio", "a.wav", "--chart", "c.svg"), run(300), run(100)]
found += [digest("a.wav"), digest("c.svg")]
os.remove("a.wav")
assert found == [
    "596e6f55b6222a11",
    "0991504a793a5490",
    "5f3b2eaf1de97d7a",
    "e9ee460a1fd7fde0",
    "3fd9188489e23a73",
], found
