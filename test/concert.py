#!/usr/bin/env python3
# Times the built program on an hour of duets, and checks every byte that it writes against the
# digests of what the plain versions (src/plain_*) write. Then it tries other numbers of cores.
import hashlib
import os
import subprocess
import time
from pathlib import Path

STANDARD = (Path(__file__).resolve().parent.parent / "examples/standard.machine").read_text()
NAMES = "C C# D Eb E F F# G Ab A Bb B".split()
BEATS = [[4]] * 4 + [[8, 8]] * 4 + [[16, 16, 16, 16]] + [[8, 16, 16]] * 2
STEPS = [-5, -4, -3, -2, -2, -2, -1, -1, 1, 1, 2, 2, 2, 3, 4, 5]
G3, G4, A5, A6 = 55, 67, 81, 93

seed = 1


def pick(choices):
    """Python's own generator may change from one version to the next."""
    global seed
    seed = (seed * 6364136223846793005 + 1442695040888963407) % 2**64
    return choices[(seed >> 33) % len(choices)]


def name(pitch):
    return f"{NAMES[pitch % 12]}{pitch // 12 - 1}"


def voice(bar_count, low, high):
    pitch, bars = (low + high) // 2, []
    for _ in range(bar_count):
        words = [pick("pp p mp mf f ff".split())] if pick(range(4)) == 0 else []
        for length in [length for _ in range(4) for length in pick(BEATS)]:
            last, step = pitch, pick(STEPS)
            pitch += step if low <= pitch + step <= high else -step
            sound, chance = name(pitch), pick(range(100))
            if chance < 4 and pitch + 9 <= A6:
                sound += "+" + name(pitch + pick([3, 4, 5, 7, 8, 9]))
            elif chance < 7:
                sound = f"{name(last)}~{sound}"
            words.append(f"{sound}/{length}")
        bars.append(" ".join(words) + " |\n")
    return "".join(bars)


def digest(path):
    total = hashlib.sha256()
    with open(path, "rb") as file:
        while piece := file.read(1 << 20):
            total.update(piece)
    return total.hexdigest()[:16]


def run(cores, finger, *options):
    """Returns the digest of the report."""
    Path("machine").write_text(STANDARD.replace("finger 1000", f"finger {finger}"))
    with open("report", "wb") as report:
        start = time.monotonic()
        done = subprocess.run(
            [os.environ["PROGRAM"], "machine", "score", *options],
            stdout=report,
            env={**os.environ, "STET_CORES": str(cores)},
        )
    print(f"{cores} cores, finger {finger}", *options, f"took {time.monotonic() - start:.3f} s")
    assert done.returncode == 1, done.returncode
    return digest("report")


def write_duets(bar_count):
    upper, lower = voice(bar_count, G4, A6), voice(bar_count, G3, A5)
    Path("score").write_text(f"tempo 120\n{upper}voice\n{lower}")


def all_digests(cores):
    found = [run(cores, 1000, "--audio", "a.wav", "--chart", "c.svg")]
    found += [run(cores, 300), run(cores, 100), digest("a.wav"), digest("c.svg")]
    os.remove("a.wav")
    return found


write_duets(1800)
found = all_digests(os.cpu_count())
assert found == [
    "596e6f55b6222a11",
    "0991504a793a5490",
    "5f3b2eaf1de97d7a",
    "ff2ad6a67b621ca2",
    "3fd9188489e23a73",
], found

# Seven minutes are enough for four legs of the search, 34 chunks of sound and two batches of pages.
write_duets(210)
on_one_core = all_digests(1)
for cores in (2, 3, 4, 13):
    assert all_digests(cores) == on_one_core, cores
