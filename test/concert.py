#!/usr/bin/env python3
# Times the built program on an hour of duets, and checks every byte that it writes against the
# digests of what the plain versions (src/plain_*) write. It fits the machine to that hour.
# Then it tries other numbers of cores, also on a tune that only a fit's search gets through.
import hashlib
import math
import os
import re
from pathlib import Path

from program import STANDARD, run

NAMES = "C C# D Eb E F F# G Ab A Bb B".split()
BEATS = [[4]] * 4 + [[8, 8]] * 4 + [[16, 16, 16, 16]] + [[8, 16, 16]] * 2
STEPS = [-5, -4, -3, -2, -2, -2, -1, -1, 1, 1, 2, 2, 2, 3, 4, 5]
G3, G4, A5, A6 = 55, 67, 81, 93
STUDY = "f" + " E5/8 F#5 G5" * 8 + " mf A4/4 B4 C5 D5 mp D4 E4 F#4 G4 p G3 A3 B3 C4 |\n"

seed = 1


def pick(choices):
    """Python's own generator may change from one version to the next."""
    global seed
    seed = (seed * 6364136223846793005 + 1442695040888963407) % 2**64
    return choices[(seed >> 33) % len(choices)]


def name(pitch):
    return f"{NAMES[pitch % 12]}{pitch // 12 - 1}"


def voice(bar_count, low, high):
    pitch, bars = (low + high) // 2, []
    for _ in range(bar_count):
        words = [pick("pp p mp mf f ff".split())] if pick(range(4)) == 0 else []
        for length in [length for _ in range(4) for length in pick(BEATS)]:
            last, step = pitch, pick(STEPS)
            pitch += step if low <= pitch + step <= high else -step
            sound, chance = name(pitch), pick(range(100))
            if chance < 4 and pitch + 9 <= A6:
                sound += "+" + name(pitch + pick([3, 4, 5, 7, 8, 9]))
            elif chance < 7:
                sound = f"{name(last)}~{sound}"
            words.append(f"{sound}/{length}")
        bars.append(" ".join(words) + " |\n")
    return "".join(bars)


def digest(path):
    total = hashlib.sha256()
    with open(path, "rb") as file:
        while piece := file.read(1 << 20):
            total.update(piece)
    return total.hexdigest()[:16]


def report_digest(cores, finger, *options):
    machine = STANDARD.replace("finger 1000", f"finger {finger}")
    report = run(machine, "score", *options, exit_code=1, cores=cores, time_limit=math.inf)
    return hashlib.sha256(report.encode()).hexdigest()[:16]


def write_duets(bar_count):
    upper, lower = voice(bar_count, G4, A6), voice(bar_count, G3, A5)
    Path("score").write_text(f"tempo 120\n{upper}voice\n{lower}")


def all_digests(cores):
    found = [report_digest(cores, 1000, "--audio", "a.wav", "--chart", "c.svg")]
    found += [report_digest(cores, 300), report_digest(cores, 100)]
    found += [digest("a.wav"), digest("c.svg")]
    os.remove("a.wav")
    return found


def check_verdict(finger, spin, pace, is_playable):
    machine = STANDARD.replace("finger 1000", f"finger {finger}").replace("spin 4000", f"spin {spin}")
    report = run(machine, "plain", "--pace", str(pace), exit_code=0 if is_playable else 1)
    assert report.startswith("Playable as written:" if is_playable else "Not playable as written:")


def check_fits():
    """One of the hour's chords stops it, so it's also fitted without them."""
    Path("plain").write_text(re.sub(r"\+[A-G][#b]?\d", "", Path("score").read_text()))
    lines = run(STANDARD, "score", "plain", "--fit", "finger,spin", exit_code=1).splitlines()
    assert lines[0] == "score: no finger will do, stopped by Bb3 at 0:25.250, bar 13, line 1815"
    finger = int(lines[2].removeprefix("1 of 2 tunes: finger "))
    spin = int(lines[4].removeprefix("1 of 2 tunes: spin "))
    check_verdict(finger, spin, 100, is_playable=True)
    check_verdict(finger - 1, 1_000_000, 100, is_playable=False)
    check_verdict(finger, spin - 1, 100, is_playable=False)
    line = run(STANDARD, "plain", "--fit", "pace", exit_code=0)
    pace = int(re.match(r"plain: pace (\d+), set by", line)[1])
    check_verdict(1000, 4000, pace, is_playable=True)
    check_verdict(1000, 4000, pace + 1, is_playable=False)


def play_study(count, cores, *options):
    """At this spin, the search for the best plan leaves notes out by itself."""
    Path("study").write_text(STUDY * count)
    report = run(STANDARD.replace("spin 4000", "spin 1"), "study", *options, exit_code=0, cores=cores)
    assert report.startswith(f"Playable as written: {36 * count:,} notes"), report[:100]
    return report


def gap_digests(cores):
    report = report_digest(cores, 1000, "--gap", "40", "--audio", "a.wav", "--chart", "c.svg")
    return report, digest("a.wav"), digest("c.svg")


def check_gap():
    """No gap changes how many notes are left out, and a gap of 0 changes nothing."""
    reports = [run(STANDARD, "score", "--gap", gap, exit_code=1) for gap in ("0", "40", "1000")]
    verdicts = {report.splitlines()[0] for report in reports}
    assert len(verdicts) == 1, verdicts
    assert report_digest(os.cpu_count(), 300, "--gap", "0") == report_digest(os.cpu_count(), 300)


def study_digests(cores):
    report = play_study(40, cores, "--audio", "a.wav", "--chart", "c.svg")
    return report, digest("a.wav"), digest("c.svg")


write_duets(1800)
found = all_digests(os.cpu_count())
assert found == [
    "596e6f55b6222a11",
    "0991504a793a5490",
    "5f3b2eaf1de97d7a",
    "816b3b276e4ffbf8",
    "3fd9188489e23a73",
], found
check_gap()
check_fits()
play_study(1000, os.cpu_count(), "--width", "50")
play_study(1000, os.cpu_count(), "--width", "50", "--gap", "40")

# Seven minutes are enough for four legs of the search, 34 chunks of sound and two batches of pages.
write_duets(210)
on_one_core = all_digests(1), study_digests(1)
for cores in (2, 3, 4, 13):
    assert (all_digests(cores), study_digests(cores)) == on_one_core, cores
assert gap_digests(1) == gap_digests(3)
