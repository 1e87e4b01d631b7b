#!/usr/bin/env python3
# Reads the built program's files with Python's own parsers, and times it on long tunes.
import array
import cmath
import os
import random
import subprocess
import time
import wave
from pathlib import Path
from xml.etree import ElementTree

EXAMPLES = Path(__file__).resolve().parent.parent / "examples"
STANDARD = (EXAMPLES / "standard.machine").read_text()
NAMES = "C C# D Eb E F F# G Ab A Bb B".split()


def run(machine, score, exit_code, *options):
    """Returns the report, and the seconds that it took."""
    Path("machine").write_text(machine)
    Path("score").write_text(score)
    start = time.monotonic()
    done = subprocess.run(
        [os.environ["PROGRAM"], "machine", "score", *options], capture_output=True, text=True
    )
    assert (done.returncode, done.stderr) == (exit_code, ""), (done.returncode, done.stderr)
    return done.stdout, time.monotonic() - start


def wander(count, low, high):
    pitch, notes = (low + high) // 2, []
    for _ in range(count):
        pitch = min(high, max(low, pitch + random.randint(-5, 5)))
        notes.append(f"{NAMES[pitch % 12]}{pitch // 12 - 1}")
    return " ".join(notes)


def strongest_hertz(samples, rate):
    def strength(hertz):
        turn = -2j * cmath.pi * hertz / rate
        return abs(sum(sample * cmath.exp(turn * at) for at, sample in enumerate(samples)))

    return max(range(200, 1000, 10), key=strength)


random.seed(1)

run(STANDARD, "A4/2", 0, "--audio", "a.wav")
with wave.open("a.wav") as audio:
    assert (audio.getnchannels(), audio.getsampwidth(), audio.getframerate()) == (1, 2, 48000)
    samples = array.array("h", audio.readframes(audio.getnframes()))
    assert os.path.getsize("a.wav") == 44 + 2 * len(samples) == 44 + 2 * audio.getnframes()
assert strongest_hertz(samples[24000:28800], 48000) == 440

# Ten minutes in which all four strings are always sounding, which is the most work there can be.
quartet = " voice ".join(wander(1200, low, low + 12) for low in (55, 62, 69, 76))
_, seconds = run(STANDARD, quartet, 0, "--audio", "a.wav", "--chart", "c.svg")
print(f"ten minutes of four strings took {seconds:.1f} s")
assert seconds < 60, "the sound should be made at least ten times as fast as it plays"
with wave.open("a.wav") as audio:
    assert 600 < audio.getnframes() / 48000 < 602
bows = [shape for shape in ElementTree.parse("c.svg").iter() if shape.get("class") == "bow"]
assert len(bows) == 4800 + 1  # The legend has one too.

# Slow carriages make the search keep many plans at once.
slow = STANDARD.replace("finger 1000", "finger 100")
report, seconds = run(slow, "tempo 150 r/16 " + wander(100_000, 55, 95), 1)
print(f"100,000 notes on a slow violin took {seconds:.1f} s")
assert report.startswith("Not playable as written: 100,000 notes") and seconds < 60

# At the slowest speeds, each note is in the way of thousands.
report, seconds = run(STANDARD, "E5/16 F#5 " * 50_000, 0, "--fit", "finger,spin,drop,wheel")
print(f"fitting a trill of 100,000 notes took {seconds:.1f} s")
assert report.startswith("score: finger 1\nscore: spin 1\n") and seconds < 60
