#!/usr/bin/env python3
# Reads the built program's files with Python's own parsers, and times it on long tunes.
import array
import cmath
import os
import random
import wave
from pathlib import Path
from xml.etree import ElementTree

from program import STANDARD, run

NAMES = "C C# D Eb E F F# G Ab A Bb B".split()


def wander(count, low, high):
    pitch, notes = (low + high) // 2, []
    for _ in range(count):
        pitch = min(high, max(low, pitch + random.randint(-5, 5)))
        notes.append(f"{NAMES[pitch % 12]}{pitch // 12 - 1}")
    return " ".join(notes)


def strongest_hertz(samples, rate):
    def strength(hertz):
        turn = -2j * cmath.pi * hertz / rate
        return abs(sum(sample * cmath.exp(turn * at) for at, sample in enumerate(samples)))

    return max(range(200, 1000, 10), key=strength)


random.seed(1)

Path("note").write_text("A4/2")
run(STANDARD, "note", "--audio", "a.wav", exit_code=0)
with wave.open("a.wav") as audio:
    assert (audio.getnchannels(), audio.getsampwidth(), audio.getframerate()) == (1, 2, 48000)
    samples = array.array("h", audio.readframes(audio.getnframes()))
    assert os.path.getsize("a.wav") == 44 + 2 * len(samples) == 44 + 2 * audio.getnframes()
assert strongest_hertz(samples[24000:28800], 48000) == 440

# Ten minutes in which all four strings are always sounding, which is the most work there can be.
# The sound should be made at least ten times as fast as it plays.
Path("quartet").write_text(" voice ".join(wander(1200, low, low + 12) for low in (55, 62, 69, 76)))
run(STANDARD, "quartet", "--audio", "a.wav", "--chart", "c.svg", exit_code=0, time_limit=60)
with wave.open("a.wav") as audio:
    assert 600 < audio.getnframes() / 48000 < 602
bows = [shape for shape in ElementTree.parse("c.svg").iter() if shape.get("class") == "bow"]
assert len(bows) == 4800 + 1  # The legend has one too.

# Slow carriages make the search keep many plans at once.
slow = STANDARD.replace("finger 1000", "finger 100")
Path("wandering").write_text("tempo 150 r/16 " + wander(100_000, 55, 95))
report = run(slow, "wandering", exit_code=1, time_limit=60)
assert report.startswith("Not playable as written: 100,000 notes")

# At the slowest speeds, each note is in the way of thousands.
Path("trill").write_text("E5/16 F#5 " * 50_000)
report = run(STANDARD, "trill", "--fit", "finger,spin,drop,wheel", exit_code=0, time_limit=60)
assert report.startswith("trill: finger 1\ntrill: spin 1\n")
