#!/usr/bin/env python3
"""Checks that the WAV has a stroke just where the chart has one, and is as long as the chart."""
import array
import os
import re
import subprocess
import wave

TEMPO = 40  # Slow enough for each stroke to stand out from the ring of the one before.
SWUNG = [0, 0.3, 0.5, 0.8]
RATE = 44100
BARS = 8

with open("song", "w") as song:
    song.write(f"""
        tempo {TEMPO}
        swing 60 sixteenths
        foot-limit 400
        hat   xx xx xx xx
        snare . X . X..x
        kick  x..x x .x ..
        section Verse, 2 bars, energy 2
        section Lift, 4 bars, energy 3
        section Chorus, 2 bars, energy 4
    """)
chart = subprocess.run(
    [os.environ["PROGRAM"], "song", "-o", "out.wav"], check=True, stdout=subprocess.PIPE, text=True
).stdout
assert "x..! x..." in chart, "the song is meant to have a dropped kick, which has to be silent"
assert "Bars 4-5" in chart, "the song is meant to have bars that are drawn once for several"

printed = set()
for line in chart.splitlines():
    if heading := re.match(r"  Bars? ([-\d, ]+)", line):
        runs = [run.split("-") for run in heading[1].split(", ")]
        bars = [bar for run in runs for bar in range(int(run[0]) - 1, int(run[-1]))]
    elif re.match(r"    [a-z]", line):
        sticking = "".join(line.split()[5:])
        steps = [step for step, side in enumerate(sticking) if side != "."]
        printed |= {(bar, step) for bar in bars for step in steps}

with wave.open("out.wav") as sound:
    assert (sound.getnchannels(), sound.getsampwidth(), sound.getframerate()) == (2, 2, RATE)
    left = array.array("h", sound.readframes(sound.getnframes()))[::2]
assert len(left) == (BARS * 4 * 60 // TEMPO + 3) * RATE


def brightness(start, end):
    """Measures high frequencies, which a new stroke has and a ringing tom doesn't."""
    return sum((left[at] - left[at - 1]) ** 2 for at in range(max(start, 1), end))


heard = set()
for bar in range(BARS):
    for step in range(16):
        frame = round((bar * 4 + step // 4 + SWUNG[step % 4]) * 60 / TEMPO * RATE)
        if brightness(frame, frame + 200) > 2 * brightness(frame - 200, frame) + 1000:
            heard.add((bar, step))
assert heard == printed, f"unheard: {sorted(printed - heard)}, unprinted: {sorted(heard - printed)}"
