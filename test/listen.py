#!/usr/bin/env python3
"""Checks the built program's audio with another WAV reader, and measures its pitch and loudness."""
import array
import io
import math
import wave
from pathlib import Path

from harness import output_of

RATE = 48000


def left_channel(shelf, score):
    Path("shelf").write_text(shelf)
    Path("score").write_text(score)
    output = output_of("score --shelf shelf --audio -")
    with wave.open(io.BytesIO(output)) as audio:
        assert audio.getparams()[:3] == (2, 2, RATE)
        assert len(output) == 44 + 4 * audio.getnframes(), "the report leaked into the audio"
        return array.array("h", audio.readframes(audio.getnframes()))[::2]


def level(samples):
    return math.sqrt(sum(sample * sample for sample in samples) / len(samples))


def share_at(samples, hertz):
    """The share of the samples' power that's at this frequency."""
    turn = math.tau * hertz / RATE
    total = sum(x * complex(math.cos(turn * n), math.sin(turn * n)) for n, x in enumerate(samples))
    return 2 * (abs(total) / len(samples) / level(samples)) ** 2


for kind in ["floppy", "disc", "scanner", "printer"]:
    for name, hertz in [("A2", 110), ("A4", 440), ("A6", 1760)]:
        score = f"tempo 60\na: mf {name} r pp {name}"
        samples = left_channel(f"m {kind} C1 C8 9999 50", score)
        loud, rest, soft = (samples[second * RATE + RATE // 2 :][: RATE // 10] for second in range(3))
        shares = [share_at(loud, harmonic) for harmonic in range(hertz, 12000, hertz)]
        assert sum(shares) > 0.99, f"{kind} {name} is out of tune: {sum(shares)}"
        assert sum(shares[::2]) > 0.1, f"{kind} {name} sounds an octave too high"
        assert level(rest) == 0, f"{kind} sounds during a rest"
        assert level(loud) > 2 * level(soft) > 400, f"{kind} {name}: {level(loud)}, {level(soft)}"
