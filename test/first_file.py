#!/usr/bin/env python3
# Tries --first on large volumes: the rules, the last line and the time.
import itertools
import random

from aged import aged_volume
from program import defrag, timed_defrag, write
from replay import check

# The largest file on an aged volume is made whole, even by a budget that has little to spare.
with open("aged", "w") as volume:
    volume.write(aged_volume(100_000))
LARGEST = "dir47/file63776.dat"
assert check("aged", 300_000, least_saved=90_000, named=LARGEST).endswith(" is whole.\n")
assert defrag("run", "aged", "--budget", 13_000, "--first", LARGEST).endswith(" is whole.\n")

# A plain run makes this file whole, once a large obstacle has been joined somewhere else.
write("sample", defrag("sample", "--files", 2000, "--full", 90))
assert check("sample", 10**9, least_saved=10_000, named="f305").endswith(" is whole.\n")

# One file in 100,000 shuffled pieces, among 20,000 pins and 400 free blocks.
rng = random.Random(1)
sizes = [rng.randint(1, 16) for _ in range(100_000)] + [1] * 20_400
order = rng.sample(range(len(sizes)), len(sizes))
ends = dict(zip(order, itertools.accumulate(sizes[piece] for piece in order)))
words = [f"{ends[piece] - size}-{ends[piece] - 1}" for piece, size in enumerate(sizes)]
with open("hemmed", "w") as volume:
    volume.write(f"blocks {sum(sizes)}\nfile big {' '.join(words[:100_000])}\n")
    volume.write(f"pin {' '.join(words[100_400:])}\n")
assert check("hemmed", 100_000, least_saved=7_700, named="big").endswith(" fragments.\n")


def seconds(*options):
    return timed_defrag("run", "hemmed", "--budget", 10**9, *options)[1]


# Its passes go on saving a few seeks each for a long time.
assert seconds("--first", "big") < 5 * seconds() + 5
