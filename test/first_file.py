#!/usr/bin/env python3
# Tries --first on a sample and on one huge file: the rules, the last line and the time.
import itertools
import random

from program import defrag, timed_defrag, write
from replay import replay

# A plain run makes this file whole, once a large obstacle has been joined somewhere else.
write("sample", defrag("sample", "--files", 2000, "--full", 90))
result = replay("sample", 10**9, named="f305")
assert result.seeks >= 10_000 and result.report.endswith(" is whole.\n"), result

# One file in 100,000 shuffled pieces, among 20,000 pins and 400 free blocks.
rng = random.Random(1)
sizes = [rng.randint(1, 16) for _ in range(100_000)] + [1] * 20_400
order = rng.sample(range(len(sizes)), len(sizes))
ends = dict(zip(order, itertools.accumulate(sizes[piece] for piece in order)))
words = [f"{ends[piece] - size}-{ends[piece] - 1}" for piece, size in enumerate(sizes)]
with open("hemmed", "w") as volume:
    volume.write(f"blocks {sum(sizes)}\nfile big {' '.join(words[:100_000])}\n")
    volume.write(f"pin {' '.join(words[100_400:])}\n")
result = replay("hemmed", 100_000, named="big")
assert result.seeks >= 7_700 and result.report.endswith(" fragments.\n"), result


def seconds(*options):
    return timed_defrag("run", "hemmed", "--budget", 10**9, *options)[1]


# Its passes go on saving a few seeks each for a long time.
assert seconds("--first", "big") < 5 * seconds() + 5
