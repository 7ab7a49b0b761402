#!/usr/bin/env python3
# Tries --first on the aged volume, mostly with budgets that are too small to finish the file, or
# only just large enough.
import random

from aged import aged_volume
from program import defrag, read, write
from replay import blocks_of, replay

write("aged", aged_volume())

# The largest file is made whole, even by a budget that has little to spare.
LARGEST = "dir47/file63776.dat"
result = replay("aged", 300_000, named=LARGEST)
assert result.seeks >= 90_000 and result.report.endswith(" is whole.\n"), result
assert defrag("run", "aged", "--budget", 13_000, "--first", LARGEST).endswith(" is whole.\n")


def fragments_left(path, name, budget, *options):
    words = defrag("run", path, "--budget", budget, "--first", name, *options).split()
    return 1 if words[-1] == "whole." else int(words[-2].replace(",", ""))


# The owner's targets. The first three are a tenth over what four chained runs left.
for budget, most in [(6_000, 369), (8_000, 199), (10_000, 140), (12_000, 12), (13_000, 1)]:
    left = fragments_left("aged", "dir57/file95699.dat", budget)
    assert left <= most, (budget, left)


def left_by_four_runs(name, budget):
    for path in ["aged", "chained", "chained", "chained"]:
        left = fragments_left(path, name, budget // 4, "--out", "chained")
    return left


# Nobody should gain much by splitting a budget by hand. A file takes about twice its size to finish.
large = [words[1:] for words in map(str.split, read("aged").splitlines()) if len(words) > 500]
for name, *pieces in random.Random(1).sample(large, 8):
    size = sum(len(blocks_of(piece)) for piece in pieces)
    for share in [0.5, 1, 1.3, 1.6, 1.9]:
        budget = int(share * size)
        left, by_hand = fragments_left("aged", name, budget), left_by_four_runs(name, budget)
        assert left <= 1.1 * by_hand, (name, budget, left, by_hand)
