#!/usr/bin/env python3
# Tries --first on an aged volume, with budgets that are too small to finish the file, or only just
# large enough.
from aged import aged_volume
from replay import defrag

with open("aged", "w") as volume:
    volume.write(aged_volume(100_000))


def fragments_left(path, name, budget, *options):
    words = defrag("run", path, "--budget", budget, "--first", name, *options).split()
    return 1 if words[-1] == "whole." else int(words[-2].replace(",", ""))


# The owner's targets. The first three are a tenth over what four chained runs left.
for budget, most in [(6_000, 369), (8_000, 199), (10_000, 140), (12_000, 12), (13_000, 1)]:
    left = fragments_left("aged", "dir57/file95699.dat", budget)
    assert left <= most, (budget, left)
