#!/usr/bin/env python3
# Checks that one read each changes no move, and that uneven counts don't make planning much slower.
import random

from program import defrag, save_reads, timed_defrag, write

write("sample", defrag("sample", "--files", 100_000))
ranks = range(1, 100_001)


def moves_and_seconds(budget, *options):
    return timed_defrag("run", "sample", "--budget", budget, "--moves", "/dev/stdout", *options)


rng = random.Random(1)
UNEVEN = [
    [10**9 if rank <= 30 else 1 for rank in ranks],
    [int(10 ** rng.uniform(0, 9)) for _ in ranks],
    [rng.randrange(10**9) for _ in ranks],
]
for budget in [7, 100_000, 10**9]:
    moves, seconds = moves_and_seconds(budget)
    save_reads([1] * len(ranks))
    assert moves_and_seconds(budget, "--reads", "reads")[0] == moves, budget
    for counts in UNEVEN:
        save_reads(counts)
        assert moves_and_seconds(budget, "--reads", "reads")[1] < 5 * seconds + 5, budget
