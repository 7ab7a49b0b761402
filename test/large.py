#!/usr/bin/env python3
# Runs the built program on large volumes, and replays its moves.
import random

from program import defrag, save_reads, timed_defrag, write
from replay import replay

write("many", defrag("sample", "--files", 100_000, "--full", 85, "--pinned", 2))
result = replay("many", budget=1_000_000)
assert result.seeks >= 280_000, result

# One file in 200,000 shuffled pieces, with a single free block to work in.
order = list(range(200_000))
random.Random(1).shuffle(order)
write("tight", f"blocks {len(order) + 1}\nfile shuffled {' '.join(map(str, order))}\n")
result = replay("tight", budget=1_000_000)
assert result.seeks >= 199_000, result

# The owner's targets, for files whose reads fall off with their rank.
write("sample", defrag("sample", "--files", 100_000))
ranks = range(1, 100_001)
for budget, least_share in [(10_000, 0.50), (100_000, 0.67), (1_000_000, 0.82)]:
    result = replay("sample", budget, counts=[100_000 // rank for rank in ranks])
    assert result.share_of_extra_seeks >= least_share, result


def moves_and_seconds(budget, *options):
    return timed_defrag("run", "sample", "--budget", budget, "--moves", "/dev/stdout", *options)


# One read each changes no move, and uneven counts don't make planning much slower.
rng = random.Random(1)
UNEVEN = [
    [10**9 if rank <= 30 else 1 for rank in ranks],
    [int(10 ** rng.uniform(0, 9)) for _ in ranks],
    [rng.randrange(10**9) for _ in ranks],
]
for budget in [7, 100_000, 10**9]:
    moves, seconds = moves_and_seconds(budget)
    save_reads([1] * len(ranks))
    assert moves_and_seconds(budget, "--reads", "reads")[0] == moves, budget
    for counts in UNEVEN:
        save_reads(counts)
        assert moves_and_seconds(budget, "--reads", "reads")[1] < 5 * seconds + 5, budget
