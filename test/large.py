#!/usr/bin/env python3
# Runs the built program on large volumes, and replays its moves.
import random

from program import defrag, write
from replay import replay

write("many", defrag("sample", "--files", 100_000, "--full", 85, "--pinned", 2))
result = replay("many", budget=1_000_000)
assert result.seeks >= 280_000, result

# One file in 200,000 shuffled pieces, with a single free block to work in.
order = list(range(200_000))
random.Random(1).shuffle(order)
write("tight", f"blocks {len(order) + 1}\nfile shuffled {' '.join(map(str, order))}\n")
result = replay("tight", budget=1_000_000)
assert result.seeks >= 199_000, result
