#!/usr/bin/env python3
# Checks the owner's targets for --reads, on files whose reads fall off with their rank.
from program import defrag, write
from replay import replay

write("sample", defrag("sample", "--files", 100_000))
counts = [100_000 // rank for rank in range(1, 100_001)]
for budget, least_share in [(10_000, 0.50), (100_000, 0.67), (1_000_000, 0.82)]:
    result = replay("sample", budget, counts)
    assert result.share_of_extra_seeks >= least_share, result
