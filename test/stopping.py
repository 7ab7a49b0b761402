#!/usr/bin/env python3
# Tries volumes on which a pass that saves very little can open the way to many more joins.
import re

from program import defrag, save_reads


# Each file's first piece lies just before the next file's, and so does its second.
def save_staircase(file_count, free):
    half, start = file_count * (file_count + 1) // 2, 0
    with open("stairs", "w") as volume:
        volume.write(f"blocks {2 * half + free}\n")
        for size in range(1, file_count + 1):
            last = start + size - 1
            volume.write(f"file f{size} {start}-{last} {half + start}-{half + last}\n")
            start += size


def seeks_and_copies(path, budget, *options):
    report = defrag("run", path, "--budget", budget, *options).replace(",", "")
    return tuple(map(int, re.search(r"Saved (\d+) seeks? with (\d+)", report).groups()))


# The owner's target. A budget of 1,000,000,000 saves far less here, since its dearer joins come
# first and use up the only room.
save_staircase(2000, free=10)
seeks, _ = seeks_and_copies("stairs", 1_000_000)
assert seeks >= 900, seeks

# Whatever the shape, the budget or the reads, a second run has next to nothing to gain.
for file_count, free in [(1000, 10), (1500, 7), (2000, 10), (2000, 30), (3000, 10)]:
    save_staircase(file_count, free)
    save_reads([1 + file % 3 for file in range(file_count)])
    for budget in [300_000, 1_000_000, 10**7, 10**9]:
        for options in [[], ["--reads", "reads"], ["--first", "f9"]]:
            seeks, copies = seeks_and_copies("stairs", budget, "--out", "after", *options)
            more, _ = seeks_and_copies("after", budget - copies, *options)
            assert more <= seeks // 100, (file_count, free, budget, options, seeks, more)
