#!/usr/bin/env python3
# Tries volumes on which a pass that saves very little can open the way to many more joins.
import re

from replay import defrag


# Each file's first piece lies just before the next file's, and so does its second.
def save_staircase(file_count, free):
    half, start = file_count * (file_count + 1) // 2, 0
    with open("stairs", "w") as volume:
        volume.write(f"blocks {2 * half + free}\n")
        for size in range(1, file_count + 1):
            last = start + size - 1
            volume.write(f"file f{size} {start}-{last} {half + start}-{half + last}\n")
            start += size


def seeks_and_copies(path, budget, *options):
    report = defrag("run", path, "--budget", budget, *options).replace(",", "")
    return tuple(map(int, re.search(r"Saved (\d+) seeks? with (\d+)", report).groups()))


# The owner's target.
save_staircase(2000, free=10)
seeks, _ = seeks_and_copies("stairs", 1_000_000)
assert seeks >= 900, seeks
