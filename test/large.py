#!/usr/bin/env python3
# Runs the built program on large volumes, and replays its list of moves on a disk that shares no
# code with it. The time limit is loose, and is there to catch planning that has gone quadratic.
import os
import random
import subprocess


def defrag(*arguments):
    command = [os.environ["PROGRAM"], *map(str, arguments)]
    return subprocess.run(command, check=True, capture_output=True, timeout=60).stdout.decode()


def blocks_of(word):
    first, _, last = word.partition("-")
    return range(int(first), int(last or first) + 1)


# Returns the disk, with a different number in each file's each block, and the files and the pins.
def load(path):
    files, pins, stamp = {}, set(), 0
    for line in open(path):
        keyword, *words = line.split()
        if keyword == "blocks":
            disk = [None] * int(words[0])
        elif keyword == "pin":
            pins.update(block for word in words for block in blocks_of(word))
        elif keyword not in ["begin", "end"]:
            blocks = [block for word in words[1:] for block in blocks_of(word)]
            files[words[0]] = len(blocks)
            for block in blocks:
                disk[block] = stamp
                stamp += 1
            stamp += 1  # So that one file never seems to carry on into the next.
    return disk, files, pins


def count_fragments(disk):
    pairs = zip([None] + disk, disk)
    return sum(stamp is not None and previous != stamp - 1 for previous, stamp in pairs)


def neighbors_in_order(disk, block):
    before = block > 0 and disk[block - 1] == disk[block] - 1
    after = block + 1 < len(disk) and disk[block + 1] == disk[block] + 1
    return before + after


def check(path, budget, least_saved):
    report = defrag("run", path, "--budget", budget, "--out", "after", "--moves", "moves")
    disk, files, pins = load(path)
    before = count_fragments(disk)

    copies = 0
    for group in open("moves").read().split("group ")[1:]:
        saved = 0
        for line in group.splitlines()[1:]:
            _, sources, _, targets = line.split()
            for source, target in zip(blocks_of(sources), blocks_of(targets)):
                assert disk[source] is not None and disk[target] is None, line
                assert source not in pins and target not in pins, line
                saved -= neighbors_in_order(disk, source)
                disk[source], disk[target] = None, disk[source]
                saved += neighbors_in_order(disk, target)
                copies += 1
        assert saved > 0, group

    after = count_fragments(disk)
    assert copies <= budget
    assert load("after") == (disk, files, pins)
    assert f"Before: {before:,} fragment" in report and f"After: {after:,} fragment" in report
    assert f"Saved {before - after:,} seeks with {copies:,} block copies" in report
    assert before - after >= least_saved, report


with open("many", "w") as volume:
    volume.write(defrag("sample", "--files", 100_000, "--full", 85, "--pinned", 2))
check("many", budget=1_000_000, least_saved=280_000)

# One file in 200,000 shuffled pieces, with a single free block to work in.
order = list(range(200_000))
random.Random(1).shuffle(order)
with open("tight", "w") as volume:
    volume.write(f"blocks {len(order) + 1}\nfile shuffled {' '.join(map(str, order))}\n")
check("tight", budget=1_000_000, least_saved=199_000)
