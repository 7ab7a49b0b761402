# Runs the built program, and replays its list of moves on a disk that shares no code with it.
import bisect
import itertools

from program import defrag, save_reads


def blocks_of(word):
    first, _, last = word.partition("-")
    return range(int(first), int(last or first) + 1)


# Returns the disk, with a different number in each file's each block, and the files and the pins.
def load(path):
    files, pins, stamp = {}, set(), 0
    for line in open(path):
        keyword, *words = line.split()
        if keyword == "blocks":
            disk = [None] * int(words[0])
        elif keyword == "pin":
            pins.update(block for word in words for block in blocks_of(word))
        elif keyword not in ["begin", "end"]:
            blocks = [block for word in words[1:] for block in blocks_of(word)]
            files[words[0]] = len(blocks)
            for block in blocks:
                disk[block] = stamp
                stamp += 1
            stamp += 1  # So that one file never seems to carry on into the next.
    return disk, files, pins


def count_fragments(disk):
    pairs = zip([None] + disk, disk)
    return sum(stamp is not None and previous != stamp - 1 for previous, stamp in pairs)


def neighbors_in_order(disk, block):
    before = block > 0 and disk[block - 1] == disk[block] - 1
    after = block + 1 < len(disk) and disk[block + 1] == disk[block] + 1
    return before + after


def count_extra_seeks(disk, firsts, reads_at):
    pairs = zip([None] + disk, disk)
    starts = [stamp for previous, stamp in pairs if stamp is not None and previous != stamp - 1]
    return sum(map(reads_at, set(starts) - set(firsts)))


# `counts` are the reads of the files f1, f2 and so on. With them, `least_saved` is a share of the
# extra seeks, and otherwise it's a number of seeks. Returns the report.
def check(path, budget, least_saved, counts=None, named=None):
    options = ["--budget", budget, "--out", "after", "--moves", "moves"]
    if named:
        options += ["--first", named]
    if counts:
        save_reads(counts)
        options += ["--reads", "reads"]
    report = defrag("run", path, *options)
    disk, files, pins = load(path)
    before = count_fragments(disk)

    firsts = [0, *itertools.accumulate(size + 1 for size in files.values())]

    def reads_at(stamp):
        return counts[bisect.bisect(firsts, stamp) - 1] if counts else 1

    extra_before = count_extra_seeks(disk, firsts, reads_at) if counts else None

    copies = 0
    for group in open("moves").read().split("group ")[1:]:
        saved = extra_saved = 0
        for line in group.splitlines()[1:]:
            _, sources, _, targets = line.split()
            for source, target in zip(blocks_of(sources), blocks_of(targets)):
                assert disk[source] is not None and disk[target] is None, line
                assert source not in pins and target not in pins, line
                change = -neighbors_in_order(disk, source)
                disk[source], disk[target] = None, disk[source]
                change += neighbors_in_order(disk, target)
                saved += change
                extra_saved += change and change * reads_at(disk[target])
                copies += 1
        assert saved > 0 and extra_saved > 0, group

    after = count_fragments(disk)
    assert copies <= budget
    assert load("after") == (disk, files, pins)
    assert f"Before: {before:,} fragment" in report and f"After: {after:,} fragment" in report
    assert f"Saved {before - after:,} seeks with {copies:,} block copies" in report
    if counts:
        extra_after = count_extra_seeks(disk, firsts, reads_at)
        assert f"in {sum(counts):,} reads: {extra_before:,} before, {extra_after:,} after." in report
        assert extra_before - extra_after >= least_saved * extra_before, report
    else:
        assert before - after >= least_saved, report
    if named:
        index = list(files).index(named)
        own = range(firsts[index], firsts[index + 1])
        alone = [stamp if stamp is not None and stamp in own else None for stamp in disk]
        left = count_fragments(alone)
        state = "is whole" if left <= 1 else f"still has {left:,} fragments"
        assert report.endswith(f"\n{named} {state}.\n"), report
    return report
