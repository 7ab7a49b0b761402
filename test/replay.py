# Runs the built program, and replays its list of moves on a disk that shares no code with it.
import bisect
import collections
import itertools

from program import defrag, read, save_reads


# What a run saved. `share_of_extra_seeks` is None if it had no reads.
Result = collections.namedtuple("Result", "report seeks share_of_extra_seeks")


def blocks_of(word):
    first, _, last = word.partition("-")
    return range(int(first), int(last or first) + 1)


# Each of a file's blocks has a stamp, which is one more than that of the block before it in the
# file. `counts` are the files' reads.
class Disk:
    def __init__(self, path, counts=None):
        self.counts, self.sizes, self.pins, stamp = counts, {}, set(), 0
        for line in read(path).splitlines():
            keyword, *words = line.split()
            if keyword == "blocks":
                self.stamps = [None] * int(words[0])
            elif keyword == "pin":
                self.pins.update(block for word in words for block in blocks_of(word))
            elif keyword not in ["begin", "end"]:
                blocks = [block for word in words[1:] for block in blocks_of(word)]
                self.sizes[words[0]] = len(blocks)
                for block in blocks:
                    self.stamps[block] = stamp
                    stamp += 1
                stamp += 1  # So that one file never seems to carry on into the next.
        self.first_stamps = [0, *itertools.accumulate(size + 1 for size in self.sizes.values())]

    def contents(self):
        return self.stamps, self.sizes, self.pins

    def reads_at(self, stamp):
        return self.counts[bisect.bisect(self.first_stamps, stamp) - 1] if self.counts else 1

    # Returns the stamp that each fragment begins with.
    def fragments(self):
        pairs = zip([None] + self.stamps, self.stamps)
        return [stamp for previous, stamp in pairs if stamp is not None and previous != stamp - 1]

    def fragments_of(self, name):
        index = list(self.sizes).index(name)
        own = range(self.first_stamps[index], self.first_stamps[index + 1])
        return sum(stamp in own for stamp in self.fragments())

    def extra_seeks(self):
        return sum(map(self.reads_at, set(self.fragments()) - set(self.first_stamps)))

    def neighbors_in_order(self, block):
        stamps = self.stamps
        before = block > 0 and stamps[block - 1] == stamps[block] - 1
        after = block + 1 < len(stamps) and stamps[block + 1] == stamps[block] + 1
        return before + after

    # Returns the seeks that this saves, which may be negative.
    def copy(self, source, target):
        stamps = self.stamps
        assert stamps[source] is not None and stamps[target] is None, (source, target)
        assert source not in self.pins and target not in self.pins, (source, target)
        lost = self.neighbors_in_order(source)
        stamps[source], stamps[target] = None, stamps[source]
        return self.neighbors_in_order(target) - lost


# Checks that each group saves a seek and an extra seek, and returns the number of copies.
def make_moves(disk, moves):
    copies = 0
    for group in moves.split("group ")[1:]:
        saved = extra_saved = 0
        for line in group.splitlines()[1:]:
            _, sources, _, targets = line.split()
            for source, target in zip(blocks_of(sources), blocks_of(targets)):
                change = disk.copy(source, target)
                saved += change
                extra_saved += change and change * disk.reads_at(disk.stamps[target])
                copies += 1
        assert saved > 0 and extra_saved > 0, group
    return copies


def check_totals(report, before, after, copies):
    assert f"Before: {before:,} fragment" in report and f"After: {after:,} fragment" in report
    assert f"Saved {before - after:,} seeks with {copies:,} block copies" in report


def check_extra_seeks(report, counts, before, after):
    assert f"in {sum(counts):,} reads: {before:,} before, {after:,} after." in report


def check_last_line(report, named, fragments):
    state = "is whole" if fragments <= 1 else f"still has {fragments:,} fragments"
    assert report.endswith(f"\n{named} {state}.\n"), report


def run_and_save(path, budget, counts, named):
    options = ["--budget", budget, "--out", "after", "--moves", "moves"]
    if named:
        options += ["--first", named]
    if counts:
        save_reads(counts)
        options += ["--reads", "reads"]
    return defrag("run", path, *options)


# Runs the program, and checks its moves, its new volume and its report against the disk.
def replay(path, budget, counts=None, named=None):
    report = run_and_save(path, budget, counts, named)
    disk = Disk(path, counts)
    before, extra_before = len(disk.fragments()), counts and disk.extra_seeks()

    copies = make_moves(disk, read("moves"))
    assert copies <= budget
    assert Disk("after").contents() == disk.contents()

    after, extra_after = len(disk.fragments()), counts and disk.extra_seeks()
    check_totals(report, before, after, copies)
    if counts:
        check_extra_seeks(report, counts, extra_before, extra_after)
    if named:
        check_last_line(report, named, disk.fragments_of(named))
    return Result(report, before - after, counts and (extra_before - extra_after) / extra_before)
