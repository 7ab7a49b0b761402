# Makes up an aged volume that's 95% full, with a pinned swap area and some bad blocks. Most files
# are small and whole, a third are fragmented, and a few are in a thousand pieces or so.
#
#   python3 test/aged.py > aged.txt
import random
import sys

FILE_COUNT = 100_000
HOLE, PINNED = -1, -2


def aged_volume():
    rng = random.Random(1)

    def small():
        return 1 + rng.randrange(2 << rng.randrange(5))

    files, stretches = [], []
    for file in range(FILE_COUNT):
        kind = rng.random()
        if kind < 0.0008:
            sizes = [rng.randint(1, 8) for _ in range(rng.randint(600, 1400))]
        elif kind < 0.334:
            sizes = [small() for _ in range(2 + min(int(rng.expovariate(1 / 5.2)), 60))]
        elif rng.random() < 0.985:
            sizes = [1 + int(rng.expovariate(1 / 4))]
        else:
            sizes = [rng.randint(20, 250)]
        files.append([None] * len(sizes))
        stretches += [(file, index, size) for index, size in enumerate(sizes)]

    free = sum(size for _, _, size in stretches) * 5 // 95
    while free > 0:
        size = min(free, small())
        stretches.append((HOLE, 0, size))
        free -= size
    stretches += [(PINNED, 0, rng.choice([1, 1, 1, 2, 4])) for _ in range(300)]
    rng.shuffle(stretches)
    stretches.insert(len(stretches) // 3, (PINNED, 0, 65536))

    block, pins = 0, []
    for file, index, size in stretches:
        word = str(block) if size == 1 else f"{block}-{block + size - 1}"
        if file == PINNED:
            pins.append(f"pin {word}\n")
        elif file != HOLE:
            files[file][index] = word
        block += size

    lines = [f"file dir{n % 97}/file{n}.dat {' '.join(words)}\n" for n, words in enumerate(files)]
    return f"blocks {block}\n" + "".join(lines + pins)


if __name__ == "__main__":
    sys.stdout.write(aged_volume())
