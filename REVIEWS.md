# Reviews

## 2027-01-07, at 95afe8a
One bug was found. No run lost a file's data, moved a pin, passed its budget or printed a false count.

### What was tried
- 30,000 random volumes, with and without `--first` and `--reads`, and budgets from 0 to 2^56. Their moves were replayed on a separate model, and checked against `--out`, the copies reported and the last line. Twelve met the bug below, and the rest kept every rule for moves.
- 20,000 more, to see that equal counts change no move, and nor does naming a file with 0 reads.
- `--first` for each of the 82 largest files on test/aged.py's volume. All became whole with a budget of twice their size.
- Time: 100,000 files at 98% and 99% full with counts up to a billion to one, named files of up to 200,000 pieces or 5 million blocks, and a million files with every option. None took over 7 seconds. A two-block file on an empty disk of 2 billion blocks took 9 with `--first`, and 1 without.
- Odd names, links, pipes and redirections, a saved volume cut at every byte, the program piped into itself, four runs saving in place at once, and 1, 2 and 4 cores.

### Bug: `--first` with `--reads` and a very large budget panics
With README.md's disk.txt:

    printf '10000 photo\n1 notes\n' > reads.txt
    ./defrag run disk.txt --budget 1000000000000000 --reads reads.txt --first photo --out after.txt

**The right answer** is exit code 0, a saved volume, and a report that ends with `Extra seeks in 10,001 reads: 20,002 before, 0 after.` and `photo is whole.` The budget and the counts are allowed, a huge budget is the only way to ask for no limit, and the ticket says that `--first` can be used with any other option. A tenth of that budget gives this answer, with 11 copies.

**The program** prints `stopped: Overflow at src/prices.stet:99`, exits with 101, and saves nothing.

It also panics with `900 log` and `1 notes`, `--first log` and the largest budget, 72057594037927936. So it does with `1000000000 photo` and `1 notes`, `--first photo` and a budget of 9999999999. The run above succeeds without `--first`, without `--reads`, or with `2 notes`.

### For the owner to decide
These fall in gaps that README.md or NOTES.md names, or just outside a rule.
1. **Naming a file can leave it worse off, even with budget to spare.** On `sample --files 2000 --full 90` with a budget of 1,000,000,000, a plain run makes f305 whole. With `--first f305` it ends in 2 fragments, since it needs one block of an obstacle that's larger than itself. That happens to 6 of the 2,000 files there, while 88 are whole only if they're named. Should the named file be allowed to shift large obstacles?
2. **The named file can be left in pieces when a second run would join it.** Take `blocks 32`, `file a 2-5 7-13`, `file b 14-22` and `file c 23-31 0-1`. With `--first c` and a budget of 1,000,000,000, the run makes 4 copies and says `c still has 2 fragments.` The same command on the saved volume makes it whole. Should the wide search be tried again at the end?
3. **A named file with 0 reads isn't joined,** and the report doesn't say why. This is NOTES.md's open question.
4. **Counts that come through a pipe aren't protected.** `cat reads.txt | ./defrag run disk.txt -b 3 --reads /dev/stdin --moves reads.txt` exits with 0, and leaves only the moves in reads.txt. The same slip is refused for a volume. Also, a mistake in the options is still written to the file of reads, as with `-b x --reads reads.txt 2>> reads.txt`.
5. **One pipe for both inputs gives no warning.** `cat disk.txt | ./defrag run - -b 3 --reads /dev/stdin` finds 0 reads, moves nothing and exits with 0. NOTES.md says that they can't share a pipe. Should it be refused?

## 2027-01-07, a second review, at 6b3e2d5
No new bug was found. The panic above is still there.

### What was tried
- 220,000 random volumes with pieces of up to 4,096 blocks, many of them on either side of 64 and 256, that were shuffled, reversed, interleaved or nearly in order. Budgets went up to a billion, with and without `--first` and `--reads`. None panicked or took over 3 seconds.
- 240,000 small volumes, to see if a run stops while it can still afford to slide a piece into free space beside its neighbor. None did.
- Both maps, scaled or not, and the table's choice and order of files, against a separate model on thousands of volumes.
- Time, on about 780 volumes, nearly all of 100,000 pieces or more: striped and reversed files, sizes with a long tail, a piece of ten million blocks among tiny ones, and as little as one free block. Only the kind in item 2 took over half a minute.
- Block numbers past 100 million and 2^32, comments of several megabytes, and the line number of a mistake anywhere in 100,000 files.
- Four kinds of signal during a run that saves in place, appending to a log, closed and full outputs, odd paths, and odd options for `sample`.

### For the owner to decide
1. **The 1% rule can stop a run far too early, and more budget can save less.** README.md says that a second run "may then gain a little". Take 2,000 files of two pieces each, with 10 free blocks:

       awk 'BEGIN { t = 2001000; print "blocks", 2 * t + 10
         for (i = 1; i <= 2000; i++) { print "file f" i, s+0 "-" s+i-1, t+s "-" t+s+i-1; s += i } }' > disk.txt

   A budget of 1,000,000 saves 74 seeks with 48,301 copies, and stops. A second run on the saved volume, with the 951,699 that were left, saves 872 more. A budget of 1,000,000,000 saves only 17. Volumes from `sample` showed nothing like this. Should a run go on for longer while most of its budget is left, or should the report say that another run may help?
2. **Interleaved files on an almost full disk take a minute and a half.** This makes ten logs that grew in turn, with as many fragments as `sample --files 100000`, and 100 free blocks:

       import random
       rng, files, block = random.Random(1), [[] for _ in range(10)], 0
       for n in range(650000):
           size = rng.randint(1, 32)
           files[n % 10].append(f"{block}-{block + size - 1}")
           block += size
       print("blocks", block + 100)
       for n, words in enumerate(files): print(f"file log{n}", *words)

   With a budget of 1,000,000,000 it takes 88 seconds and 391 million copies, which is 36 for each block. With 10,000 free blocks it takes 4 seconds and 21 million. NOTES.md accepts README.md's times for nearly full disks, but those only pass a minute for pieces of 150 blocks, and these average 16. Is this acceptable too?
3. **`--moves` to a pipe needs memory for the whole list,** which README.md's figures leave out. On `sample --files 100000 --full 98` with a budget of 1,000,000,000, a run takes 45 MB with `--moves FILE`, and 242 MB with `--moves /dev/stdout` into a pipe. That's about 20 bytes for each copy. Should README.md say so?
4. **The report can end up in the list of moves.** With `--out /dev/stdout --moves /dev/stderr > after.txt 2> moves.txt`, the run exits with 0, and the report follows the copies in moves.txt with nothing to mark it. Should it be refused, or written as comments, as it is after a volume?
