# Reviews

## 2027-01-07, at 95afe8a
One bug was found. No run lost a file's data, moved a pin, passed its budget or printed a false count.

### What was tried
- 30,000 random volumes, with and without `--first` and `--reads`, and budgets from 0 to 2^56. Their moves were replayed on a separate model, and checked against `--out`, the copies reported and the last line. Twelve met the bug below, and the rest kept every rule for moves.
- 20,000 more, to see that equal counts change no move, and nor does naming a file with 0 reads.
- `--first` for each of the 82 largest files on test/aged.py's volume. All became whole with a budget of twice their size.
- Time: 100,000 files at 98% and 99% full with counts up to a billion to one, named files of up to 200,000 pieces or 5 million blocks, and a million files with every option. None took over 7 seconds. A two-block file on an empty disk of 2 billion blocks took 9 with `--first`, and 1 without.
- Odd names, links, pipes and redirections, a saved volume cut at every byte, the program piped into itself, four runs saving in place at once, and 1, 2 and 4 cores.

### Bug: `--first` with `--reads` and a very large budget panics
With README.md's disk.txt:

    printf '10000 photo\n1 notes\n' > reads.txt
    ./defrag run disk.txt --budget 1000000000000000 --reads reads.txt --first photo --out after.txt

**The right answer** is exit code 0, a saved volume, and a report that ends with `Extra seeks in 10,001 reads: 20,002 before, 0 after.` and `photo is whole.` The budget and the counts are allowed, a huge budget is the only way to ask for no limit, and the ticket says that `--first` can be used with any other option. A tenth of that budget gives this answer, with 11 copies.

**The program** prints `stopped: Overflow at src/prices.stet:99`, exits with 101, and saves nothing.

It also panics with `900 log` and `1 notes`, `--first log` and the largest budget, 72057594037927936. So it does with `1000000000 photo` and `1 notes`, `--first photo` and a budget of 9999999999. The run above succeeds without `--first`, without `--reads`, or with `2 notes`.

### For the owner to decide
These fall in gaps that README.md or NOTES.md names, or just outside a rule.
1. **Naming a file can leave it worse off, even with budget to spare.** On `sample --files 2000 --full 90` with a budget of 1,000,000,000, a plain run makes f305 whole. With `--first f305` it ends in 2 fragments, since it needs one block of an obstacle that's larger than itself. That happens to 6 of the 2,000 files there, while 88 are whole only if they're named. Should the named file be allowed to shift large obstacles?
2. **The named file can be left in pieces when a second run would join it.** Take `blocks 32`, `file a 2-5 7-13`, `file b 14-22` and `file c 23-31 0-1`. With `--first c` and a budget of 1,000,000,000, the run makes 4 copies and says `c still has 2 fragments.` The same command on the saved volume makes it whole. Should the wide search be tried again at the end?
3. **A named file with 0 reads isn't joined,** and the report doesn't say why. This is NOTES.md's open question.
4. **Counts that come through a pipe aren't protected.** `cat reads.txt | ./defrag run disk.txt -b 3 --reads /dev/stdin --moves reads.txt` exits with 0, and leaves only the moves in reads.txt. The same slip is refused for a volume. Also, a mistake in the options is still written to the file of reads, as with `-b x --reads reads.txt 2>> reads.txt`.
5. **One pipe for both inputs gives no warning.** `cat disk.txt | ./defrag run - -b 3 --reads /dev/stdin` finds 0 reads, moves nothing and exits with 0. NOTES.md says that they can't share a pipe. Should it be refused?
