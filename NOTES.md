# Notes

## Open questions about the spec
None.

## Rules that must always hold
1. Every file reads the same after any move, even halfway through a group of moves.
2. No more blocks are copied than my budget allows.
3. Pinned blocks stay where they are, and nothing is written over them.
4. Every group of moves leaves the disk with fewer fragments than it found, and no file with more. With `--reads`, it also lowers the total of extra seeks.
5. What I'm shown is exact, and true of the volume that I get: the counts, the reads, the extra seeks and the line about the named file.
6. Whatever `--out` writes, to a file or a pipe, reads back as the volume that the report describes.
7. If a volume that the program wrote is cut at any byte, losing more than its last line break, it's refused and nothing is saved.
8. No output destroys my inputs. A list of moves never replaces a volume, and neither `--out` nor `--moves` replaces a file that begins like my counts. The file of reads is never changed, except by the message for a mistake in the options, if standard error leads there.
9. Planning stays quick with a hundred thousand files.
10. No budget or count that's allowed makes a run crash.

## Other rules

### The volume
- A file's name is one word, and no two files have the same one. A file may have no blocks, and then has no fragments.
- A pin may be on a file's block, or on a block that no file has, such as a bad one.
- `begin` and `end` each stand alone on a line, and only blank lines and comments may come outside them. `--out` and `sample` always write them. A volume may leave out both, but then a cut can't be caught.
- A volume with `begin` and no `end` is said to be "cut short", unless one of its lines is wrong, as it may be after a cut in the middle of one. Then that line is reported.
- One UTF-8 byte-order mark is skipped at the very start of a volume, and none is ever written. `--out` doesn't keep comments.
- The budget and `blocks` may be at most 72,057,594,037,927,936. A larger `blocks` is reported as a missing size.

### The moves
- The same volume and options always give the same moves, on any number of cores.
- A copy only goes to a free block. One is enough, but nothing moves on a disk that's completely full. The blocks in a `copy` line are copied in rising order.
- The budget counts every copy, including those that shift an obstacle. When blocks trade places, one goes by way of a free block, and is copied twice. The ranking counts it once.
- Pieces move whole. So a piece with one pinned block stays where it is, and each obstacle needs a hole that holds all of it.
- A small obstacle is a piece that's no larger than the pieces being joined, taken together.
- A file that can't be joined whole, or only at a high cost for the budget, is joined in parts.
- Of two joins that save as much per block, the cheaper goes first, and then the one that's earlier in the volume. A join whose cost has risen since it was ranked keeps its turn if the rise is an eighth or less.
- A run goes on until a second one, with the rest of the budget and no `--first`, would gain nothing. But so that a crowded disk stays quick, it may stop sooner, after a pass over the files that saves under 1% of the seeks that are left. src/planner.stet has the limit. On `sample --files 100000 --full 98`, that leaves about 200 seeks after 507,000.
- A larger budget may save less, since it makes dearer joins first, and those may use up the only room.

### `--reads`
- Lines with the same name add up, to at most 1,000,000,000. A name that isn't on the volume has that limit too, and is otherwise ignored.
- Spaces, blank lines and comments are as in a volume, so a comment takes a whole line. `5 a # note` is a mistake, and `5 #a` counts reads of the file `#a`.
- A file that isn't listed has 0 reads. Such a file is only moved as an obstacle, even if `--first` names it.
- If every file has the same count, and it isn't 0, the moves are those of a run without `--reads`.
- A busy file that can't be joined doesn't stop the rest.
- A file with no blocks has no extra seeks, though its reads count in the total.
- The volume is read first, so a mistake in it is reported first. If the volume and the reads share one pipe, the run finds 0 reads and exits with 0.

### `--first`
- The name has to match byte for byte, and one that begins with a dash is written as `--first=-x`. One that isn't on the volume saves nothing, and is reported after a mistake in the volume, and before one in the file of reads.
- The named file has the whole budget to draw on, and until its turn is over, other files only move as obstacles. What's left is spent just as a second run would spend it. Naming a file that's whole, has no blocks or has 0 reads changes no move.
- If the budget runs short, the best of four plans for the file is carried out, so splitting a budget by hand gains little.
- If small obstacles alone don't make the file whole, it may shift obstacles of any size, in one group that makes it whole. That's tried on the volume as it was given, and then the file has no other group. Failing that, it's tried after the file has been joined in parts.
- The budget, pins or too little free space can keep the file from becoming whole, and the exit code is still 0. So can the search, which may miss a tight fit or the cheapest place, and has a limit on work for a huge file. On a crowded disk, a file takes about twice its size in copies, or more.
- `--first` can leave its file in pieces that the same command would join in a second run.

### Saving
- A run is refused if `--moves` leads to the volume (even one given as `- < FILE`) or to the `--out` file, or if either option, standard output or standard error leads to the file of reads.
- It's also refused for what a plain file holds, going by its first word after any byte-order mark, blank lines and comments. `--moves` can't replace one whose word is `begin` or `blocks`. Neither option can replace one whose word is all digits, or one that isn't empty and can't be read. Each file is checked before the run, and again just before it's replaced.
- If standard error leads to the counts that a run is refused for, there's no message, since it would change them.
- The moves are saved first, then the volume, and the report is printed last. A run that fails partway keeps what it has saved, and exits with 2.
- A `--moves` file is written under a hidden name during the run, and takes its place at the end. A run that's killed may leave that behind, and the next one removes it.

### The report
- It lists the ten files that saved the most seeks, or with `--reads` the most extra seeks. Ties are in the volume's order. A control character in a name is shown as U+FFFD.
- A disk of over 1,024 blocks gets a scaled map. A character of it is `#` if most of its blocks are pinned, or else shaded if a twentieth are in fragmented files, or else `.` if most are free. Otherwise it's `=`, or `#` if more are pinned than are in whole files.
- If `--out` or `--moves` leads to the pipe, socket or plain file that is standard output, the report goes to standard error, so that runs can be chained. On a terminal, it follows the saved text on standard output.
- If the report goes to standard error and the volume does too, as with `--out /dev/stdout 2>&1`, the report follows the volume, and each of its lines begins with `# `.
- If the moves go to the stream that gets the report, the report follows them unmarked.
- With `--out r > r 2>&1` or `--moves r > r 2>&1`, both streams lead to the file that's replaced, so the report is lost. The run isn't refused.

### Time and memory that I accept
- On four cores, `sample --files 100000` takes about 0.2 seconds and 50 MB with a budget of 1,000,000. With no real budget, it takes 2 to 3 seconds if it's 98% full. With only 0.5% free, it takes about 20 seconds, or over a minute if the pieces average 150 blocks.
- Ten interleaved files in 650,000 pieces, with 100 free blocks and no real budget, take minutes.
- `--reads` takes up to twice as long, if nearly every file has a different count.
- A run needs about 3 bytes for each block, 40 for each fragment, and up to 100 for each block that the largest group moves. So swapping two pieces of ten million blocks takes nearly 2 GB.
- If the budget runs short, the named file takes two or three times as long to plan, and up to four times the memory. Trying large obstacles takes up to twice the memory. The file's moves are held until its plan is chosen, at about 40 bytes for each piece that they shift.
- `--moves` to a pipe holds the list in memory until the end, at about 20 bytes for each copy.
- A line is read whole before it's judged, so a huge input with no line break takes that much memory.
