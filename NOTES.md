# Notes

## Open questions about the spec
None.

## Rules that must always hold
1. Every file reads the same after any move, even halfway through a group of moves.
2. No more blocks are copied than my budget allows.
3. Pinned blocks stay where they are, and nothing is written over them.
4. Every group of moves leaves the disk with fewer fragments than it found, and no file with more. With `--reads`, it also lowers the total of extra seeks.
5. What I'm shown is exact, and true of the volume that I get: the counts, the reads, the extra seeks and the line about the named file.
6. Whatever `--out` writes, to a file or a pipe, reads back as the volume that the report describes.
7. If a volume that the program wrote is cut at any byte, losing more than its last line break, it's refused and nothing is saved.
8. No output destroys my inputs. A list of moves never replaces a volume, and neither `--out` nor `--moves` replaces a file that begins like my counts. The file of reads is never changed, except by the message for a mistake in the options, if standard error leads there.
9. Planning stays quick with a hundred thousand files.
10. No budget or count that's allowed makes a run crash.

## Other rules
- A fragment is a run of a file's blocks that lie in order on the disk, so a whole file counts as one fragment. Each fragment fewer is one seek saved.
- A small obstacle is a piece that's no larger than the pieces being joined, taken together.
- A pin may be on a file's block, or on a block that no file has, such as a bad one. Neither is ever moved or written.
- The times and memory in README.md are acceptable, for nearly full disks and huge pieces too.
- Ten interleaved files in 650,000 pieces, with 100 free blocks and no real budget, take minutes.
- The budget and `blocks` may be at most 72,057,594,037,927,936. A larger `blocks` is reported as a missing size.
- The budget counts every block copy, including those that shift an obstacle. When blocks trade places, one goes by way of a free block, and is copied twice. The ranking counts it once.
- A copy only goes to a free block, so nothing moves on a disk that's completely full.
- Pieces move whole. So a piece with one pinned block stays where it is.
- A file that can't be joined whole, or only at a high cost for the budget, is joined in parts.
- A join whose cost has risen since it was ranked keeps its turn if the rise is an eighth or less.
- When a pass at a limited cost saves under 1% of the seeks that are left to save, the next one only tries the joins that a higher cost could help.
- The same volume and budget always give the same moves, on any number of cores.
- A file's name is one word, and no two files have the same one. A file may have no blocks, and then has no fragments.
- `begin` and `end` each stand alone on a line. A volume with `begin` and no `end` is said to be "cut short", unless one of its lines is wrong, as it may be after a cut in the middle of one. Then that line is reported.
- One UTF-8 byte-order mark is skipped at the very start of a volume, and none is ever written.
- `--out` doesn't keep a volume's comments.
- A run is refused, with exit code 2, if `--moves` leads to the volume (even one given as `- < FILE`) or to the `--out` file, or if either option or either standard stream leads to the file of reads.
- It's also refused for what a plain file holds, going by its first word after any byte-order mark, blank lines and comments. `--moves` can't replace one whose word is `begin` or `blocks`, and neither option can replace one whose word is all digits, or one that isn't empty and can't be read. Each file is checked before the run, and again just before it's replaced.
- If standard error leads to the counts that a run is refused for, there's no message, since it would change them.
- A `--moves` file is written under a hidden name during the run, and takes its place at the end. A run that's killed may leave that behind, and the next one removes it. A pipe gets the whole list at the end, so it's held in memory, at about 20 bytes for each copy.
- A socket on standard output counts as a pipe. A terminal doesn't, so there the report follows the saved text on standard output.
- If the report goes to standard error and the volume does too, as with `--out /dev/stdout 2>&1`, the report follows the volume, and each of its lines begins with `# `.
- If the moves go to the stream that gets the report, the report follows them unmarked.
- With `--out r > r 2>&1` or `--moves r > r 2>&1`, both streams lead to the file that's replaced, so the report is lost. The run isn't refused.
- The moves are saved first, then the volume, and the report is printed last. A run that fails partway keeps what it has saved, and exits with 2.
- A line is read whole before it's judged, so a huge input with no line break takes that much memory.
- The report lists the ten files that saved the most seeks, or with `--reads` the most extra seeks. Ties are in the volume's order.
- A character of a scaled map is `#` if most of its blocks are pinned, or else shaded if a twentieth are in fragmented files, or else `.` if most are free. Otherwise it's `=`, or `#` if more are pinned than are in whole files.
- A file with no blocks has no extra seeks, though its reads count in the total.
- Of two joins that save as much per block, the cheaper goes first, and then the one that's earlier in the volume.
- In the file of reads, a comment takes a whole line, as in a volume. So `5 a # note` is a mistake, and `5 #a` counts reads of the file `#a`.
- The limit of 1,000,000,000 reads also holds for a name that isn't on the volume.
- The volume is read before the file of reads, so a mistake in it is reported first. If the two share one pipe, the run finds 0 reads and exits with 0.
- A name for `--first` has to match byte for byte. One that isn't on the volume saves nothing, and is reported after a mistake in the volume, and before one in the file of reads.
- The group that shifts large obstacles is tried on the volume as it was given, and then the named file has no other. Failing that, it's tried after the file has been joined in parts.
- `--first` can leave its file in pieces that the same command would join in a second run.
- A control character in the named file's name is shown as U+FFFD in the last line, as in the table.
