# defrag
A defragmenter for a simulated disk. Given a volume and a budget of block copies, it ranks the files by seeks saved per block moved, shifts small obstacles out of the way, and joins the pieces. It works around pinned blocks, and needs only one free block.

## Running it
Build it with `stet build -o defrag`. Then save this volume as disk.txt:

    # Each file's blocks are listed in reading order.
    begin
    blocks 48
    file notes 0-5 9-10 30
    file icon 6-7
    file photo 12-19 36-39 22-23
    file log 26 42-43 33
    pin 43 46-47
    end

Blocks count from 0, and a range includes both ends. A pinned block may belong to a file or not.

The lines `begin` and `end` let the program refuse a volume that's cut short, and `--out` and `sample` always write them. Only blank lines and comments may come outside them. A volume may leave out both, but then a cut can't be caught: it may be taken for a smaller volume, with fewer pins.

    $ ./defrag run disk.txt --budget 16 --out after.txt --moves moves.txt
    Before: 10 fragments, 3 of 4 files fragmented
       0  aaaaaaBB.aa.cccccccc..cc..d...a..d..cccc..d#..##

    After: 4 fragments, 0 of 4 files fragmented
       0  AAAAAAAAABB.CCCCCCCCCCCCCC...............DD#D.##

    A whole file   a fragmented file   # pinned   . free

    File     Blocks  Fragments before  After
    A notes       9                 3      1
    C photo      14                 3      1
    D log         4                 3      1
    B icon        2                 1      1

    Saved 6 seeks with 15 block copies in 3 groups, of a budget of 16.

`--out` saves the new volume, and may name the old one. `--moves` lists the copies, in lines such as `copy 9-10 to 6-7`, whose blocks are copied in rising order. `--moves` is refused for a file that begins like a volume. Without these options, nothing is written. If either leads to the pipe or plain file that is standard output, the report goes to standard error, so runs can be chained:

    ./defrag run disk.txt -b 8 --out /dev/stdout | ./defrag run - -b 8

A disk of over 1,024 blocks gets a scaled, shaded map. To try one:

    ./defrag sample --files 100000 | ./defrag run - --budget 1000000

That has 650,000 fragments, and takes about 0.2 seconds and 50 MB on four cores. On a disk that's 98% full, with a budget that never runs out, it takes 2 to 3 seconds. With only 0.5% free it takes about 20 seconds, or over a minute if the pieces average 150 blocks.

The simulation needs about 3 bytes for each block and 40 for each fragment. It also needs up to 100 bytes for each block that the largest group moves, so swapping two pieces of ten million blocks takes nearly 2 GB. There's no other limit on size.

The exit code is 1 for a mistake in the volume or the reads, 2 for a wrong option, a `--first` name that isn't on the volume or a file that can't be read or written, and 102 if memory runs out.

## Favoring the files that are read
A file's *extra seeks* are its reads times its fragments beyond the first. Given `--reads FILE`, the budget goes to the joins that save the most extra seeks per block moved. Each line of FILE is `COUNT NAME`, so if access.log has a name for each read:

    $ sort access.log | uniq -c > reads.txt
    $ cat reads.txt
        900 log
          5 notes
          2 old
    $ ./defrag run disk.txt --budget 4 --reads reads.txt
    Before: 10 fragments, 3 of 4 files fragmented
       0  aaaaaaBB.aa.cccccccc..cc..d...a..d..cccc..d#..##

    After: 7 fragments, 2 of 4 files fragmented
       0  aaaaaaBB.aaacccccccc..cc............cccc.DD#D.##

    A whole file   a fragmented file   # pinned   . free

    File     Blocks  Reads  Fragments before  After
    D log         4    900                 3      1
    A notes       9      5                 3      2
    B icon        2      0                 1      1
    C photo      14      0                 3      3

    Saved 3 seeks with 3 block copies in 2 groups, of a budget of 4.
    Extra seeks in 905 reads: 1,810 before, 5 after.
    Ignored 1 unknown name.

Lines with the same name add up, to at most 1,000,000,000, and spaces, blank lines and comments are as in a volume. A name that isn't on the volume is ignored. A file that isn't listed has 0 reads, and is only moved as an obstacle. If every file has the same count, and it isn't 0, the moves are those of a run without `--reads`.

A run is refused if `--out`, `--moves`, standard output or standard error leads to FILE. With or without `--reads`, `--out` and `--moves` are also refused for any plain file whose first word, after any byte-order mark, blank lines and comments, is all digits. Such a run exits with 2, and saves nothing. There's one limit: a mistake in the options still goes to standard error wherever that leads, so `-b x --reads reads.txt 2>> reads.txt` adds a message to the counts.

On `sample --files 100000`, with file fN read 100,000 / N times, budgets of 10,000, 100,000 and 1,000,000 save 55%, 73% and 91% of the extra seeks. That takes about as long as without `--reads`. It takes up to twice as long if nearly every file has a different count.

## Joining one file first
`--first NAME` begins by joining that file as far as it can, with the whole budget to draw on. Until then, other files only move as obstacles. What's left is spent on all of the files, just as a second run would spend it. On disk.txt, a budget of 8 leaves photo in 3 fragments, unless it's named:

    $ ./defrag run disk.txt --budget 8 --first photo
    Before: 10 fragments, 3 of 4 files fragmented
       0  aaaaaaBB.aa.cccccccc..cc..d...a..d..cccc..d#..##

    After: 6 fragments, 2 of 4 files fragmented
       0  aaaaaaBB.aaaCCCCCCCCCCCCCC.......d.......dd#..##

    A whole file   a fragmented file   # pinned   . free

    File     Blocks  Fragments before  After
    C photo      14                 3      1
    A notes       9                 3      2
    D log         4                 3      2
    B icon        2                 1      1

    Saved 4 seeks with 8 block copies in 3 groups, of a budget of 8.
    photo is whole.

If the budget runs short before the file is whole, three more plans are made for it, which buy its cheapest seeks first. The one that leaves the fewest fragments is carried out, so there's no need to split a short window by hand. On `python3 test/aged.py`, budgets of 6,000, 8,000, 10,000 and 12,000 take dir57/file95699.dat from 1,397 fragments to 311, 170, 106 and 12. Those plans are made side by side, so the file takes two or three times as long to plan, and up to four times the memory. The named file's moves are always held until its plan is chosen, at about 40 bytes for each piece that they shift.

Other joins never shift a piece that's larger than those being joined. But if small obstacles alone don't make the named file whole, it may shift obstacles of any size, in one group that makes it whole within the budget. They still move whole, and pinned pieces stay. Trying that takes up to twice the memory.

If the file isn't whole at the end, the last line is one such as `photo still has 2 fragments.`, and the exit code is still 0. Naming a file that's whole or has no blocks changes no move. Write a name that begins with a dash as `--first=-x`.

These can keep the file from becoming whole:
- **The budget.** It pays for the obstacles too, so on a crowded disk a file takes about twice its size in copies, or more.
- **Pins.** A piece with a pinned block stays where it is, so the rest of the file has to fit around it, and two such pieces may be out of line. A file with none needs a stretch of its own size between pins and pinned pieces.
- **Too little free space.** Each obstacle needs a hole that holds it whole, and nothing moves on a full disk.
- **No reads.** With `--reads`, every group has to save an extra seek. So a file with 0 reads isn't joined even if it's named, and the moves are those of a run without `--first`. One read is enough.
- **The search.** It tries areas all over the disk, but not every one, so it can miss a tight fit or the cheapest place.

## When it stops with budget left
The planner makes passes over the files, and pays more for a seek in each. A pass *stalls* if it saves under 1% of the seeks that are left to save, and a round of passes ends when one that would pay any price stalls. Even that pass may have made room for many joins, so the planner begins another round, just as a second run would.

It stops when the budget is spent, when no file is fragmented or no block is free, or when a whole round saves nothing. A second run with the rest of the budget, and no `--first`, then gains nothing. But so that a crowded disk stays quick, it also stops at a stall once the later rounds have looked at 100,000 seeks to save, in passes that follow one. Only then may a second run gain more. On `sample --files 100000 --full 98` with no limit to the budget, that's about 200 seeks after 507,000.

With `--reads`, that's only about the files that are read, and the 1% counts each of their seeks once, so a busy file that can't be joined doesn't stop the rest. If a round's last pass saved anything, the round drops the less read half of the files, with any that tie with them, and goes on with the others by the same rule.

With `--first`, the passes over the named file go on until one that would pay any price saves nothing. So that a huge file stays quick, those that follow a saving of under 1% may look at a million of its fragments in all.

A larger budget may save less. It pays more for a seek from the start, so it makes other joins first, and those may use up the only room. On 2,000 files of two pieces each with 10 free blocks (test/stopping.py), a budget of 1,000,000 saves 946 seeks, and one of 1,000,000,000 saves 53.

## How it works
The planner only proposes moves. The simulated disk carries them out on another core, and stops the program, before anything is saved, if one would break a rule.

| In src/ | Its job |
|-|-|
| defragment, groups | Pass the planner's choices to the disk, in batches |
| planner, round, pass, draft, prices, offers | Rank the joins, and split a file that can't be joined whole |
| named_file | Make several plans for the named file, and keep the best |
| landing, join, schedule | Find where pieces can land, clear that area, and put the copies in order |
| layout, block_map, holes | Find pieces and free space quickly |
| disk, blocks | Follow each block that moves, and enforce the rules |
| rules, fragments, proofs/ | State the rules for the claims, and hold the longer proofs |
| volume, reading, writing, pieces, reads, move_list, report, disk_map | Read and write the text |
| numbers, bits, marks, digits, buffer, padded | Small, fast building blocks |

The planner is greedy, so another plan may save more seeks for the same budget. src/plain_planner.tests makes the same plan slowly, and is the easiest place to read what it is. To change the plan, change both, and the sums in test/same_answers.sh.

## What's proved
These hold for every run that finishes, whatever its volume, counts and budget, and whatever the planner proposes. src/rules.stet and src/fragments.stet define the terms, and `Outcome` in src/defragment.stet sums them up.
- After every block copy, even halfway through a group, every file reads the same and no block has two owners. No copy goes off the disk.
- Pinned blocks stay where they are, and aren't written over.
- Every copy is counted, and there are never more than the budget.
- Every group lowers the true number of fragments, and leaves no file with more than it had.
- With `--reads`, every group lowers the true total of extra seeks.
- The new volume has the old one's size, names and pins, and each file just where the copies left it. That's the volume that's written for `--out`, and its text has every file's pieces in order, and every pin.
- The text for `--moves` has the copies that the disk made, in order, and no others.
- The report's lines "Before", "After" and "Saved" have the true counts of fragments, fragmented files, seeks and copies.
- The numbers in a file's row of the table are its true blocks, fragments and reads.
- With `--reads`, the line "Extra seeks" has the exact total of the files' reads, and the true extra seeks of the old volume and the new one.
- With `--first`, the report's last line truly says whether the file that you named is whole in the new volume, or else how many fragments it has there.

The first five are checked by the disk as it runs, on every copy and after every group. What's proved is that those checks are enough: a run either keeps the rules or stops with a panic, before anything is saved.

Where the proofs stop:
- They don't say that a run finishes without a panic, or that it joins anything. One file's share of a pass's price is proved not to overflow, for any count. That the rest of the planner's arithmetic holds for every budget and count is only tested.
- They start once the options, the volume and the counts have been read. Reading them is only tested.
- They cover the numbers in the table and the last line. That the right file's name is printed beside them is only tested.
- They end at the text that's ready to be written. That it all reaches the right file or stream is only tested. That includes the two functions that hand it over, `pass_on` in src/writing.stet and `MoveList.flush`, which the proofs take on trust.
- The simulated disk holds no real data. A file "reads the same" if following the copies would leave its data in its blocks, in order.

## What's only tested
- That the planner never proposes a move that the disk refuses, chooses well, and is quick. Its moves are compared with the plain planner's. They're replayed on a plain model for random and tiny disks, and on a separate one in Python for 100,000 files.
- That a run leaves a second one nothing to gain, short of the limit above, and how many seeks the samples save.
- Reading a volume, which is compared with a plain reader. That includes its names, and that its blocks are on the disk.
- Reading the file of reads, which includes adding up its lines, matching its names to files and counting the unknown ones. That the file is never changed, and that `--out` and `--moves` never replace one that begins like it.
- That a file with no reads is only moved as an obstacle, that equal counts change no move, and the shares of extra seeks above.
- That the file that `--first` names is joined first and as far as it can be, that splitting its budget into four runs gains little, that large obstacles only move to make it whole, that the rest is as in a second run, and that an unknown name saves nothing.
- That a written volume is refused if it's cut at any byte before its last line break.
- That `--out` and `--moves` are saved when they're asked for, that the moves never replace a volume, and that a saved volume reads back the same. A volume that's saved in place is tried with kills, power cuts and a failing disk.
- That the report goes to standard error when standard output gets the volume or the moves.
- That the budget and the `--first` name are those on the command line, and where the list of moves puts each `group` line.
- The maps, the names in the report, which files the table lists, and its layout.
- The parts of `Bits` that the disk's checks don't use: flipping, filling and counting.
