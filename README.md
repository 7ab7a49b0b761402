# defrag
A defragmenter for a simulated disk. Given a volume and a budget of block copies, it ranks the files by seeks saved per block moved, shifts small obstacles out of the way, and joins the pieces. It works around pinned blocks, and needs only one free block.

## Running it
Build it with `stet build -o defrag`. Then save this volume as disk.txt:

    # Each file's blocks are listed in reading order.
    blocks 48
    file notes 0-5 9-10 30
    file icon 6-7
    file photo 12-19 36-39 22-23
    file log 26 42-43 33
    pin 43 46-47

Blocks count from 0, and a range includes both ends. A pinned block may belong to a file or not.

    $ ./defrag run disk.txt --budget 16 --out after.txt --moves moves.txt
    Before: 10 fragments, 3 of 4 files fragmented
       0  aaaaaaBB.aa.cccccccc..cc..d...a..d..cccc..d#..##

    After: 4 fragments, 0 of 4 files fragmented
       0  AAAAAAAAABB.CCCCCCCCCCCCCC...............DD#D.##

    A whole file   a fragmented file   # pinned   . free

    File     Blocks  Fragments before  After
    A notes       9                 3      1
    C photo      14                 3      1
    D log         4                 3      1
    B icon        2                 1      1

    Saved 6 seeks with 15 block copies in 3 groups, of a budget of 16.

`--out` saves the new volume, and may name the old one. `--moves` lists the copies, in lines such as `copy 9-10 to 6-7`, whose blocks are copied in rising order. Without them, nothing is written. A disk of over 1,024 blocks gets a scaled, shaded map. To try one:

    ./defrag sample --files 100000 | ./defrag run - --budget 1000000

That has 650,000 fragments, and takes about 0.2 seconds and 50 MB on four cores. On a disk that's 98% full, with a budget that never runs out, it takes 2 to 3 seconds. The simulation needs about 3 bytes for each block and 40 for each fragment, and has no other limit on size.

The exit code is 1 for a mistake in the volume, 2 for a wrong option or a file that can't be read or written, and 102 if memory runs out.

## How it works
The planner only proposes moves. The simulated disk carries them out on another core, and stops the program, before anything is saved, if one would break a rule.

| In src/ | Its job |
|-|-|
| defragment, groups | Pass the planner's choices to the disk, in batches |
| planner, offers | Rank the joins, and split a file that can't be joined whole |
| landing, join, schedule | Find where pieces can land, clear that area, and put the copies in order |
| layout, block_map, holes | Find pieces and free space quickly |
| disk | Follows each block that moves, and enforces the rules |
| volume, reading, pieces, move_list, report, disk_map | Read and write the text |
| numbers, bits, marks, digits, buffer, padded | Small, fast building blocks |

The planner is greedy, so another plan may save more seeks for the same budget. src/plain_planner.tests makes the same plan slowly, and is the easiest place to read what it is. To change the plan, change both, and the sums in test/same_answers.sh.

## What's proved
These are proved of the simulated disk, whatever the planner proposes:
- It counts every copy that it's asked for, and never makes more than the budget.

That's because it checks each copy first. It also checks on every copy that the block isn't pinned and goes to a free one, and after every group that each piece is whole and that its count of fragments has fallen.

## What's only tested
- That those checks are enough for every file to read the same and for pinned blocks to stay, and that the disk's count of fragments is right.
- That the planner never proposes a move that the disk refuses, chooses well, and is quick. Its moves are compared with the plain planner's. They're replayed on a plain model for random and tiny disks, and on a separate one in Python for 100,000 files.
- Reading a volume, laying its files and pins out on the disk, and turning the disk back into a volume. Reading and writing are compared with plain versions.
- The maps, the printed counts and the list of moves.
