# defrag
A defragmenter for a simulated disk. Given a volume and a budget of block copies, it ranks the files by seeks saved per block moved, shifts small obstacles out of the way, and joins the pieces. It works around pinned blocks, and needs only one free block.

## Running it
Build it with `stet build -o defrag`. Then save this volume as disk.txt:

    # Each file's blocks are listed in reading order.
    blocks 48
    file notes 0-5 9-10 30
    file icon 6-7
    file photo 12-19 36-39 22-23
    file log 26 42-43 33
    pin 43 46-47

Blocks count from 0, and a range includes both ends. A pinned block may belong to a file or not.

    $ ./defrag run disk.txt --budget 16 --out after.txt --moves moves.txt
    Before: 10 fragments, 3 of 4 files fragmented
       0  aaaaaaBB.aa.cccccccc..cc..d...a..d..cccc..d#..##

    After: 4 fragments, 0 of 4 files fragmented
       0  AAAAAAAAABB.CCCCCCCCCCCCCC...............DD#D.##

    A whole file   a fragmented file   # pinned   . free

    File     Blocks  Fragments before  After
    A notes       9                 3      1
    C photo      14                 3      1
    D log         4                 3      1
    B icon        2                 1      1

    Saved 6 seeks with 15 block copies in 3 groups, of a budget of 16.

`--out` saves the new volume, and may name the old one. `--moves` lists the copies, in lines such as `copy 9-10 to 6-7`, whose blocks are copied in rising order. Without them, nothing is written. A disk of over 1,024 blocks gets a scaled, shaded map. To try one:

    ./defrag sample --files 100000 | ./defrag run - --budget 1000000

That has 650,000 fragments, and takes about 2 seconds and 220 MB. On a disk that's 98% full, with a budget that never runs out, it's nearer 10 seconds. The simulation needs about 35 bytes for each block, and has no other limit on size.

The exit code is 1 for a mistake in the volume, 2 for a wrong option or a file that can't be read or written, and 102 if memory runs out.

## How it works
The planner only proposes moves. The simulated disk carries them out, and stops the program, before anything is saved, if one would break a rule.

| In src/ | Its job |
|-|-|
| planner | Ranks the joins, and splits a file that can't be joined whole |
| landing, join, schedule | Find where pieces can land, clear that area, and put the copies in order |
| layout, holes, marks | Find pieces and free space quickly |
| disk | Holds the data, and enforces the rules |
| volume, move_list, report, disk_map | Read and write the text |

The planner is greedy, so another plan may save more seeks for the same budget.

## What's proved
These are proved of the simulated disk, whatever the planner proposes:
- After each copy that the disk makes, every file reads the same.
- The disk never makes more copies than the budget.
- A pinned block is never moved or written over.
- The disk's running count of fragments is right.

They hold because the disk checks each copy first, and the proof shows that those checks are enough. That a group of moves lowers the count of fragments is checked after every group.

## What's only tested
- That the planner never proposes a move that the disk refuses, chooses well, and is quick. Its moves are replayed on a plain model for random and tiny disks, and on a separate one in Python for 100,000 files.
- Reading a volume, laying its files and pins out on the disk, and turning the disk back into a volume.
- The maps, the printed counts and the list of moves.
