# defrag
This program defragments a simulated disk whose owner has only a short maintenance window. You give it a volume and a budget of block copies. It spends them on the files that save the most seeks per block moved, and works around pinned blocks and scarce free space. It's quick but greedy, so another plan may save more.

## Running it
Build it with `stet build -o defrag`. Then save this volume as disk.txt:

    # Each file's blocks are listed in reading order.
    begin
    blocks 48
    file notes 0-5 9-10 30
    file icon 6-7
    file photo 12-19 36-39 22-23
    file log 26 42-43 33
    pin 43 46-47
    end

Blocks count from 0, and a range includes both ends. A *fragment* is a run of a file's blocks that lie in order on the disk, and each fragment fewer saves a seek.

    $ ./defrag run disk.txt --budget 16 --out after.txt --moves moves.txt
    Before: 10 fragments, 3 of 4 files fragmented
       0  aaaaaaBB.aa.cccccccc..cc..d...a..d..cccc..d#..##

    After: 4 fragments, 0 of 4 files fragmented
       0  AAAAAAAAABB.CCCCCCCCCCCCCC...............DD#D.##

    A whole file   a fragmented file   # pinned   . free

    File     Blocks  Fragments before  After
    A notes       9                 3      1
    C photo      14                 3      1
    D log         4                 3      1
    B icon        2                 1      1

    Saved 6 seeks with 15 block copies in 3 groups, of a budget of 16.

`--out` saves the new volume, and may name the old one. `--moves` lists the copies, in lines such as `copy 9-10 to 6-7`. Without these options, nothing is written.

`--reads FILE` favors the files that are read most. Each line of FILE is `COUNT NAME`, as `sort | uniq -c` prints it. The budget then goes to saving *extra seeks*, which are a file's reads times its fragments beyond the first.

    $ printf '900 log\n5 notes\n' > reads.txt
    $ ./defrag run disk.txt --budget 4 --reads reads.txt | tail -n 1
    Extra seeks in 905 reads: 1,810 before, 5 after.

`--first NAME` joins that file as far as it can, and then spends what's left on all of the files.

    $ ./defrag run disk.txt --budget 8 --first photo | tail -n 1
    photo is whole.

`sample` makes up a volume, and `-` reads one from standard input. This one has 650,000 fragments, and takes well under a second:

    ./defrag sample --files 100000 | ./defrag run - --budget 1000000

The exit code is 1 for a mistake in the volume or the reads, and 102 if memory runs out. It's 2 for a wrong option, an unknown `--first` name, an output that would destroy an input, or a file that can't be read or written. NOTES.md has the finer rules and the known limits.

## What's proved
The planner (src/planner.stet) only proposes moves. A simulated disk (src/disk.stet) carries them out, and checks these rules on every copy or group of moves. Its checks are proved to be enough, so a run either keeps the rules or stops with a panic before anything is saved.
- After every copy, every file reads the same, no block has two owners, and nothing has gone off the disk. The disk holds no real data, so this is about where the copies would leave it.
- Pinned blocks stay where they are, and aren't written over.
- Every copy is counted, and there are never more than the budget.
- Every group lowers the number of fragments, and leaves no file with more than it had. With `--reads`, it also lowers the total of extra seeks.

These are proved of every run that finishes:
- The text for `--out` has the old volume's size, names and pins, and each file just where the copies left it.
- The text for `--moves` has the copies that the disk made, in order, and no others.
- The report has the true numbers of blocks, fragments, fragmented files, seeks, copies, reads and extra seeks. With `--first`, its last line truly says whether that file is whole, or else how many fragments it has.

## What's only tested
- The proofs don't say that a run joins anything, chooses well, is quick or finishes without a panic. That includes how `--reads` and `--first` steer it, and when it stops. Its moves are compared with a plain planner's, and replayed on two separate models of the disk.
- The proofs start once the options, the volume and the counts have been read. Reading them is only tested, and so is refusing a volume that's cut short.
- They end at the text that's ready to be written, and take on trust the two functions that hand it over, `pass_on` and `MoveList.flush`. Tests check that it reaches the right file or stream, that a saved volume reads back the same, and that no output destroys an input. Saving in place is tried with kills, power cuts and a failing disk.
- The maps, the names in the report, the count of unknown names, which files the table lists, and where the list of moves puts its `group` lines are only tested.

`stet prove` checks the proofs, and `stet test --scripts` runs the tests.
