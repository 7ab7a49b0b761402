# Notes

## Open questions about the spec
- **What is a fragment?** Here it's a run of a file's blocks that lie in order on the disk, so a whole file counts as one fragment. Each fragment fewer is one seek saved.
- **What is a small obstacle?** Here it's a piece that's no larger than the pieces being joined, taken together.
- **Whose are pinned blocks?** Here a pin may be on a file's block, or on a block that no file has, such as a bad one. Neither is ever moved or written.

## Rules that must always hold
1. Every file reads the same after any move, even halfway through a group of moves.
2. No more blocks are copied than my budget allows.
3. Pinned blocks stay where they are, and nothing is written over them.
4. Every group of moves leaves the disk with fewer fragments than it found.
5. The counts that I'm shown are true of the volume that I get.
6. Planning stays quick with a hundred thousand files.
