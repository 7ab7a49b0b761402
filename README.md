# defrag
A defragmenter for a simulated disk, which spends a budget of block copies where they save the most seeks. SPEC.md has the brief.
