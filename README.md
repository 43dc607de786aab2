# retroqueue
A priority queue whose past insertions and removals can be added or withdrawn. SPEC.md describes it, and NOTES.md lists its rules.
