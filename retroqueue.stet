// A priority queue whose history stays open to correction.

pub module
