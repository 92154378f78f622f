// Signed frequency sketches that estimate the size of a join, under insertions and deletions.

pub module
