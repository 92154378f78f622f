# Notes

## Open questions about the spec
- **Should the hashes change, to mend one bad seed?** Under seed 2691343689449507777, which is
  3 × 0x61c8864680b583eb, Int keys with the same low 32 bits count as one key. So 1,000 keys on each
  side, with none in common, can give a join of 1000000 ± 64392. Seeds that differ by a multiple of
  4 × that constant can also share rows. Rule 5 allows for rare bad seeds, and new hashes would
  break rule 6, so here README.md only warns. The alternative is to refuse that seed, or to give
  saved sketches a version.
- **Should a saved sketch have a checksum?** The spec doesn't ask for saving. Here there's none, and
  nearly every flipped bit still loads. The median outvotes one damaged counter, but a damaged total
  gives a wrong skew, and a damaged seed sends later changes to the wrong counters. A checksum would
  need a new version of the saved bytes.
- **What is skew, if a frequency is negative?** Here it's still the self-join size over the total,
  so inserting "a" and "b" and deleting "c" gives 3, though no key repeats. A sketch can't always
  tell that this has happened, so the alternative is to offer only the self-join size.
- **May `Shape.for_margin` be off by rounding?** Where some number of buckets meets the margin
  exactly, it can choose one more, or give 0.20000000000000004 for 0.2. Here it's left, since
  another shape wouldn't match the sketches that callers have saved.
- **Is an estimate that equals its margin distinguishable from zero?** The spec only says "smaller".
  Here it isn't, since zero is then within the margin. Otherwise two empty streams, at 0 ± 0, would
  be said to have a join that isn't zero.
- **Is a large negative estimate "smaller than its margin"?** Here its size is compared, without its
  sign. So -900 ± 10, which deletions can produce, is distinguishable from zero.
- **Which distance?** The spec doesn't say. Here it's the Euclidean one, which is the one that these
  counters can estimate.
- **How sure is a margin?** The spec doesn't say. Here it's 99% unless the caller asks otherwise.

## Rules that must always hold
1. Deleting what I inserted puts every counter back exactly as it was.
2. A change that would overflow is refused and leaves my sketch as it was. No change that fits is
   refused as an overflow.
3. Sketches with different seeds or sizes are never compared or combined.
4. An estimate that's no larger than its margin is labeled as indistinguishable from zero, and no
   other is.
5. The true answer is within the margin at least as often as the confidence says.
6. The same seed, size and keys give the same counters, in any order, on any machine and in every
   release.

## Other rules that a user would notice
- A key that was never inserted can be deleted, and its frequency is then negative.
- Overflow is judged one call at a time. While no key's frequency is negative, the only overflow is
  a total past 2^63 - 1. Otherwise, with counters near their limit, a deletion can be refused if
  other changes came after its insertion. Deleting in reverse order always works.
- Keys are compared byte for byte. A key of several columns has to be joined by the caller, in a way
  that keeps ("ab", "c") apart from ("a", "bc").
- An estimate isn't clamped, so a join's value or an interval's low end can be negative even if
  nothing was deleted.
- With an even number of rows, the median is halfway between the middle two.
- `Shape.for_margin` gives the same shape in every release, so that a program which calls it on each
  run can still compare with its saved sketches.
