# Notes

## Open questions about the spec
- **Is an estimate that equals its margin distinguishable from zero?** The spec only says "smaller".
  Here it isn't, since zero is then within the margin. Otherwise two empty streams, at 0 ± 0, would
  be said to have a join that isn't zero.
- **Is a large negative estimate "smaller than its margin"?** Here its size is compared, without its
  sign. So -900 ± 10, which deletions can produce, is distinguishable from zero.
- **Which distance?** The spec doesn't say. Here it's the Euclidean one, which is the one that these
  counters can estimate.
- **How sure is a margin?** The spec doesn't say. Here it's 99% unless the caller asks otherwise.

## Rules that must always hold
1. Deleting what I inserted puts every counter back exactly as it was.
2. A change that would overflow is refused and leaves my sketch as it was. No change that fits is
   refused as an overflow.
3. Sketches with different seeds or sizes are never compared or combined.
4. An estimate that's no larger than its margin is labeled as indistinguishable from zero, and no
   other is.
5. The true answer is within the margin at least as often as the confidence says.
6. The same seed, size and keys give the same counters, in any order, on any machine and in every
   release.

## Other rules that a user would notice
- A key that was never inserted can be deleted, and its frequency is then negative.
- Overflow is judged one call at a time. While no key's frequency is negative, the only overflow is
  a total past 2^63 - 1. Otherwise, with counters near their limit, a deletion can be refused if
  other changes came after its insertion. Deleting in reverse order always works.
- Keys are compared byte for byte. A key of several columns has to be joined by the caller, in a way
  that keeps ("ab", "c") apart from ("a", "bc").
- An estimate isn't clamped, so a join's value or an interval's low end can be negative even if
  nothing was deleted.
- With an even number of rows, the median is halfway between the middle two.
- `Shape.for_margin` gives the same shape in every release, so that a program which calls it on each
  run can still compare with its saved sketches. Where some number of buckets meets the margin
  exactly, rounding decides between it and the next, and the margin can be over in its last digit.
