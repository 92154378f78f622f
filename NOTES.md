# Notes

## Rules that must always hold
1. Deleting what I inserted puts every counter, and every tracked key's count, back exactly as it
   was, if I didn't track or release a key in between. Whatever I tracked, and whatever counts I gave,
   releasing every key leaves exactly the sketch that I'd have had without tracking, provided that no
   call was refused.
2. A change that would overflow a counter, a count or the total is refused and leaves my sketch as it
   was. No change that fits is refused as an overflow.
3. Sketches with different seeds or sizes are never compared or combined. Sketches that track
   different keys are never combined.
4. An estimate that's no larger than its margin, ignoring its sign, is labeled as indistinguishable
   from zero, and no other is. That's judged on the whole answer, including its exact part.
5. If my starting counts were true, and I chose the keys to track without reading a sketch of the same
   seed, each estimate, taken alone, has the true answer within its margin at least as often as the
   confidence says. A margin needn't cover the answer's final rounding to a float.
6. The same seed, size and keys give the same counters, in any order, on any machine and in every
   release, whether the sketch was built at that size or shrunk to it. The order in which keys were
   tracked affects neither equality nor the saved bytes.
7. A key that I tracked with its true frequency always has its true frequency as its count. Tracking
   never replaces a count unless I give it a new one, and no other key ever moves it, even one with the
   same hash.
8. Nothing is shrunk unless I ask for it. Shrinking never changes the sketch that I started from,
   whether or not it's refused, and the shrunk one has the same seed and total, and the same tracked
   keys with the same counts.
9. An estimate that prints with "± 0" prints a number that reads back as exactly its value, with no
   exponent. A whole value prints all its digits, however large it is, and any other prints as the
   shortest decimal that reads back.

## Other rules that a user would notice
- A key that was never inserted can be deleted, and its frequency is then negative.
- Overflow is judged one call at a time, on that call's result. While no key's frequency is negative
  and every starting count was true, the only overflow is a total past 2^63 - 1. Otherwise, with
  counters near their limit, a deletion can be refused if other changes came after its insertion.
- Keys are compared byte for byte. A key of several columns has to be joined by the caller, in a way
  that keeps ("ab", "c") apart from ("a", "bc").
- An estimate isn't clamped, so a join's value or an interval's low end can be negative even if
  nothing was deleted.
- With an even number of rows, the median is halfway between the middle two.
- `Shape.for_margin` gives the same shape in every release, so that a program which calls it on each
  run can still compare with its saved sketches. Where some number of buckets meets the margin
  exactly, rounding can make it choose one more, or give 0.20000000000000004 for 0.2.
- A merge reports a different seed or size first, then a key that only one side tracks, and then an
  overflow. If several keys are only tracked by one side, it names the one that would be listed first.
- Shrinking reports a larger size first, then buckets that don't divide, and then an overflow. The
  rows that it drops can't cause an overflow.
- A sketch that's too small for the confidence gives an infinite margin even if every key is tracked,
  since it can't tell that there are no others. Only a tracked key's frequency is still exact.
- A sketch that was saved before keys could be tracked loads as one that tracks nothing. A release from
  before then can't load a sketch that's saved now.
