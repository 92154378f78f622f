# Notes

## Open questions about the spec
- **Does rule 5 cover every way of tracking what `hot_keys` returns?** The bound assumes that the
  tracked keys weren't chosen by the sketch, and two ways of choosing them did break it. Here both
  count as tracking keys for their estimates, and README.md warns of them, since the ticket fixes
  what `hot_keys` returns and how wide its margin can be.
  - Tracking a returned key whose exact count turns out to be within the margin. With 9 rows of 15
    million buckets and 3.9 million equal keys, the self-join then missed under both seeds that were
    tried. Skipping such keys, as README.md's example does, mends it. It wasn't seen with the default
    shape.
  - Finding keys with one row. With 65,536 buckets and 85 equal keys, a 99% margin missed for 42 of
    2,000 seeds, even with exact counts. The alternative is for `hot_keys` to refuse such a sketch.

## Rules that must always hold
1. Deleting what I inserted puts every counter, and every tracked key's count, back exactly as it
   was, if I didn't track or release a key in between. If I did, rule 7 applies.
2. A change that would overflow a counter, a count or the total is refused and leaves my sketch as it
   was. No change that fits is refused as an overflow.
3. Sketches with different seeds or sizes are never compared or combined. Sketches that track
   different keys are never combined.
4. An estimate that's no larger than its margin, ignoring its sign, is labeled as indistinguishable
   from zero, and no other is. That's judged on the whole answer, including its exact part.
5. The true answer is within every margin at least as often as the confidence says, unless I gave a
   wrong starting count, or tracked keys merely because their estimates ranked highest. A margin
   needn't cover the answer's final rounding to a float.
6. The same seed, size and keys give the same counters, in any order, on any machine and in every
   release. The order in which keys were tracked affects neither equality nor the saved bytes.
7. Releasing every tracked key leaves exactly the sketch that I'd have had without tracking, whatever
   counts I gave, provided that no call was refused.
8. A key that I tracked with its true frequency always has its true frequency as its count. No other
   key ever moves it, even one with the same hash.

## Other rules that a user would notice
- A key that was never inserted can be deleted, and its frequency is then negative.
- Overflow is judged one call at a time, on that call's result. While no key's frequency is negative
  and every starting count was true, the only overflow is a total past 2^63 - 1. Otherwise, with
  counters near their limit, a deletion can be refused if other changes came after its insertion.
  Deleting in reverse order always works.
- Keys are compared byte for byte. A key of several columns has to be joined by the caller, in a way
  that keeps ("ab", "c") apart from ("a", "bc").
- An estimate isn't clamped, so a join's value or an interval's low end can be negative even if
  nothing was deleted.
- With an even number of rows, the median is halfway between the middle two.
- `Shape.for_margin` gives the same shape in every release, so that a program which calls it on each
  run can still compare with its saved sketches. Where some number of buckets meets the margin
  exactly, rounding can make it choose one more, or give 0.20000000000000004 for 0.2.
- A merge reports a different seed or size first, then a key that only one side tracks, and then an
  overflow. If several keys are only tracked by one side, it names the one that would be listed first.
- A sketch that's too small for the confidence gives an infinite margin even if every key is tracked,
  since it can't tell that there are no others. Only a tracked key's frequency is still exact.
- Sketches that were saved before keys could be tracked still load, and track nothing. A release from
  before then can't load a sketch that's saved now.
