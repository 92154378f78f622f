# Notes

## Open questions about the spec
- **Does stopping the rounds because of what an estimate says count as reading the sketch?** Rule 5
  covers each round's estimate, so README.md says that you can stop anywhere. But someone who reads
  them to decide where to stop has chosen among them, and strictly, their risks then add up: at most 3%
  for three rounds at 99%. README.md leaves that out, to keep to one rule, since even the worst choice
  of round hasn't been seen to miss more often than one estimate may.

## Rules that must always hold
1. Deleting what I inserted puts every counter, and every tracked key's count, back exactly as it
   was, if I didn't track or release a key in between. If I did, rule 7 applies.
2. A change that would overflow a counter, a count or the total is refused and leaves my sketch as it
   was. No change that fits is refused as an overflow.
3. Sketches with different seeds or sizes are never compared or combined. Sketches that track
   different keys are never combined. Nothing is shrunk unless I ask for it.
4. An estimate that's no larger than its margin, ignoring its sign, is labeled as indistinguishable
   from zero, and no other is. That's judged on the whole answer, including its exact part.
5. If my starting counts were true, and I chose the keys to track without reading a sketch of the same
   seed, the true answer is within every margin at least as often as the confidence says. A margin
   needn't cover the answer's final rounding to a float.
6. The same seed, size and keys give the same counters, in any order, on any machine and in every
   release, whether the sketch was built at that size or shrunk to it. The order in which keys were
   tracked affects neither equality nor the saved bytes.
7. Releasing every tracked key leaves exactly the sketch that I'd have had without tracking, whatever
   counts I gave, provided that no call was refused.
8. A key that I tracked with its true frequency always has its true frequency as its count. No other
   key ever moves it, even one with the same hash.
9. Shrinking never changes the sketch that I started from, whether or not it's refused.
10. A shrunk sketch has the same seed and total, and the same tracked keys with the same counts.
11. Tracking never replaces a tracked key's count unless I give it a new one.
12. An estimate that prints with "± 0" prints a number that reads back as exactly its value.

## Other rules that a user would notice
- A key that was never inserted can be deleted, and its frequency is then negative.
- Overflow is judged one call at a time, on that call's result. While no key's frequency is negative
  and every starting count was true, the only overflow is a total past 2^63 - 1. Otherwise, with
  counters near their limit, a deletion can be refused if other changes came after its insertion.
  Deleting in reverse order always works.
- Keys are compared byte for byte. A key of several columns has to be joined by the caller, in a way
  that keeps ("ab", "c") apart from ("a", "bc").
- An estimate isn't clamped, so a join's value or an interval's low end can be negative even if
  nothing was deleted.
- With a margin of 0, a value that isn't whole prints as the shortest plain decimal that reads back as
  the same float, with no exponent. A whole value prints all its digits, however large it is.
- With an even number of rows, the median is halfway between the middle two.
- `Shape.for_margin` gives the same shape in every release, so that a program which calls it on each
  run can still compare with its saved sketches. Where some number of buckets meets the margin
  exactly, rounding can make it choose one more, or give 0.20000000000000004 for 0.2.
- A merge reports a different seed or size first, then a key that only one side tracks, and then an
  overflow. If several keys are only tracked by one side, it names the one that would be listed first.
- Shrinking adds neighboring counters, so it's refused if one of the new counters wouldn't fit. The
  rows that are dropped don't count. Like any refusal to shrink, that gives both sizes. A size that's
  larger is reported first, then buckets that don't divide, and then an overflow.
- Any sketch can be searched for hot keys, and any key tracked, even where rule 5 doesn't cover it.
- A sketch that's too small for the confidence gives an infinite margin even if every key is tracked,
  since it can't tell that there are no others. Only a tracked key's frequency is still exact.
- Sketches that were saved before keys could be tracked still load, and track nothing. A release from
  before then can't load a sketch that's saved now.
