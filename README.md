# joinsize
Estimates how many rows a join would have, without running it. Each table feeds its keys into a
sketch of a fixed size, 288 KiB by default, and can delete them again. Two sketches then give the size
of their join and the distance between their frequencies, and one gives its table's skew. Every
estimate comes with an error margin. The method is known as Fast-AGMS.

Add it to your program with `stet add PATH_TO_THIS_FOLDER local/joinsize`.

```stet
import local/joinsize { Shape, Sketch }

fn main() {
  shape = Shape { seed: 2027 }  // Both sides need the same seed and size.
  var orders = Sketch(shape), visits = Sketch(shape)
  orders.insert("ann", count: 30)
  orders.insert("bo")
  orders.delete("bo")
  visits.insert("ann", count: 200)
  visits.insert("cy", count: 50)

  match orders.join_size(visits) {
    :about(pairs) => Console.print("{pairs} rows")  // This prints "6000 ± 398 rows".
    :indistinguishable_from_zero(pairs) => Console.print("at most {pairs.high()} rows")
  }
}
```

demo/main.stet is a longer example, which `stet run demo/main.stet` builds and runs.

## Calls
| Call | What it does | Fails with |
|-|-|-|
| `Sketch(Shape { seed, rows, buckets })` | Makes an empty sketch, by default with 9 rows of 4,096 buckets | |
| `Shape.for_margin(seed, 0.02)` | Chooses the buckets for a margin of 2% (see below), or any other above 0 and up to 1. It returns none if there would be over 2^32 | |
| `insert(key, count)`, `delete(key, count)` | Adds or removes copies of a key that's text or bytes. The count is 1 by default, and can't be negative | `Overflow` |
| `insert_int`, `delete_int` | The same for an Int. The keys 42 and "42" are different | `Overflow` |
| `merge(other)` | Adds another sketch's stream, so that a table can be sketched in parts | `Mismatch`, `Overflow` |
| `join_size(other)` | Estimates the number of pairs with equal keys | `Mismatch` |
| `self_join_size()` | Estimates the sum of the squared frequencies | |
| `skew()` | Estimates how often a random item's key occurs, which is 1 if no key repeats. It's none unless the total is positive, and has no such meaning if any key's frequency is negative | |
| `distance(other)` | Estimates the Euclidean distance between the frequencies | `Mismatch` |
| `shape`, `total`, `counters(row)` | The seed and size, the exact number of insertions less deletions, and one row's counters | |
| `bytes.encode(sketch)`, `bytes.try_decode<Sketch>(saved)` | Saves and loads a sketch, after `import bytes`. There's no checksum, so damaged bytes usually still load | |

An estimate is `:about(interval)`, or `:indistinguishable_from_zero(interval)` if it's no further
from zero than its margin. An interval has a `value` and a `margin`, which are floats, and the methods
`low()`, `high()` and `has(x)`. `estimate.interval()` returns it whatever the label.

With the default shape, an insertion took 60 to 110 ns and a join's estimate about 0.1 ms, on one core
of a Xeon server.

## Margins
The true answer is within the margin for at least 99% of seeds. For another level, pass an estimate
`confidence: 0.9`, or any number between 0 and 1. The bound holds however skewed the keys are, so
the real error is usually far smaller. margins.stet has the reasoning.

- **A join's margin is a share of sqrt(A × B),** where A and B are the two self-join sizes, and not
  of the join's own size. It's 6.4% with the default shape, and four times the buckets about halve
  it. So a small join of large or skewed tables is indistinguishable from zero, and `high()` is then
  the number to plan with.
- **A fine margin takes a lot of memory.** Each bucket of each row takes 8 bytes. With the default
  rows and confidence, a margin of 1% takes 11 MB, 0.1% takes 1 GB and 0.01% takes 108 GB.
- **A sketch that's too small for the confidence has an infinite margin.** With the default rows and
  confidence, a join needs at least 15 buckets.
- **The keys mustn't depend on the seed.** If someone might choose keys to mislead you, pick the seed
  at random and keep it, and the sketches, from them.
- **Don't make seeds by multiplying by a golden-ratio constant,** such as 0x9e3779b97f4a7c15 or
  0x61c8864680b583eb. Such seeds can share rows, and under one of them, 2691343689449507777, Int keys
  with the same low 32 bits count as one key. Use a random seed, or plain ones such as 1, 2 and 3.

## What's proved
- Deleting the keys that were inserted, in any order, restores every counter and the total, provided
  that no call is refused. Deletions that undo their insertions in reverse order are never refused.
- The same insertions and deletions give the same sketch in any order, again if none is refused.
  Starting from an empty sketch, none is refused while all their counts add up to less than 2^63.
- An insertion or a deletion moves one counter in each row by its count, and a merge adds the
  matching counters. A change is refused as an overflow exactly when a counter or the total wouldn't
  fit in 64 bits, and a refused change leaves the sketch as it was.
- A key's counter and sign are the ones that the formulas in hashing.stet's claims give, for
  every seed, row and length of key. Those use std's SipHash-1-3 and SplitMix64. The proof doesn't
  say that they're good hashes, or that nobody has edited the formulas.
- `join_size`, `distance` and `merge` fail with `Mismatch` exactly when the seeds or sizes differ.
  Two rows are only ever multiplied, subtracted or added if they have the same hash and size.
- A join or a self-join is estimated by the median of all the rows' sums, a distance by the root of
  such a median, and a skew by the self-join over the total. If most of the sums are in some range,
  so are the middle one or two, however wild the rest are. Adding up a row is only tested.
- Each margin is worked out from the sketch's own rows and buckets, the confidence that was asked
  for and those medians. The formulas that it's worked out by, in margins.stet, are only tested.
- An estimate is labeled `:about` exactly when it's further from zero than its margin.
- A sketch that's saved as bytes and loaded again is the same sketch.
- No call panics, given arguments in their stated ranges and enough memory.

## What's only tested
- How often the margins hold. Estimates are compared with exact counts of uniform, skewed and signed
  streams over many seeds, and of two million keys with one seed. No proof covers a probability.
- The rows' sums and the margins' formulas. tests/model.tests compares every estimate with a plain
  model, on up to 130 rows that disagree with each other, and works each margin back to its risk.
- That no deletion is refused, in any order and up to the largest total, while no key's frequency is
  negative.
- That the hashes spread keys evenly, that the rows are independent, and that every part of a key
  and of a seed counts.
- That saved sketches still load and agree with new ones. The tests hold one sketch's bytes, and
  counters that a separate implementation of the hashes worked out.
- That saved counters which don't fit their shape are refused.
- The number of buckets that `Shape.for_margin` chooses, an interval's `low()` and `high()`, the
  defaults and ranges of arguments, and the printed forms.

A negative count, or a size, row, confidence or wanted margin that's out of range, is a mistake in
the calling program, and panics. Use `Count.of`, `Dimension.of`, `Confidence.of` or `Fraction.of` on
a number that comes from outside.
