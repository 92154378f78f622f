# joinsize
Estimates how many rows a join would have, without running it. Each table feeds its keys into a
sketch of a fixed size, 288 KiB by default, and can delete them again. Two sketches then give the size
of their join and the distance between their frequencies, and one gives its table's skew. Every
estimate comes with an error margin, and [hot keys](#hot-keys) can be found and counted exactly to
narrow it. A large sketch can be [shrunk](#shrinking) to meet a smaller one. The method is known as
Fast-AGMS.

Add it to your program with `stet add PATH_TO_THIS_FOLDER local/joinsize`.

```stet
import local/joinsize { Shape, Sketch }

fn main() {
  shape = Shape { seed: 2027 }  // Both sides need the same seed and size.
  var orders = Sketch(shape), visits = Sketch(shape)
  orders.insert("ann", count: 30)
  orders.insert("bo")
  orders.delete("bo")
  visits.insert("ann", count: 200)
  visits.insert("cy", count: 50)

  match orders.join_size(visits) {
    :about(pairs) => Console.print("{pairs} rows")  // This prints "6000 ± 398 rows".
    :indistinguishable_from_zero(pairs) => Console.print("at most {pairs.high()} rows")
  }
}
```

demo/main.stet is a longer example, which `stet run demo/main.stet` builds and runs.

## Calls
| Call | What it does | Fails with |
|-|-|-|
| `Sketch(Shape { seed, rows, buckets })` | Makes an empty sketch, by default with 9 rows of 4,096 buckets | |
| `Shape.for_margin(seed, 0.02)` | Chooses the buckets for a margin of 2% (see below), or any other above 0 and up to 1. It returns none if there would be over 2^32 | |
| `insert(key, count)`, `delete(key, count)` | Adds or removes copies of a key that's text or bytes. The count is 1 by default, and can't be negative | `Overflow` |
| `insert_int`, `delete_int` | The same for an Int. The keys 42 and "42" are different | `Overflow` |
| `track(key, frequency)`, `track_int` | Counts a key exactly from now on, and takes its frequency so far out of the counters. That may be negative. A frequency replaces a tracked key's count, even if it's 0. With none, an untracked key starts at 0, and a tracked key is left as it is | `Overflow` |
| `release(key)`, `release_int` | Puts a tracked key's count back into the counters. It does nothing to any other key | `Overflow` |
| `tracked_keys()` | Lists each tracked `key`, as `:number(n)` or `:bytes(list)`, with its `count`. Numbers come first, and each kind is in ascending order | |
| `frequency(key)`, `frequency_int` | Estimates one key's frequency. A tracked key's is its count, with a margin of 0 | |
| `hot_keys(candidates)` | Returns each untracked `key` whose frequency is distinguishable from zero, once, with its `estimate`. The largest comes first, ignoring sign, and ties keep their order. The list can be of text, bytes or Ints | |
| `merge(other)` | Adds another sketch's stream, so that a table can be sketched in parts. Both have to track the same keys | `Mismatch`, `TrackingMismatch { key }`, `Overflow` |
| `shrunk_to(rows, buckets)` | Returns a smaller sketch of the same stream, and leaves this one as it is. The new number of buckets has to divide the old | `CannotShrink { ours, wanted, reason }` |
| `join_size(other)` | Estimates the number of pairs with equal keys | `Mismatch` |
| `self_join_size()` | Estimates the sum of the squared frequencies | |
| `skew()` | Estimates how often a random item's key occurs, which is 1 if no key repeats. It's none unless the total is positive, and has no such meaning if any key's frequency is negative | |
| `distance(other)` | Estimates the Euclidean distance between the frequencies | `Mismatch` |
| `shape`, `total`, `counters(row)` | The seed and size, the exact number of insertions less deletions, and one row's counters | |
| `bytes.encode(sketch)`, `bytes.try_decode<Sketch>(saved)` | Saves and loads a sketch and its tracked keys, after `import bytes`. There's no checksum, so damaged bytes usually still load | |

An estimate is `:about(interval)`, or `:indistinguishable_from_zero(interval)` if it's no further
from zero than its margin. An interval has a `value` and a `margin`, which are floats, and the methods
`low()`, `high()` and `has(x)`. `estimate.interval()` returns it whatever the label. An estimate
prints rounded to suit its margin. With a margin of 0, it prints a plain decimal that reads back as
exactly its value, as in "1.6666666666666667 ± 0".

With the default shape, an insertion took 60 to 110 ns and a join's estimate about 0.1 ms, on one core
of a Xeon server. With 10,000 keys tracked, an insertion took 1.2 to 1.8 times as long. Searching a
million candidates took 0.4 s, and shrinking a million counters 2 to 50 ms.

## Hot keys
One hot key can make an estimate useless. If a guest customer has a tenth of 2.2 million orders, their
join with 200,000 customers is "indistinguishable from zero (3112240 ± 6355921)". With that one key
tracked on both sides, it's 2193632 ± 126942.

**The margins hold if the keys to track were chosen without reading any sketch that has the same
seed.** A sketch can't tell how its keys were chosen, so that's up to you.

So find the hot keys in a second sketch of the table, with another seed. Count them in the real tables,
and track each one in that sketch and in both that are joined. That narrows the second sketch's margins
too, so the next round can find smaller keys. Each round's estimates are good, with any number of rows.
The confidence is for each estimate alone, so if you read several rounds' estimates to choose among
them, you take each one's risk, which is at most 3% for three rounds at 99%.

```stet
import local/joinsize { Confidence, Shape, Sketch }

// Exact counts by id. They stand for queries like `select count(*) from orders where customer = …`.
pub data Tables { orders: List<Int>, customers: List<Int> }

// `finder` is a second sketch of the orders, with another seed. It's only for finding keys.
pub data Sketches { orders: Sketch, customers: Sketch, finder: Sketch }

pub fn Sketches.new(tables: Tables, shape: Shape) -> Sketches {
  Sketches {
    orders: sketch_of(tables.orders, shape),
    customers: sketch_of(tables.customers, shape),
    finder: sketch_of(tables.orders, Shape { ..shape, seed: shape.seed +% 1 }),
  }
}

fn sketch_of(counts: [Int], shape: Shape) -> Sketch {
  var sketch = Sketch(shape)
  for id, count in counts { sketch.insert_int(id, count) }
  sketch
}

// Runs one round, and returns whether it tracked any key.
pub fn Sketches.track_hot_keys(
  edit self,
  tables: Tables,
  sample: [Int],
  confidence: Confidence = 0.99,
) -> Bool {
  var has_tracked = false
  for hot in @finder.hot_keys(sample, confidence) {
    count = tables.orders[hot.key]

    // A key can look hot just by sharing its counters, and then isn't worth tracking.
    if F64(count).abs() <= hot.estimate.interval().margin { continue }
    @finder.track_int(hot.key, count)
    @orders.track_int(hot.key, count)
    @customers.track_int(hot.key, tables.customers[hot.key])
    has_tracked = true
  }

  has_tracked
}

fn main() {
  tables = Tables {
    orders: [222_222, 9000] + List.filled(199_998, 10),
    customers: List.filled(200_000, 1),
  }

  var sketches = Sketches(tables, Shape { seed: 2027 })
  sample = [0, 41, 1, 0, 977]  // The customers of a few random orders.
  while sketches.track_hot_keys(tables, sample) {
    // This prints "2202022 ± 287115", and in the next round "2202482 ± 126933".
    Console.print("{sketches.orders.join_size(sketches.customers)}")
  }
}
```

- **The second sketch costs as much as the first.** That's another 288 KiB at the default
  size, and each of the table's insertions and deletions is made twice. Take no estimates from it,
  since its own keys were chosen by reading it.
- **Keys that you already know, or pick from a sample alone, need no second sketch.** Just track them.
- **Track a key on both sides.** In a join or a distance, keys that both sides track contribute
  exactly, and only the rest give a margin. A key that only one side tracks is treated as if released.
  A self-join and a skew use all of a sketch's tracked keys.
- **A wrong starting count gives wrong answers,** and no margin shows it. The count is taken on trust,
  so use the exact frequency of what the sketch holds so far, and never the estimate. To mend one,
  track the key again with the right count, or release it, which undoes any count.

## Shrinking
Sketches of different sizes can't be compared, and nothing is shrunk unless you ask. `shrunk_to` gives
the sketch that you'd have had by building it at the smaller size, so the table needn't be read again.
It has the same seed, total and tracked keys, and the wider margins of its new size.

```stet
import local/joinsize { Shape, Sketch }

fn main() {
  // A margin of 2% takes 38,991 buckets. Rounding up to 40,960 lets it shrink to the default 4,096.
  fine = Shape.for_margin(2027, 0.02) else panic("2% is within reach")
  var orders = Sketch(Shape { ..fine, buckets: fine.buckets.round_up(4096) })
  var visits = Sketch(Shape { seed: 2027 })
  orders.insert("ann", count: 30)
  visits.insert("ann", count: 200)
  visits.insert("cy", count: 50)

  small_orders = orders.shrunk_to(visits.shape.rows, visits.shape.buckets) catch refusal {
    Log.line("{refusal}")
    return
  }

  Console.print("{small_orders.join_size(visits)} rows")  // This prints "6000 ± 398 rows".
}
```

A refusal has the sketch's shape as `ours`, the one that you asked for as `wanted`, and a `reason`:

| Reason | When |
|-|-|
| `:larger` | You asked for more rows or more buckets |
| `:not_a_divisor` | The new number of buckets doesn't divide the old. A counter would have to be split, and it doesn't say which keys it holds |
| `:overflow` | A new counter, which is the sum of some old ones, wouldn't fit in 64 bits |

**Build a large sketch with a multiple of the buckets that you'll shrink it to.** `Shape.for_margin`
seldom gives one, so round its buckets up, as above. If neither of two sketches' buckets divides the
other's, both can still be shrunk to a common divisor, though that may be too few to be of use. Any
smaller number of rows will do.

## Margins
The true answer is within the margin for at least 99% of seeds. For another level, pass an estimate
`confidence: 0.9`, or any number between 0 and 1. The bound holds however skewed the keys are, so
the real error is usually far smaller. margins.stet has the reasoning. If you track keys, give their
true counts, and choose them as [Hot keys](#hot-keys) says. A margin doesn't cover rounding the answer
to a float, so even with a margin of 0, only about 16 digits are exact.

- **A join's margin is a share of sqrt(A × B),** where A and B are the two self-join sizes, and not
  of the join's own size. It's 6.4% with the default shape, and four times the buckets about halve
  it. So a small join of large or skewed tables is indistinguishable from zero, and `high()` is then
  the number to plan with. Keys that both sides track are left out of A and B.
- **An untracked key's frequency has the margin of a join with one copy of it,** which is the same
  share of sqrt(A), leaving out all the tracked keys.
- **A fine margin takes a lot of memory.** Each bucket of each row takes 8 bytes. With the default
  rows and confidence, a margin of 1% takes 11 MB, 0.1% takes 1 GB and 0.01% takes 108 GB.
- **A sketch that's too small for the confidence has an infinite margin.** With the default rows and
  confidence, a join needs at least 15 buckets.
- **The keys mustn't depend on the seed.** If someone might choose keys to mislead you, pick the seed
  at random and keep it, and the sketches, from them.
- **Don't make seeds by multiplying by a golden-ratio constant,** such as 0x9e3779b97f4a7c15 or
  0x61c8864680b583eb. Such seeds can share rows, and under one of them, 2691343689449507777, Int keys
  with the same low 32 bits count as one key. Use a random seed, or plain ones such as 1, 2 and 3.

## What's proved
The proofs cover the counters and counts, and how an estimate is put together from them. They don't
show that an estimate is close to the truth, or that it's printed correctly.

**Changes**
- An insertion or a deletion moves the total by its count. It also moves one counter in each row, or
  for a tracked key, just that key's count.
- Tracking or releasing a key moves its counters by the change in its count, and leaves the total
  alone. A merge adds the matching counters, counts and totals.
- With no frequency, tracking is never refused. It starts an untracked key at 0, and changes nothing
  if the key is already tracked.
- A change is refused as an overflow exactly when a counter, a count or the total wouldn't fit in 64
  bits. A refused change leaves the sketch as it was.
- Starting from an empty sketch, no insertion or deletion is refused while all their counts add up to
  less than 2^63. Nor are deletions that undo the latest insertions in reverse order.
- `join_size`, `distance` and `merge` fail with `Mismatch` exactly when the seeds or sizes differ.
  Otherwise a merge fails with `TrackingMismatch` exactly when only one side tracks some key, and
  names such a key.
- A shrunk sketch has the size that was asked for, and the same seed, total, tracked keys and counts.
  Asking for the same size gives an equal sketch. The original never changes.
- Shrinking is refused exactly for the [three reasons](#shrinking) above, with the reason and both
  shapes.

**Several calls in a row,** provided that none of them is refused
- Inserting keys and then deleting them, in any order, restores the whole sketch, if no key is tracked
  or released in between.
- The same insertions and deletions give the same sketch in any order.
- A tracked key's count is its starting count plus its insertions, less its deletions, until it's
  released, given a new count or merged. Nothing that's done to another key moves it.
- Releasing every tracked key leaves the sketch that you'd have had without tracking, whatever counts
  you gave. With merges along the way, that's only tested.
- After any insertions, deletions, tracking and releasing, shrinking gives the very sketch that those
  calls make at the smaller size. Merging two shrunk sketches gives what shrinking their merge does.

**Estimates**
- A join or a self-join is estimated from the median of all the rows' sums, a distance from the root
  of such a median, and a skew from the self-join over the total. If most of the sums are in some
  range, so are the middle one or two, however wild the rest are. Working out each row's sum is only
  tested. So are treating a key that only one side tracks as released, and adding the exact part from
  tracked keys.
- A tracked key's frequency is its count, with a margin of 0, and any other's is a median across all
  the rows. Reading its counter and sign in a row is only tested.
- Each margin is worked out from those medians, the sketch's own rows and buckets, and the confidence
  that was asked for. The formulas, in margins.stet, are only tested.
- An estimate is labeled `:about` exactly when it's further from zero than its margin.
- `hot_keys` returns every untracked candidate whose frequency is labeled `:about`, with that estimate.
  It returns no key twice, and none that's tracked or labeled otherwise. Their order, and turning a
  candidate into a key, are only tested.

**Hashes, saving and panics**
- A key's counter and sign always follow the formulas in hashing.stet's claims, which use SipHash-1-3
  and SplitMix64. The proof doesn't say that they're good hashes, or that nobody has edited the
  formulas.
- Loading the bytes that this release saved gives the same sketch back, with its tracked keys. Equal
  sketches save the same bytes, in whatever order their keys were tracked.
- No call panics, given arguments in their stated ranges and enough memory.

## What's only tested
- How often the margins hold. Estimates are compared with exact counts of uniform, skewed and signed
  streams over many seeds, and of two million keys with one seed. No proof covers a probability. That
  includes the rounds of tracking above, which are demo/hot_keys.stet. Its tests check every round, with
  1 to 16 rows, on tables with many keys that are only just hot enough to find.
- The rows' sums and the margins' formulas. tests/model.tests compares every estimate with a plain
  model, on up to 130 rows that disagree with each other, and works each margin back to its risk.
- The exact part of an estimate, against big integers, and the estimates of sketches that track keys,
  against the model in tests/tracking_model.tests.
- That no deletion is refused, in any order and up to the largest total, while no key's frequency is
  negative and none is tracked.
- That the hashes spread keys evenly, that the rows are independent, and that every part of a key
  and of a seed counts.
- That saved sketches still load and agree with new ones. The tests hold one sketch's bytes, and
  counters that a separate implementation of the hashes worked out.
- That saved counters which don't fit their shape, or a key that's saved twice, are refused.
- The number of buckets that `Shape.for_margin` chooses, an interval's `low()` and `high()`, the
  defaults and ranges of arguments, the order of `tracked_keys()`, and the printed forms.

A negative count, or a size, row, confidence or wanted margin that's out of range, is a mistake in
the calling program, and panics. Use `Count.of`, `Dimension.of`, `Confidence.of` or `Fraction.of` on
a number that comes from outside.
