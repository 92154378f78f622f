# joinsize
This package estimates how many rows a join would have, without running the join. A query planner can
use it to learn whether the result will have thousands of rows or trillions.

Each table feeds its keys into a *sketch*, which is a summary of a fixed size, 288 KiB by default, and
can delete them again. Two sketches give the size of their join and the distance between their keys'
frequencies, and one sketch gives its table's skew. Every estimate comes with an error margin. The
method is known as Fast-AGMS.

The way that a sketch keeps its counts is proved, and the accuracy of its estimates is only tested.
[The last section](#whats-proved-and-whats-only-tested) says what that covers.

## Estimating a join
Add the package to your program with `stet add PATH_TO_THIS_FOLDER local/joinsize`. Then make a sketch
of each table, insert its keys, and ask for the size of their join.

```stet
import local/joinsize { Shape, Sketch }

fn main() {
  shape = Shape { seed: 2027 }  // Both sides need the same seed and size.
  var orders = Sketch(shape), visits = Sketch(shape)
  orders.insert("ann", count: 30)
  orders.insert("bo")
  orders.delete("bo")
  visits.insert("ann", count: 200)
  visits.insert("cy", count: 50)

  match orders.join_size(visits) {
    :about(pairs) => Console.print("{pairs} rows")  // This prints "6000 ± 398 rows".
    :indistinguishable_from_zero(pairs) => Console.print("at most {pairs.high()} rows")
  }
}
```

An estimate is `:about(interval)`, or `:indistinguishable_from_zero(interval)` if it's no further
from zero than its margin. An interval has a `value` and a `margin`, which are floats, and the methods
`low()`, `high()` and `has(x)`. `estimate.interval()` returns it whatever the label. An estimate
prints rounded to suit its margin, and isn't rounded if the margin is 0, as in
"1.6666666666666667 ± 0".

In this folder, `stet run demo/first_join.stet` runs that example, and demo/main.stet is a longer one.

## Calls
A key is text or bytes. For a key that's an Int, use `insert_int`, `delete_int`, `frequency_int`,
`track_int` and `release_int`. The keys 42 and "42" are different.

| Call | What it does | Fails with |
|-|-|-|
| `Sketch(Shape { seed, rows, buckets })` | Makes an empty sketch, by default of 9 rows of 4,096 buckets | |
| `Shape.for_margin(seed, 0.02)` | Chooses a size for a [margin](#margins), here of 2% | |
| `insert(key, count)`, `delete(key, count)` | Adds or removes copies of a key, by default one | `Overflow` |
| `join_size(other)` | Estimates the number of pairs with equal keys | `Mismatch` |
| `self_join_size()` | Estimates the sum of the squared frequencies | |
| `skew()` | Estimates how often a random item's key occurs | |
| `distance(other)` | Estimates the Euclidean distance between the frequencies | `Mismatch` |
| `frequency(key)` | Estimates one key's frequency | |
| `hot_keys(candidates)` | Finds the [hot keys](#hot-keys) among some candidates | |
| `track(key, frequency)`, `release(key)` | Starts or stops [counting a key exactly](#tracking-a-key) | `Overflow` |
| `tracked_keys()` | Lists the tracked keys and their counts | |
| `merge(other)` | Adds another sketch's keys, such as another part of the table | `Mismatch`, `TrackingMismatch`, `Overflow` |
| `shrunk_to(rows, buckets)` | Returns a [smaller sketch](#shrinking) of the same table | `CannotShrink` |
| `shape`, `counters(row)` | Give the seed and size, and one row's counters | |
| `total` | Gives the exact number of insertions less deletions | |
| `bytes.encode(sketch)`, `bytes.try_decode<Sketch>(saved)` | Save and load a sketch, after `import bytes` | |

- **A call that fails changes nothing.** `Mismatch` means that the two seeds or sizes differ, and
  `Overflow` that a counter, a count or the total wouldn't fit in 64 bits.
- **An argument that's out of range panics,** since it's a mistake in the calling program. That covers
  a negative count to insert or delete, and a size, a row, a confidence or a wanted margin. Use
  `Count.of`, `Dimension.of`, `Confidence.of` or `Fraction.of` on a number that comes from outside.
- **A skew is 1 if no key repeats.** It's none unless the total is positive, and it has no such meaning
  if any key's frequency is negative.
- **Saved bytes have no checksum,** so damaged ones usually still load.

With the default shape, an insertion took 60 to 110 ns and a join's estimate about 0.1 ms, on one core
of a Xeon server. With 10,000 keys tracked, an insertion took 1.2 to 1.8 times as long. Searching a
million candidates took 0.4 s, and shrinking a million counters 2 to 50 ms.

## Margins
The true answer is within the margin for at least 99% of seeds. For another level, pass an estimate
`confidence: 0.9`, or any number between 0 and 1. The bound holds however skewed the keys are, so
the real error is usually far smaller. margins.stet has the reasoning. If you track keys, give their
true counts, and choose them as [Hot keys](#hot-keys) says. A margin doesn't cover rounding the answer
to a float, so even with a margin of 0, only about 16 digits are exact.

- **A join's margin is a share of sqrt(A × B),** where A and B are the two self-join sizes, and not
  of the join's own size. It's 6.4% with the default shape, and four times the buckets about halve
  it. So a small join of large or skewed tables is indistinguishable from zero, and `high()` is then
  the number to plan with. Keys that both sides track are left out of A and B.
- **An untracked key's frequency has the margin of a join with one copy of it,** which is the same
  share of sqrt(A), leaving out all the tracked keys.
- **`Shape.for_margin` chooses the buckets for any share above 0 and up to 1.** It returns none if there
  would be over 2^32 of them.
- **A fine margin takes a lot of memory.** Each bucket of each row takes 8 bytes. With the default
  rows and confidence, a margin of 1% takes 11 MB, 0.1% takes 1 GB and 0.01% takes 108 GB.
- **A sketch that's too small for the confidence has an infinite margin.** With the default rows and
  confidence, a join needs at least 15 buckets.
- **The keys mustn't depend on the seed.** If someone might choose keys to mislead you, pick the seed
  at random and keep it, and the sketches, from them.
- **Don't make seeds by multiplying by a golden-ratio constant,** such as 0x9e3779b97f4a7c15 or
  0x61c8864680b583eb. Such seeds can share rows, and under one of them, 2691343689449507777, Int keys
  with the same low 32 bits count as one key. Use a random seed, or plain ones such as 1, 2 and 3.

## Hot keys
One hot key can make an estimate useless. If a guest customer has a tenth of 2.2 million orders, their
join with 200,000 customers is "indistinguishable from zero (3112240 ± 6355921)". With that one key
tracked on both sides, it's 2193632 ± 126942.

### Tracking a key
`track(key, frequency)` counts a key exactly from now on, and takes its frequency so far, which may be
negative, out of the counters. From then on, `frequency(key)` is its count, with a margin of 0.
`release(key)` puts the count back into the counters, and does nothing if the key isn't tracked.

- **Track a key on both sides.** In a join or a distance, keys that both sides track contribute
  exactly, and only the rest give a margin. A key that only one side tracks is treated as if released.
  A self-join and a skew use all of a sketch's tracked keys.
- **A wrong starting count gives wrong answers,** and no margin shows it. The count is taken on trust,
  so use the exact frequency of what the sketch holds so far, and never the estimate. To mend one,
  track the key again with the right count, or release it, which undoes any count.
- **A frequency replaces a tracked key's count, even if it's 0.** If you give none, a tracked key is
  left as it is, and any other key starts at 0.
- **Sketches can only be merged if they track the same keys.** Otherwise `TrackingMismatch { key }`
  names one that only one side tracks.

`tracked_keys()` lists each `key`, as `:number(n)` or `:bytes(list)`, with its `count`. Numbers come
first, and each kind is in ascending order.

### Finding the keys to track
`hot_keys` takes a list of text, bytes or Ints. It returns each untracked `key` whose frequency is
distinguishable from zero, once, with its `estimate`. The largest comes first, ignoring sign, and ties
keep their order.

**The margins hold if the keys to track were chosen without reading any sketch that has the same
seed.** A sketch can't tell how its keys were chosen, so that's up to you.

So find the hot keys in a second sketch of the table, with another seed. Count them in the real tables,
and track each one in that sketch and in both that are joined. That narrows the second sketch's margins
too, so the next round can find smaller keys. Each round's estimates are good, with any number of rows.
The confidence is for each estimate alone, so if you read several rounds' estimates to choose among
them, you take each one's risk, which is at most 3% for three rounds at 99%.

```stet
import local/joinsize { Confidence, Shape, Sketch }

// Exact counts by id. They stand for queries like `select count(*) from orders where customer = …`.
pub data Tables { orders: List<Int>, customers: List<Int> }

// `finder` is a second sketch of the orders, with another seed. It's only for finding keys.
pub data Sketches { orders: Sketch, customers: Sketch, finder: Sketch }

pub fn Sketches.new(tables: Tables, shape: Shape) -> Sketches {
  Sketches {
    orders: sketch_of(tables.orders, shape),
    customers: sketch_of(tables.customers, shape),
    finder: sketch_of(tables.orders, Shape { ..shape, seed: shape.seed +% 1 }),
  }
}

fn sketch_of(counts: [Int], shape: Shape) -> Sketch {
  var sketch = Sketch(shape)
  for id, count in counts { sketch.insert_int(id, count) }
  sketch
}

// Runs one round, and returns whether it tracked any key.
pub fn Sketches.track_hot_keys(
  edit self,
  tables: Tables,
  sample: [Int],
  confidence: Confidence = 0.99,
) -> Bool {
  var has_tracked = false
  for hot in @finder.hot_keys(sample, confidence) {
    count = tables.orders[hot.key]

    // A key can look hot just by sharing its counters, and then isn't worth tracking.
    if F64(count).abs() <= hot.estimate.interval().margin { continue }
    @finder.track_int(hot.key, count)
    @orders.track_int(hot.key, count)
    @customers.track_int(hot.key, tables.customers[hot.key])
    has_tracked = true
  }

  has_tracked
}

fn main() {
  tables = Tables {
    orders: [222_222, 9000] + List.filled(199_998, 10),
    customers: List.filled(200_000, 1),
  }

  var sketches = Sketches(tables, Shape { seed: 2027 })
  sample = [0, 41, 1, 0, 977]  // The customers of a few random orders.
  while sketches.track_hot_keys(tables, sample) {
    // This prints "2202022 ± 287115", and in the next round "2202482 ± 126933".
    Console.print("{sketches.orders.join_size(sketches.customers)}")
  }
}
```

- **The second sketch costs as much as the first.** That's another 288 KiB at the default
  size, and each of the table's insertions and deletions is made twice. Take no estimates from it,
  since its own keys were chosen by reading it.
- **Keys that you already know, or pick from a sample alone, need no second sketch.** Just track them.

## Shrinking
Sketches of different sizes can't be compared, and nothing is shrunk unless you ask. `shrunk_to` gives
the sketch that you'd have had by building it at the smaller size, so the table needn't be read again.
It has the same seed, total and tracked keys, and the wider margins of its new size. The sketch that
you started from is left as it is.

```stet
import local/joinsize { Shape, Sketch }

fn main() {
  // A margin of 2% takes 38,991 buckets. Rounding up to 40,960 lets it shrink to the default 4,096.
  fine = Shape.for_margin(2027, 0.02) else panic("2% is within reach")
  var orders = Sketch(Shape { ..fine, buckets: fine.buckets.round_up(4096) })
  var visits = Sketch(Shape { seed: 2027 })
  orders.insert("ann", count: 30)
  visits.insert("ann", count: 200)
  visits.insert("cy", count: 50)

  small_orders = orders.shrunk_to(visits.shape.rows, visits.shape.buckets) catch refusal {
    Log.line("{refusal}")
    return
  }

  Console.print("{small_orders.join_size(visits)} rows")  // This prints "6000 ± 398 rows".
}
```

A refusal has the sketch's shape as `ours`, the one that you asked for as `wanted`, and a `reason`:

| Reason | When |
|-|-|
| `:larger` | You asked for more rows or more buckets |
| `:not_a_divisor` | The new number of buckets doesn't divide the old. A counter would have to be split, and it doesn't say which keys it holds |
| `:overflow` | A new counter, which is the sum of some old ones, wouldn't fit in 64 bits |

**Build a large sketch with a multiple of the buckets that you'll shrink it to.** `Shape.for_margin`
seldom gives one, so round its buckets up, as above. If neither of two sketches' buckets divides the
other's, both can still be shrunk to a common divisor, though that may be too few to be of use. Any
smaller number of rows will do.

## What's proved, and what's only tested
**The counting is proved.** Deleting what you've just inserted restores the sketch, and a change that
would overflow is refused and leaves the sketch as it was. Sketches with different seeds or sizes are
never compared, and a saved sketch loads as it was. An estimate is labeled as indistinguishable from
zero exactly when it's no further from zero than its margin.

**The accuracy is only tested.** No proof says that an estimate is close to the truth, that a margin
holds as often as its confidence says, or that anything prints correctly.

The rest of this section gives the details. The claims on one call are in joinsize.stet, and those on
several calls are in laws/. `stet prove` proves them, and `stet test --scripts` runs the tests.

### Proved
- **Changes.** Inserting, deleting, tracking, releasing and merging move just the counters, counts and
  total that they should, by the right amounts. Each is refused as an overflow exactly when one of those
  wouldn't fit, and a refusal changes nothing.
- **Room.** From an empty sketch, no insertion or deletion is refused while their counts add up to less
  than 2^63. Nor are deletions that undo the latest insertions in reverse order, in any sketch.
  Tracking a key with no frequency is never refused, and changes nothing if it's already tracked.
- **Undoing and order,** if no call is refused and no key is tracked or released in between. Deleting
  what was inserted restores the whole sketch, and the same insertions and deletions give the same
  sketch in any order.
- **Tracking,** if no call is refused and there's no merge in between. A key's count is its latest
  starting count plus its own insertions, less its deletions. Releasing every key leaves the sketch that
  you'd have had without tracking.
- **Refusals.** Two sketches are a mismatch exactly when their seeds or sizes differ, or in a merge,
  their tracked keys. Shrinking is refused exactly for the [three reasons](#shrinking) above.
- **Shrinking,** if no call is refused. It gives the very sketch that the same insertions, deletions,
  tracking and releasing make at the smaller size, and merging shrunk sketches gives their shrunk merge.
- **Estimates.** Each comes from the median of all the rows, or from a tracked key's count. Its margin
  is worked out from those medians, the sketch's size and your confidence, and decides its label.
- **Searching.** `hot_keys` returns just the untracked candidates whose frequency is labeled `:about`,
  once each, with that estimate.
- **Saving and hashes.** Loading what this release saved gives the same sketch, and equal sketches save
  the same bytes. A key's counter and sign follow the formulas in hashing.stet's claims.
- **Panics.** No call panics, given arguments in their stated ranges and enough memory.

`stet prove` lists the four loop invariants of `hot_keys` as "Not proved, since this program doesn't
build their code". That takes nothing from the list above. The line is about the examples that never
call `hot_keys`. `stet prove proved.stet` proves the invariants, and the claims that rest on them, for
Ints and for text and bytes, owned or borrowed.

### Only tested
- **How often the margins hold.** Estimates are compared with exact counts of uniform, skewed and signed
  streams over many seeds, and of two million keys with one seed. The rounds of tracking above are
  checked after every round, with 1 to 16 rows.
- **The arithmetic inside an estimate** is compared with plain models. That covers each row's sum,
  reading a key's counter and sign, the margins' formulas, the exact part from tracked keys, and
  treating a key that only one side tracks as released.
- **The hashes** are tested to spread keys evenly, to keep the rows independent, and to use every part of
  a key and a seed. The proof doesn't say that their formulas are good, or that nobody has edited them.
- **Older sketches** are tested to load and to agree with new ones. Saved counters that don't fit their
  shape, and a key that's saved twice, are tested to be refused.
- **Two wider rules** are tested. Releasing every key undoes tracking even after a merge. No deletion is
  refused, in any order, while no key's frequency is negative and none is tracked.
- **The smaller things** that are tested are turning a candidate into a key, the order of `hot_keys` and
  `tracked_keys()`, the buckets that `Shape.for_margin` chooses, an interval's `low()` and `high()`,
  the defaults and ranges of arguments, and the printed forms.
