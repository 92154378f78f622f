# Reviews
Each review describes the commit that it names. Both bugs below have since been fixed, and so has the
count that was lost by leaving out `track`'s frequency. The owner has settled the other gaps.

## 2027-01-07, a second review after "Shrink a sketch" (8500031)
One new bug was found. The code hasn't changed since the review below, so its bug is still open too.

### Bug: after a round of README.md's hot-key loop, the 99% margins can miss for every seed
Run that loop as it's written, with all the Int keys as candidates, exact counts, its check against
the margin, and each key tracked on both sides. Read the estimate after the first round, as it does.

With `Shape.for_margin(2027, 0.01)`, which is 9 by 152,918, give orders 1,000 copies of each of 0 to
8,599, and 48 of each of the next 400,000. Give visits 100 and 5 copies of the same keys. The join is
8,600 × 1,000 × 100 + 400,000 × 48 × 5 = **956,000,000**.

| When | Keys tracked | `orders.join_size(visits)` | Holds the truth |
|-|-|-|-|
| Before tracking | 0 | `954148000 ± 9542193` | yes |
| After round 1 | 6,716 | `943092960 ± 2715478` | **no, it's 4.8 margins too low** |
| After round 2, the last | 8,600 | `956019680 ± 960196` | yes |

So the round made the error seven times larger while it narrowed the margin, and a planner that trusts
`high()` is 10 million rows short. Orders' self-join is then `9394460416 ± 23633739` for 9,521,600,000.
It isn't one unlucky seed. These are the misses after round 1, where 1% are allowed:

| Size | Hot keys, and others | Seeds | Join | Self-join |
|-|-|-|-|-|
| 9 by 152,918 | As above | 100, from 2027 | 100% | 100% |
| 9 by 152,918 | As above, but orders has 950 + id % 101 of each hot key | 40, from 2027 | 100% | 100% |
| 9 by 40,960, README.md's large sketch | 2,300 as above, and 100,000 with 50 and 5 copies | 200, from 2027 | 100% | 100% |
| 9 by 4,096, the default | 215 as above, and 10,000 with 48 and 5 copies | 2,000, from 2027 | 2.3% | 8.6% |
| 2 by 528,759, `for_margin`'s for 5% | 350 with 1,000 and 10 copies, and no others | 1,000, from 0 | 9.9% | 9.9% |

In the last row, skew and distance missed as often, and seed 2 gave `3490000 ± 500` for 3,500,000.

Rule 5 in NOTES.md rules this out, and none of its exceptions applies: every starting count was true,
every tracked key's exact count was beyond the margin, and there's more than one row. README.md says
that the reasoning doesn't strictly cover these rounds, but it recommends them as the safe way, prints
each round's estimate, and never says that they have to be run to the end.

No seed missed before tracking, or once the loop had ended. With nine rows, none missed when as many
keys were tracked by their ids instead, and it took many keys with frequencies a little above
`hot_keys`' margin. Hot keys spread from 700 to 1,300, and uniform, Zipf and exponential frequencies,
missed in no round, over 10 to 40 seeds each.

### What else was tried, with nothing wrong
- All 138 tests pass as JavaScript and as Wasm, including those that pin the counters and saved bytes.
- From a program that imports the package: sketches saved inside its own record, map, list and
  optional, two saved end to end, the first release's bytes inside a list, and another type's bytes,
  which are refused. Eight parts that were sketched by tasks merged into the sketch of the whole. Each
  kind of failure prints its message.
- A sketch that saves as 4.5 GB, which is past 2^32 bytes, loads back equal. That took 16 s in all, and
  17 GB of memory with the original and the bytes still held.
- `for_margin` gave the margin that was asked for, to within rounding, in 240 mixes of rows, confidence
  and margin.
- Times, with up to 10,001 rows or 200,000 tracked keys of 1 KB. None came near a second a call, but
  two are slower than they look. At 9 by 152,918, `frequency` takes 125 µs a key where `hot_keys` takes
  0.3, and one key that only one side tracks takes a join from 0.4 ms to 28 ms.

## 2027-01-07, after "Shrink a sketch" (a06b85b)
One bug was found. It's in how an estimate prints, and none was found in shrinking.

### Bug: an exact skew or distance prints as a wrong whole number, with "± 0"
With `Shape { seed: 2027 }`, where each sketch tracks all the keys named while it's empty:

| Input | Right answer | `"{estimate}"` printed |
|-|-|-|
| `skew()` of "ann" twice and "bo" once | (4 + 1) / 3 = 1.667 | `2 ± 0` |
| `skew()` of the Ints 0 to 99 once each, and 0 to 15 once more | 148 / 116 = 1.276 | `1 ± 0` |
| `distance` from "ann" twice and "bo" once, to "ann" once | sqrt(2) = 1.414 | `1 ± 0` |
| The same, after both sides get 10 of each of 100,000 untracked Ints | sqrt(2) = 1.414 | `1 ± 0` |

The text says that the answer is exact, and it's off by 20 to 29%. The second row reads as "no key
repeats", which is what README.md says a skew of 1 means. Rule 5 in NOTES.md has the true answer
within the margin, apart from rounding to a float, and README.md says that a margin of 0 leaves about
16 exact digits. `interval().value` is right in each case. A user meets this by tracking every key of
a column with few values, or by comparing two tables that only differ in tracked keys.

### Known gaps that could hurt a user, for the owner to decide
README.md or NOTES.md names each of these, so none is counted as a bug. The seed is 2027 unless given.
- **A sketch sized by `Shape.for_margin` seldom shrinks to the default size.** At 2% it's 9 by 38,991,
  and 9 by 4,096 is refused, so the table has to be read again. That's the ticket's own situation, and
  the open question in NOTES.md.
- **Leaving out `track`'s frequency sets the count to 0, even for a key that's tracked already.**
  Orders has "ann" 30 times, and visits has "ann" 200 times and "cy" 50 times. With "ann" tracked
  correctly on both sides, the join is 6000 ± 0. Repeat `orders.track("ann")`, as setup code might after
  loading a sketch, and it's "indistinguishable from zero (0 ± 97)", with no warning.

The owner has settled these before, and they still behave as described:
- **No checksum.** In that orders sketch, flipping the lowest bit of one saved byte still loaded for
  36,871 of 36,932 bytes. No median outvotes damage to a tracked key, and "ann" came back as 31 ± 0 or
  0 ± 0. Tracking was added after the checksum was decided against, so this may deserve another look.
- **Tracking what a sketch of one row finds.** With 1 by 4,096 and 35 keys of 1,000 copies, searched
  at a confidence of 0.9, the self-join's 99% margin missed for 119 of 2,000 seeds. Seed 9 gave
  33000000 ± 0 for 35,000,000.
- **The bad seed,** 2691343689449507777. 1,000 copies of 1 join with 1,000 of 2^32 + 1 as
  1000000 ± 64392, and the true size is 0.
- **Skew with a negative frequency.** Inserting "a" and "b" and deleting "c" gives 3.00 ± 0.17.

### What else was tried, from a program that imports the package
- README.md's three examples print what they say, and its sizes for `for_margin` are right.
- 42,000 pairs of tied, skewed and signed streams, with keys tracked on one side, both or neither, were
  shrunk to 1 to 9 rows. The side that was also built small always equaled it, saved bytes included.
  All five estimates met their confidence against exact counts, as did rounds of tracking with 2 to 9
  rows.
- Shrinking to the same size, to 1 by 1, in two steps and to sizes that are refused. With counters of
  2^63 - 1, it overflowed just when building small did. Sketches saved by the release before tracking
  load, and shrink to the right counters.
- Empty keys, NULs, bytes that aren't text, 42 beside "42", repeated candidates, a merge with itself,
  and confidences of 1e-300 and 1 - 1e-16. A small saved sketch was cut at every length, which is
  refused, and given every value at every byte, with no panic.
- A million counters shrank in 1 to 35 ms, however they were laid out. 142 million shrank in 0.1 to
  1.4 s, and were saved and loaded in 3.4 s. With a million tracked keys, even ones that differ only in
  their high bits, no call took over 0.4 s.
