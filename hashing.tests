test "reducing takes the remainder, even at the edges" {
  n = each(i128(0), prime - 1, prime, prime + 1, i128(prime) * prime, (1 << 124) - 1)
  expect reduce(n) == n % prime
}

test "the draws are SplitMix64's published sequence" {
  expect draw(1234567, 0) == 6457827717110365317
  expect draw(1234567, 4) == 16408922859458223821
}

test "a slot comes from the row's cubic" (hash: RowHash, x: Residue, buckets: Buckets) {
  var value = i128(0)
  for coefficient in reverse hash.coefficients { value = (value * x + coefficient) % prime }

  slot = hash.slot(fingerprint(x), buckets)
  expect slot.bucket == value * buckets / (1 << 61)
  expect slot.sign == if value % 2 == 0 { 1 } else { -1 }
}

test "keys that are easy to confuse get different fingerprints" (seed: u64) {
  hash = KeyHash.new(seed)
  numbers = [0, 1, -1, prime, prime + 1, 1 << 32, Int.min_value(), Int.max_value()]
  texts = ["", "0", "1", "a", "A", "a ", "\0", "\0\0"]
  all = numbers.map(key => hash.of_int(key).x) + texts.map(key => hash.of_bytes(key).x)
  expect Set.of(all).size == all.size
}

// Long keys, such as URLs, often share their start or their end.
test "every byte of a key counts, however long the key is" {
  hash = KeyHash.new(7)
  size = each(1, 8, 65, 300, 5000, 70_000)
  var key = List.filled(size, u8('a'))
  unchanged = hash.of_bytes(key).x
  expect hash.of_bytes(key[..size - 1]).x != unchanged
  for at in 0..size by 1 + size / 300 {
    key[size - 1 - at] = 'b'
    expect hash.of_bytes(key).x != unchanged
    key[size - 1 - at] = 'a'
  }
}

test "every bit of a number counts" (seed: u64, key: Int) {
  hash = KeyHash.new(seed)
  for bit in 0..64 {
    expect hash.of_int(Int.wrap(u64.wrap(key) ^ (u64(1) << bit))).x != hash.of_int(key).x
  }
}

test "every bit of the seed counts in every hash" (seed: u64) {
  for bit in 0..64 {
    other = seed ^ (u64(1) << bit)
    expect KeyHash.new(other).of_bytes("a").x != KeyHash.new(seed).of_bytes("a").x
    expect KeyHash.new(other).multiplier != KeyHash.new(seed).multiplier
    expect RowHash.new(other, bit) != RowHash.new(seed, bit)
  }
}

test "no two rows share a coefficient" {
  var seen = Set.of([KeyHash.new(7).multiplier])
  for row in 0..70_000 { seen.extend(RowHash.new(7, row).coefficients) }
  expect seen.size == 1 + 4 * 70_000
}

// Each of the 16 outcomes is expected 1,000 times, give or take 31.
test "four keys' signs are independent, even if the keys are consecutive" {
  var outcomes = [0; 16]
  for seed in 0..16_000 {
    (keys, row) = (KeyHash.new(u64(seed)), RowHash.new(u64(seed), 0))
    var outcome = 0
    for key in 0..4 {
      outcome = 2 * outcome + Int(row.slot(keys.of_int(key), 8).sign == 1)
    }

    outcomes[outcome] += 1
  }

  expect outcomes.all(count => 875 <= count <= 1125)
}

// Each of the 20 outcomes is expected 1,000 times, give or take 31.
test "a key's sign says nothing about its bucket, and nor does another row" {
  (keys, first, second) = (KeyHash.new(7), RowHash.new(7, 0), RowHash.new(7, 1))
  var outcomes = [0; 20]
  for number in 0..20_000 {
    key = keys.of_bytes("key {number}")
    slot = first.slot(key, 5)
    outcomes[4 * slot.bucket + 2 * Int(slot.sign == 1) + second.slot(key, 2).bucket] += 1
  }

  expect outcomes.all(count => 875 <= count <= 1125)
}

// Each pair is expected to agree on 1,000 of the signs, and of the buckets, give or take 22.
test "any two rows agree no more often than chance" {
  keys = List.filled_by(2000, key => KeyHash.new(7).of_int(key))
  slots = List.filled_by(40, row => keys.map(key => RowHash.new(7, row).slot(key, 2)))
  for row, ours in slots {
    for theirs in slots[..row] {
      var same_signs = 0, same_buckets = 0
      for at, slot in ours {
        same_signs += Int(slot.sign == theirs[at].sign)
        same_buckets += Int(slot.bucket == theirs[at].bucket)
      }

      expect 900 <= same_signs <= 1100 and 900 <= same_buckets <= 1100
    }
  }
}
