test "reducing takes the remainder, even at the edges" {
  n = each(i128(0), prime - 1, prime, prime + 1, i128(prime) * prime, (1 << 124) - 1)
  expect reduce(n) == n % prime
}

test "the draws are SplitMix64's published sequence" {
  expect draw(1234567, 0) == 6457827717110365317
  expect draw(1234567, 4) == 16408922859458223821
}

test "a slot comes from the row's cubic" (hash: RowHash, x: Residue, buckets: Buckets) {
  var value = i128(0)
  for coefficient in reverse hash.coefficients { value = (value * x + coefficient) % prime }

  slot = hash.slot(fingerprint(x), buckets)
  expect slot.bucket == value * buckets / (1 << 61)
  expect slot.sign == if value % 2 == 0 { 1 } else { -1 }
}

test "keys that are easy to confuse get different fingerprints" (seed: u64) {
  hash = KeyHash.new(seed)
  numbers = [0, 1, -1, prime, prime + 1, 1 << 32, Int.min_value(), Int.max_value()]
  texts = ["", "0", "1", "a", "A", "a ", "\0", "\0\0"]
  all = numbers.map(key => hash.of_int(key).x) + texts.map(key => hash.of_bytes(key).x)
  expect Set.of(all).size == all.size
}

// Each of the 16 outcomes is expected 1,000 times, give or take 31.
test "four keys' signs are independent, even if the keys are consecutive" {
  var outcomes = [0; 16]
  for seed in 0..16_000 {
    (keys, row) = (KeyHash.new(u64(seed)), RowHash.new(u64(seed), 0))
    var outcome = 0
    for key in 0..4 {
      outcome = 2 * outcome + Int(row.slot(keys.of_int(key), 8).sign == 1)
    }

    outcomes[outcome] += 1
  }

  expect outcomes.all(count => 875 <= count <= 1125)
}

// Each of the 20 outcomes is expected 1,000 times, give or take 31.
test "a key's sign says nothing about its bucket, and nor does another row" {
  (keys, first, second) = (KeyHash.new(7), RowHash.new(7, 0), RowHash.new(7, 1))
  var outcomes = [0; 20]
  for number in 0..20_000 {
    key = keys.of_bytes("key {number}")
    slot = first.slot(key, 5)
    outcomes[4 * slot.bucket + 2 * Int(slot.sign == 1) + second.slot(key, 2).bucket] += 1
  }

  expect outcomes.all(count => 875 <= count <= 1125)
}
