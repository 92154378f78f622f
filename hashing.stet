// Chooses each key's bucket and sign in each row.
//
// A key is first reduced to a fingerprint, which is a number modulo the prime 2^61 - 1. Each row
// then evaluates its own random cubic at that number. The results for any four fingerprints are
// independent, which is what the error margins rely on, so a cheaper hash can't take its place.
//
// Sketches that were built at different times are compared, so these results must never change.

import siphash
import splitmix

const prime = (1 << 61) - 1

type Residue = Int where 0 <= it < prime

// With 61 bits to choose from, even this many buckets are equally likely to within a part in 2^28.
pub type Buckets = Int where 1 <= it <= 1 << 32
pub type Sign = Int where it == 1 or it == -1

// The powers are worked out once for all the rows.
pub type Fingerprint { x: Residue, squared: Residue, cubed: Residue }
  claim @squared == @x * @x % prime and @cubed == @squared * @x % prime

pub type KeyHash { sip_key: [u8; 16], multiplier: Residue }

// The coefficients start with the constant term.
pub type RowHash { coefficients: [Residue; 4] }

pub KeyHash is Equal
pub RowHash is Equal

pub data Slot { bucket: Size, sign: Sign }

pub fn KeyHash.new(seed: u64) -> KeyHash {
  claim result.sip_key.le64(0) == nth_draw(seed, 0) and result.sip_key.le64(8) == nth_draw(seed, 1)
  claim result.multiplier == nth_residue(seed, 2)

  var sip_key = [u8(0); 16]
  sip_key.store_le64(0, draw(seed, 0))
  sip_key.store_le64(8, draw(seed, 1))
  KeyHash { sip_key, multiplier: draw_residue(seed, 2) }
}

pub fn KeyHash.of_bytes(self, key: [u8]) -> Fingerprint {
  claim result.x == siphash.siphash_with_prefix_spec(@sip_key, 0, key, 1, 3) % prime

  fingerprint(reduce(siphash.siphash13(@sip_key, 0, key)))
}

// An Int has more bits than a fingerprint. Taking its remainder would make some pairs of keys
// collide under every seed, whereas this way a pair collides for at most one of the multipliers.
pub fn KeyHash.of_int(self, key: Int) -> Fingerprint {
  spec unsigned = key.floor_mod(1 << 64)

  claim result.x == (unsigned / (1 << 32) * @multiplier + unsigned % (1 << 32)) % prime

  bits = u64.wrap(key)
  fingerprint(reduce(i128(bits >> 32) * @multiplier + (bits & 0xffff_ffff)))
}

fn fingerprint(x: Residue) -> Fingerprint {
  squared = reduce(i128(x) * x)
  Fingerprint { x, squared, cubed: reduce(i128(squared) * x) }
}

pub fn RowHash.new(seed: u64, row: Size) -> RowHash {
  claim every power in 0..4 {
    result.coefficients[power] == nth_residue(seed, 4 + 4 * row + power)
  }

  first = 4 * (row + 1)  // The first four draws are set aside for the KeyHash.
  RowHash {
    coefficients: [
      draw_residue(seed, first),
      draw_residue(seed, first + 1),
      draw_residue(seed, first + 2),
      draw_residue(seed, first + 3),
    ],
  }
}

// The hash's high bits choose the bucket, and its lowest bit chooses the sign.
pub inline fn RowHash.slot(self, key: Fingerprint, buckets: Buckets) -> Slot {
  claim result.bucket < buckets
  claim result.bucket == @cubic(key.x) * buckets / (1 << 61)
  claim result.sign == if @cubic(key.x) % 2 == 0 { 1 } else { -1 }

  [a, b, c, d] = @coefficients
  hash = reduce(a + i128(b) * key.x + i128(c) * key.squared + i128(d) * key.cubed)
  Slot { bucket: Int((i128(hash) * buckets) >> 61), sign: 1 - 2 * (hash & 1) }
}

// With `width` times as many buckets, a key keeps its sign, and goes to one of the `width` buckets
// that its own was split into. Shrinking a sketch rests on this.
pub proof fn buckets_nest(hash: RowHash, key: Fingerprint, few: Buckets, many: Buckets) {
  require many % few == 0

  spec width = many / few
  spec coarse = hash.slot(key, few)
  spec fine = hash.slot(key, many)

  claim fine.sign == coarse.sign
  claim coarse.bucket * width <= fine.bucket < (coarse.bucket + 1) * width

  scaled = hash.cubic(key.x) * few
  prove coarse.bucket * (1 << 61) <= scaled < (coarse.bucket + 1) * (1 << 61)
  prove coarse.bucket * width * (1 << 61) <= scaled * width
}

// Takes the remainder without dividing. Since 2^61 leaves a remainder of 1, the bits above the 61st
// can be added to those below.
inline fn reduce(n: i128) -> Residue {
  require 0 <= n < 1 << 124

  claim result == n % prime

  once = u64(n & prime) + u64(n >> 61)
  twice = Int(once & prime) + Int(once >> 61)
  if twice >= prime { twice - prime } else { twice }
}

// Returns one number of the SplitMix64 sequence that starts at the seed.
fn draw(seed: u64, position: Int) -> u64 {
  claim result == nth_draw(seed, position)

  splitmix.mix(seed +% (u64.wrap(position) +% 1) *% splitmix.increment)
}

fn draw_residue(seed: u64, position: Int) -> Residue {
  claim result == nth_residue(seed, position)

  reduce(draw(seed, position) >> 3)
}

// The claims are written in terms of these definitions. Their arithmetic is exact. They say what
// saved sketches rely on, so change the code to suit them, and never the other way around.

spec fn nth_draw(seed: u64, position: Int) -> Int {
  opaque
  splitmix.mix(u64((seed + (position + 1) * splitmix.increment).floor_mod(1 << 64)))
}

spec fn nth_residue(seed: u64, position: Int) -> Int { nth_draw(seed, position) / 8 % prime }

spec fn RowHash.cubic(self, x: Int) -> Int {
  opaque
  [a, b, c, d] = @coefficients
  (a + b * x + c * x * x + d * x * x * x) % prime
}
