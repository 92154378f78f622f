// A key of any kind, for the calls that keep keys or return them.

import bytes { Bytes }
import codec
import type_parts { Slice }
import ./counters { Row }
import ./hashing { Fingerprint, KeyHash }

// Text is kept as its bytes, since the two are the same key.
pub type AnyKey = bytes(List<u8>) | number(Int)

pub AnyKey is Bytes

// The quotes keep the text "42" apart from the number.
AnyKey is Shown {
  fn text(self) -> Text {
    match self {
      :number(key) => "{key}"
      :bytes(key) => if key.utf8() is some(text) { "\"{text}\"" } else { "0x{codec.hex(key)}" }
    }
  }
}

internal fn AnyKey.fingerprint(self, hash: KeyHash) -> Fingerprint {
  claim result == fingerprint_of(hash, self)

  match self {
    :bytes(key) => hash.of_bytes(key)
    :number(key) => hash.of_int(key)
  }
}

// Keys are listed and saved in this order: numbers from the lowest up, and then bytes.
internal fn AnyKey.rank(self) -> (Bool, Int, [u8]) {
  match self {
    :number(key) => (false, key, [])
    :bytes(key) => (true, 0, key[..])
  }
}

// What a list of candidates can hold, so that a caller gets hot keys back as the type that it gave.
pub trait Candidate { any_key(self) -> AnyKey }

Int is Candidate {
  fn any_key(self) -> AnyKey { :number(self) }
}

Text is Candidate {
  fn any_key(self) -> AnyKey { :bytes(@bytes) }
}

Str is Candidate {
  fn any_key(self) -> AnyKey { :bytes(@bytes) }
}

List<T: Byte> is Candidate {
  fn any_key(self) -> AnyKey { :bytes(@map(item => item.byte())) }
}

Slice<T: Byte> is Candidate {
  fn any_key(self) -> AnyKey { :bytes(@map(item => item.byte())) }
}

// A line can't be for `List<u8>` alone, so those two ask for a trait that only u8 has.
trait Byte { byte(self) -> u8 }

u8 is Byte {
  fn byte(self) -> u8 { self }
}

// The claims don't call `AnyKey.fingerprint`, so that a slip there can't change them too.
pub spec fn fingerprint_of(hash: KeyHash, key: AnyKey) -> Fingerprint {
  match key {
    :bytes(text) => hash.of_bytes(text)
    :number(number) => hash.of_int(number)
  }
}

// What some copies of a key add to one counter. Every definition with `effect` in its name is such
// an amount, and comes down to `counters.effect`.
pub spec fn key_effect(hash: KeyHash, row: Row, bucket: Int, key: AnyKey, copies: Int) -> Int {
  counters.effect(row, bucket, fingerprint_of(hash, key), copies)
}
