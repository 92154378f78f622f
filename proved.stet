// Laws about several calls. This file is only here for its proofs, and users can't import it.

import ./counters { Row }
import ./hashing { Fingerprint, KeyHash }
import ./joinsize { Count, Sketch }

pub type AnyKey = bytes(List<u8>) | number(Int)
pub data Entry { key: AnyKey, count: Count }

// A deletion straight after its insertion is never refused, and restores the whole sketch.
pub fn insert_then_delete(edit sketch: Sketch, entry: Entry) {
  claim succeeds and sketch == old sketch

  insert(edit sketch, entry) catch _ { return }
  delete(edit sketch, entry)
}

// However many keys are inserted, deleting them in any order restores the whole sketch.
pub fn insert_all_then_delete_all(edit sketch: Sketch, inserted: [Entry], deleted: [Entry]) {
  proved require is_permutation(inserted, deleted)

  claim if succeeds { sketch == old sketch }

  spec start = sketch
  for done, entry in inserted {
    invariant differs_by(start, sketch, inserted[..done], [])

    insert(edit sketch, entry)
  }

  for done, entry in deleted {
    invariant differs_by(start, sketch, inserted, deleted[..done])

    delete(edit sketch, entry)
  }
}

// A sketch that's saved and then loaded is the same sketch.
pub proof fn loads_as_saved(sketch: Sketch) {
  claim Sketch.from_stand_in(sketch.stand_in()) == sketch
}

fn insert(edit sketch: Sketch, entry: Entry) {
  match entry.key {
    :bytes(key) => sketch.insert(key, entry.count)
    :number(key) => sketch.insert_int(key, entry.count)
  }
}

fn delete(edit sketch: Sketch, entry: Entry) {
  match entry.key {
    :bytes(key) => sketch.delete(key, entry.count)
    :number(key) => sketch.delete_int(key, entry.count)
  }
}

// Whether each counter has gained what was inserted into it, and lost what was deleted from it.
spec fn differs_by(start: Sketch, now: Sketch, inserted: [Entry], deleted: [Entry]) -> Bool {
  now.shape == start.shape
    and now.key_hash == start.key_hash
    and now.total == start.total + inserted.sum(e => e.count) - deleted.sum(e => e.count)
    and every at, row in start.rows {
      now.rows[at].hash == row.hash and every bucket, counter in row.counters {
        now.rows[at].counters[bucket]
          == counter
            + effect(start.key_hash, row, bucket, inserted)
            - effect(start.key_hash, row, bucket, deleted)
      }
    }
}

// What inserting these entries adds to one counter.
spec fn effect(hash: KeyHash, row: Row, bucket: Int, entries: [Entry]) -> Int {
  entries.sum(entry => {
    slot = counters.slot_in(row, fingerprint(hash, entry.key))
    if slot.bucket == bucket { slot.sign * entry.count } else { 0 }
  })
}

spec fn fingerprint(hash: KeyHash, key: AnyKey) -> Fingerprint {
  match key {
    :bytes(bytes) => hash.of_bytes(bytes)
    :number(number) => hash.of_int(number)
  }
}
