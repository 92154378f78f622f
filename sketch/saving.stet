// How a sketch is saved and loaded.

part of joinsize

// What's saved of a sketch. The hashes are made again from the seed.
pub data Saved is Bytes {
  shape: Shape,
  total: Int,
  counters: List<List<Int>>,
  tracked: List<TrackedKey> = [],
}

pub Sketch is StandIn {
  fn stand_in(self) -> Saved {
    claim @is_saved_as(result)

    Saved {
      shape: @shape,
      total: @total,
      counters: @rows.map(row => row.counters),
      tracked: @tracked_keys(),
    }
  }

  rejection = "must have as many rows and buckets as its shape says, and track no key twice"

  fn from_stand_in(take saved: Saved) -> Sketch? {
    // std's law for a round trip is proved again for each type, and for a Sketch it needs this.
    claim every sketch: Sketch {
      if sketch.is_saved_as(old saved) { result == sketch }
    }

    Saved { shape, total, counters: saved_rows, tracked: listed } = take saved
    if saved_rows.size != shape.rows or saved_rows.any(row => row.size != shape.buckets) {
      return none
    }

    tracked = Map.of_pairs(listed.map(each => (each.key, each.count)))
    if tracked.size != listed.size { return none }
    rows = List.filled_by(shape.rows, at => {
      Row { hash: RowHash.new(shape.seed, at), counters: saved_rows[at] }
    })

    Sketch { shape, total, key_hash: KeyHash.new(shape.seed), rows, tracked }
  }
}
