// Saving loses nothing, and gives the same bytes for equal sketches.

part of proved

// A sketch that's saved and then loaded is the same sketch.
pub proof fn loads_as_saved(sketch: Sketch) {
  claim bytes.try_decode<Sketch>(bytes.encode(sketch)) == sketch
}

// Equal sketches save the same bytes, in whatever order their keys were tracked.
pub proof fn saves_alike(ours: Sketch, theirs: Sketch) {
  require ours == theirs

  claim ours.tracked_keys() == theirs.tracked_keys()
  claim bytes.encode(ours) == bytes.encode(theirs)

  permutation_of_equal_maps(ours.tracked, theirs.tracked)
  permutation_map(ours.tracked.entry_list(), theirs.tracked.entry_list(), entry => TrackedKey {
    key: entry.key,
    count: entry.value,
  })

  our_list =
    ours.tracked.entry_list().map(entry => TrackedKey { key: entry.key, count: entry.value })
  their_list =
    theirs.tracked.entry_list().map(entry => TrackedKey { key: entry.key, count: entry.value })
  prove is_permutation(ours.tracked_keys(), our_list)
  prove is_permutation(their_list, theirs.tracked_keys())
  permutation_transitive(ours.tracked_keys(), our_list, their_list)
  permutation_transitive(ours.tracked_keys(), their_list, theirs.tracked_keys())
  prove is_permutation(ours.tracked_keys(), theirs.tracked_keys())
  permutation_sorted(
    ours.tracked_keys(),
    theirs.tracked_keys(),
    (a, b) => a.key.rank() < b.key.rank(),
  )
}
