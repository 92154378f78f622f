// With no key tracked, an estimate comes from the rows alone.

part of proved

// A join's size is the median of the rows' sums of products.
pub proof fn untracked_join_is_plain(ours: Sketch, theirs: Sketch, confidence: Confidence) {
  require ours.shape == theirs.shape and ours.tracked.is_empty() and theirs.tracked.is_empty()

  spec largest = (ours.plain_join_spec(ours) * theirs.plain_join_spec(theirs)).sqrt()
  spec margin = margins.margin(largest, ours.relative_error_spec((1.0 - confidence) / 3.0))

  claim ours.join_size(theirs, confidence).reports(ours.plain_join_spec(theirs), margin)

  reads_rows_alone(ours, theirs)
  reads_rows_alone(ours, ours)
  reads_rows_alone(theirs, theirs)
}

// A distance is the root of the median of the rows' sums of squared differences.
pub proof fn untracked_distance_is_plain(ours: Sketch, theirs: Sketch, confidence: Confidence) {
  require ours.shape == theirs.shape and ours.tracked.is_empty() and theirs.tracked.is_empty()

  spec median = ours.plain_squared_distance_spec(theirs)
  spec margin = margins.root_margin(median, ours.relative_error_spec(1.0 - confidence))

  claim ours.distance(theirs, confidence).reports(median.sqrt(), margin)

  reads_rows_alone(ours, theirs)
}

// With nothing released into it, a Rest is read just as its sketch's rows are.
proof fn reads_rows_alone(ours: Sketch, theirs: Sketch) {
  require ours.shape == theirs.shape

  spec our_rest = Rest { rows: ours.rows, released: [] }
  spec their_rest = Rest { rows: theirs.rows, released: [] }

  claim identical(our_rest.median_sum_spec(their_rest, :product), ours.plain_join_spec(theirs))
  claim identical(
    our_rest.median_sum_spec(their_rest, :squared_difference),
    ours.plain_squared_distance_spec(theirs),
  )
}
