// `hot_keys` is generic, and its claims and loop invariants are only proved for the types that it's
// called with here.

part of proved

pub fn search_every_kind_of_key(
  sketch: Sketch,
  numbers: [Int],
  texts: [Text],
  strs: [Str],
  lists: [List<u8>],
  slices: [[u8]],
  confidence: Confidence,
) {
  _ = sketch.hot_keys(numbers, confidence)
  _ = sketch.hot_keys(texts, confidence)
  _ = sketch.hot_keys(strs, confidence)
  _ = sketch.hot_keys(lists, confidence)
  _ = sketch.hot_keys(slices, confidence)
}
