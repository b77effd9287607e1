// What the maintainer can choose about a search.

pub type Positive = Int where it >= 1

pub data Options {
  // Each turn makes at most one new call. Trimming and confirming make others.
  turns: Size = 10_000,

  // A recipe has no more steps than this, unless its arguments have no shorter recipes.
  max_length: Size = 12,

  // A result that prints as more bytes than this is checked, but isn't kept or made into a test.
  // Operations such as `repeat` would otherwise fill the memory.
  max_value_size: Size = 16 << 10,

  // An operation gets no more turns once this many of its calls have exceeded the interface's
  // limits or given a result that's too large to record, since each of those is slow.
  max_runaways: Positive = 3,

  tests_per_operation: Size = 20,
  rejections_per_operation: Size = 3,
  random_seed: Int = 0,
}
