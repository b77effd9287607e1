// What a call returned, and how that's recorded.

// `text` is how the value prints. It's none if printing exceeded its limits, and that's what it
// means for a result to be too large to record.
internal data Product<Value> { value: Value, text: Text? }

internal fn Product.prints_within(self, max_size: Size) -> Bool {
  @text is some(text) and text.size <= max_size
}

// Runs, failures and saved suites have a plain text for every result, so this stands in for a
// missing one.
internal const unrecorded_text = "(too large to record)"

internal fn as_recorded(take text: Text?) -> Text { text else unrecorded_text }

// Whether any of these recorded results may be the stand-in. Once it's recorded, a value that
// really prints that way can't be told from it.
internal fn may_lack_text(results: [Text]) -> Bool { results.has(unrecorded_text) }
