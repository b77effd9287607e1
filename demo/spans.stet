// The inherited library, which keeps a set of numbers as sorted spans. It has no tests, and it has
// two bugs for the demo to find.

// The numbers from `start` up to, but not including, `end`.
pub data Span { start: Int, end: Int }

pub Span is Shown {
  fn text(self) -> Text { "{@start}..{@end}" }
}

pub fn span(start: Int, end: Int) -> Span? {
  if start < end { Span { start, end } } else { none }
}

pub fn insert(set: [Span], added: Span) -> List<Span> {
  var merged = added, kept = List<Span>()
  for other in set {
    if other.end < added.start or other.start > added.end {
      kept.push(other)
    } else {
      merged = Span { start: min(other.start, added.start), end: max(other.end, added.end) }
    }
  }

  (kept + [merged]).sorted_by(other => other.start)
}

pub fn has(set: [Span], number: Int) -> Bool { set.any(other => other.start <= number < other.end) }

pub fn widest_gap(set: [Span]) -> Int {
  var widest = 0, previous = set[0]
  for other in set[1..] {
    widest = max(widest, other.start - previous.end)
    previous = other
  }

  widest
}

pub fn parse_span(text: Str) -> Span? {
  (start, end) = text.cut_text("..")
  span(try start.to_int(), try (try end).to_int())
}
