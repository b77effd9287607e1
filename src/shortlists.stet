// Chooses which of an operation's successful calls become regression tests.

import ./regressions { RegressionTest }

// `sameness` counts the earlier candidates with the same result, plus those whose recipes are as
// long. Keeping the lowest gives a mix of results, from both short recipes and long ones.
internal data Candidate { recorded: RegressionTest, sameness: Int }

internal type Shortlist {
  capacity: Size,
  internal readonly candidates: List<Candidate> = [],
  result_counts: Map<Text, Int> = Map(),
  length_counts: Map<Size, Int> = Map(),
}

internal fn Shortlist.new(capacity: Size) -> Shortlist { Shortlist { capacity } }

// Few calls get on the list, so a call's test is only made once it has.
internal fn Shortlist.offer(edit self, result: Str, length: Size, record: fn() -> RegressionTest) {
  sameness = (@result_counts.get(result) else 0) + (@length_counts.get(length) else 0)
  at = @candidates.partition_point(candidate => candidate.sameness <= sameness)
  if at >= @capacity { return }

  @result_counts.increment(result)
  @length_counts.increment(length)
  @candidates.insert(at, Candidate { recorded: record(), sameness })
  @candidates.truncate(@capacity)
}
