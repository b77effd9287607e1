import ./recipes { recipe_of }

test "a printed report leaves out no flake, limit or unsupplied operation" {
  recipe = recipe_of(["negate 1"])
  report = Report {
    failures: [],
    tests: [RegressionTest { recipe, results: ["-1"] }],
    flakes: [Flake { recipe, fault: :out_of_time }, Flake { recipe, fault: none }],
    unsupplied: [Unsupplied { operation: "join", missing: ["file", "mode"] }],
    tallies: Map.of_pairs([
      ("join", Tally {}),
      ("negate", Tally { passed: 5, rejected: 4, failed: 3, oversized: 2, runaways: 1 }),
    ]),
  }

  expect "{report}" == """
    this sometimes runs out of time (the interface's limits.cpu):
      v0 = negate(1)
    this varies from run to run:
      v0 = negate(1)
    join: never supplied, for lack of file and mode
    negate: 5 passed (2 over max_value_size), 4 rejected, 3 failed (1 toward max_runaways)
    1 regression test
    """
}
