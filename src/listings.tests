// Tries how seeds and results print, in each thing that shows a recipe.

import discoverer { Interface, Regression, RegressionTest, Report }
import json

test "a failure's listing tells a seed from a result, and keeps each step on its line" {
  var interface = Interface<Text>.new()
  interface.add_operation("blank", [], "page")
  interface.add_operation("cut", ["page", "text", "text"], "rest")
  interface.add_seeds("text", ["", "v0"])
  report = discoverer.discover(interface, (operation, arguments) => match (operation, arguments) {
    ("cut", [_, "", "v0"]) => :failed("bad")
    else => :returned("a\nb")
  })

  expect report.failures.map(failure => failure.results) == [["a\nb"]]
  expect "{report.failures[0]}" == """
    cut fails with "bad":
      v0 = blank()  // "a\\nb"
      v1 = cut(v0, "", "v0")
    """
}

// Says how a test fares with a library whose calls all return this text.
fn verdict(interface: Interface<Text>, saved: RegressionTest, text: Str) -> Text {
  discoverer.verify(interface, (_, _) => :returned(text), saved) catch Regression(regression) {
    return "{regression}"
  }

  "passes"
}

test "a test that was saved before texts were quoted still passes, and shows a change of spaces" {
  var interface = Interface<Text>.new()
  interface.add_operation("blank", [], "page")
  text = `{"recipe":{"steps":[{"operation":{"name":"blank","arguments":[],"result":"page"},`
    + `"arguments":[]}]},"results":[""]}`
  saved = json.decode<RegressionTest>(text)
  expect json.encode(saved) == text
  expect verdict(interface, saved, "") == "passes"
  expect verdict(interface, saved, " ") == `v0 = blank() returned "", and now returns " "`
}

fn echoes(seed: Str) -> Interface<Text> {
  var interface = Interface<Text>.new()
  interface.add_operation("echo", ["text"], "echo")
  interface.add_seeds("text", [copy seed])
  interface
}

fn explore_echo(seed: Str) -> Report {
  discoverer.discover(echoes(seed), (_, arguments) => :returned(arguments[0]), discoverer.Options {
    turns: 1,
  })
}

fn as_seed(text: Str) -> Text { "{explore_echo(text).tests[0].recipe.steps[0].arguments[0]}" }

test as_seed {
  "v"                         => "v"
  "v1x"                       => "v1x"
  "a b"                       => "a b"
  `a\b`                       => `a\b`
  "list([1, 2])"              => "list([1, 2])"
  `say "hi"`                  => `say "hi"`
  "V1"                        => "V1"
  "v-1"                       => "v-1"
  "é"                         => "é"
  "v12"                       => `"v12"`
  "v007"                      => `"v007"`
  `""`                        => `"\"\""`
  ""                          => `""`
  " é"                        => `" é"`
  `a\b `                      => `"a\\b "`
  "a\n\tb"                    => `"a\n\tb"`
  "\r\u{0}\u{1b}\u{7f}\u{85}" => `"\u{d}\u{0}\u{1b}\u{7f}\u{85}"`
}
