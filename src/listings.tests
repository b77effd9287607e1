// Tries how seeds and results print, in each thing that shows a recipe.

import discoverer {
  Call, Duplicate, Fault, Flake, Interface, Outcome, Regression, RegressionTest, Report, Seed,
  Suite,
}
import json

test "a failure's listing tells a seed from a result, and keeps each step on its line" {
  var interface = Interface<Text>.new()
  interface.add_operation("blank", [], "page")
  interface.add_operation("cut", ["page", "text", "text"], "rest")
  interface.add_seeds("text", ["", "v0"])
  report = discoverer.discover(interface, (operation, arguments) => match (operation, arguments) {
    ("cut", [_, "", "v0"]) => :failed("bad")
    else => :returned("a\nb")
  })

  expect report.failures.map(failure => failure.results) == [["a\nb"]]
  expect "{report.failures[0]}" == """
    cut fails with "bad":
      v0 = blank()  // "a\\nb"
      v1 = cut(v0, "", "v0")
    """
}

// Says how a test fares with a library whose calls all return this text.
fn verdict(interface: Interface<Text>, saved: RegressionTest, text: Str) -> Text {
  discoverer.verify(interface, (_, _) => :returned(text), saved) catch Regression(regression) {
    return "{regression}"
  }

  "passes"
}

fn rechecked(interface: Interface<Text>, saved: RegressionTest, text: Str) -> Text {
  checked = discoverer.recheck(interface, (_, _) => :returned(text), Suite.from_tests([saved]))
  "{checked.entries[0]}"
}

test "a test that was saved before texts were quoted still passes, and shows a change of spaces" {
  var interface = Interface<Text>.new()
  interface.add_operation("blank", [], "page")
  text = `{"recipe":{"steps":[{"operation":{"name":"blank","arguments":[],"result":"page"},`
    + `"arguments":[]}]},"results":[""]}`
  saved = json.decode<RegressionTest>(text)
  expect json.encode(saved) == text
  expect verdict(interface, saved, "") == "passes"
  expect verdict(interface, saved, " ") == `v0 = blank() returned "", and now returns " "`
}

fn echoes(seed: Str) -> Interface<Text> {
  var interface = Interface<Text>.new()
  interface.add_operation("echo", ["text"], "echo")
  interface.add_seeds("text", [copy seed])
  interface
}

fn explore_echo(seed: Str) -> Report {
  discoverer.discover(echoes(seed), (_, arguments) => :returned(arguments[0]), discoverer.Options {
    turns: 1,
  })
}

fn as_seed(text: Str) -> Text { "{explore_echo(text).tests[0].recipe.steps[0].arguments[0]}" }

test as_seed {
  "v"                         => "v"
  "v1x"                       => "v1x"
  "a b"                       => "a b"
  `a\b`                       => `a\b`
  "list([1, 2])"              => "list([1, 2])"
  `say "hi"`                  => `say "hi"`
  "V1"                        => "V1"
  "v-1"                       => "v-1"
  "é"                         => "é"
  "v12"                       => `"v12"`
  "v007"                      => `"v007"`
  `""`                        => `"\"\""`
  ""                          => `""`
  " é"                        => `" é"`
  `a\b `                      => `"a\\b "`
  "a\n\tb"                    => `"a\n\tb"`
  "\r\u{0}\u{1b}\u{7f}\u{85}" => `"\u{d}\u{0}\u{1b}\u{7f}\u{85}"`
}

table Piece | text: Str {
  letter_v  | "v"
  letter_n  | "n"
  digit     | "0"
  accent    | "é"
  space     | " "
  quote     | "\""
  backslash | "\\"
  line_feed | "\n"
  tab       | "\t"
  carriage  | "\r"
  delete    | "\u{7f}"
  next_line | "\u{85}"
}

type Pieces = List<Piece> where it.size <= 4

// Reads a seed or a result as a person would. It's none if they couldn't tell what it is.
fn read_back(printed: Str) -> Text? {
  if printed.is_empty() or printed != printed.trim() or printed.has_controls() { return none }
  if printed.strip_prefix("v")?.to_u64() is not none { return none }

  var rest = printed.strip_prefix("\"") else return printed
  var text = ""
  while rest != "\"" {
    if rest.strip_prefix(`\u{`) is some(escape) {
      (code, after) = escape.cut('}')
      text.push_char(try Char.of(try u32.of(try code.parse_digits(16))))
      rest = try after
    } else if rest.starts_with(`\`) {
      text += match rest.first_bytes(2) {
        `\n` => "\n"
        `\t` => "\t"
        `\"` => "\""
        `\\` => "\\"
        else => return none
      }

      rest = rest[2..]
    } else {
      first = try rest.char_list().first()
      if first == '"' { return none }
      text.push_char(first)
      rest = rest[first.utf8_size()..]
    }
  }

  text
}

test "any seed or result can be read back, and prints alike wherever it's shown" (pieces: Pieces) {
  text = pieces.map(piece => piece.text).join("")
  printed = as_seed(text)
  expect read_back(printed) == text

  saved = explore_echo(text).tests[0]
  call = "v0 = echo({printed})"
  expect saved.results == [copy text]
  expect "{saved}" == "{call}  // {printed}"
  expect "{Flake { recipe: saved.recipe, fault: none }}" == "this varies from run to run:\n  {call}"
  expect verdict(echoes(text), saved, "x") == "{call} returned {printed}, and now returns x"
  expect verdict(echoes(text), RegressionTest { ..saved, results: ["x"] }, text)
    == "{call} returned x, and now returns {printed}"

  expect rechecked(echoes(text), saved, text) == "{call}  // {printed}"
  expect rechecked(echoes(text), saved, "x") == "{call}  // returned {printed}, and now returns x"
  expect rechecked(echoes(text), RegressionTest { ..saved, results: ["x"] }, text)
    == "{call}  // returned x, and now returns {printed}"

  var interface = echoes(text)
  interface.add_operation("drop", ["echo"], "nothing")
  report = discoverer.discover(
    interface,
    (operation, arguments) => {
      if operation == "drop" { :failed("bad") } else { :returned(arguments[0]) }
    },
    discoverer.Options { turns: 30 },
  )

  expect "{report.failures[0]}"
    == "drop fails with \"bad\":\n  {call}  // {printed}\n  v1 = drop(v0)"
}

test "a reason with a line break stays on its line, and a seed with a comma is one argument" {
  var interface = Interface<Text>.new()
  interface.add_operation("join", ["left", "right"], "joined")
  interface.add_seeds("left", ["a, b"])
  interface.add_seeds("right", ["c"])
  report = discoverer.discover(interface, (_, _) => :failed("one\ntwo"))
  expect "{report}".lines()[..2] == [`join fails with "one\ntwo":`, `  v0 = join("a, b", c)`]

  // This was saved before reasons had escapes.
  saved = `{"entries":[{"failure":{"recipe":{"steps":[{"operation":`
    + `{"name":"join","arguments":["left","right"],"result":"joined"},"arguments":[`
    + `{"seed":{"kind":"left","text":"a, b"}},{"seed":{"kind":"right","text":"c"}}]}]},`
    + `"results":[],"fault":{"failed":"one\ntwo"}}}]}`
  expect json.encode(Suite.from_report(report)) == saved

  checked = discoverer.recheck(interface, (_, _) => :failed("one\ntwo"), json.decode<Suite>(saved))
  expect "{checked}".lines() == [
    `1 still failing (fails with "one\ntwo"), blaming join:`,
    `  v0 = join("a, b", c)  // fails with "one\ntwo", as before`,
    "1 still failing",
  ]
}

test "a seed is quoted for a comma outside its brackets, and a result isn't" {
  (text, printed) = each(
    ("list([1, 2])", "list([1, 2])"),
    ("(1, 2)", "(1, 2)"),
    (`{a: 1, b: 2}`, `{a: 1, b: 2}`),
    ("[1], [2]", `"[1], [2]"`),
    ("a, b", `"a, b"`),
    ("(a, b", `"(a, b"`),
    ("a), (b", `"a), (b"`),
  )

  expect "{explore_echo(text).tests[0]}" == "v0 = echo({printed})  // {text}"
}

fn spares_drop(call: Call<Text>) -> Bool { call.operation != "drop" }

// Lists all that a library prints, when one text is its seed, result, reason and check's name.
fn everything_printed(text: Str) -> List<Text> {
  var interface = echoes(text)
  interface.add_operation("drop", ["echo"], "nothing")
  interface.add_operation("lose", ["echo"], "nothing")
  interface.add_check(text, spares_drop)
  report = discoverer.discover(
    interface,
    (operation, _) => if operation == "lose" { :failed(text) } else { :returned(text) },
    discoverer.Options { turns: 30 },
  )

  var printed: List<Text> = ["{report}"]
  for outcome in [Outcome<Text>.returned(text), :failed(text), :rejected] {
    printed.push("{discoverer.recheck(interface, (_, _) => outcome, Suite.from_report(report))}")
    discoverer.verify(interface, (_, _) => outcome, report.tests[0]) catch e { printed.push("{e}") }
  }

  for fault in [Fault.check(text), :runaway_check(text), :failed(text)] {
    printed.push("{Flake { recipe: report.tests[0].recipe, fault }}")
  }

  printed + ["{Duplicate.check(text)}", "{Duplicate.seed(Seed { kind: "text", text })}"]
}

test "no seed, result, reason or check's name splits a line" (pieces: Pieces) {
  printed = everything_printed(pieces.map(piece => piece.text).join(""))
  expect printed.map(text => text.count("\n"))
    == everything_printed("x").map(text => text.count("\n"))
  expect printed.all(text => not text.replace("\n", "").has_controls())
}

test "any reason or check's name can be read back" (pieces: Pieces) {
  text = pieces.map(piece => piece.text).join("")
  for printed in [
    "{Fault.check(text)}",
    "{Fault.runaway_check(text)}",
    "{Fault.failed(text)}",
    "{Duplicate.check(text)}",
  ] {
    first = printed.find('"') else panic("it's in quotes")
    last = printed.find_last('"') else panic("it's in quotes")
    expect read_back(printed[first..last + 1]) == text
  }
}

// A part of a seed whose brackets are balanced.
type Term = word | comma | round(List<Term>) | square(List<Term>) | curly(List<Term>)

fn written(terms: [Term]) -> Text {
  terms
    .map(term => match term {
      :word => "a"
      :comma => ", "
      :round(inner) => "({written(inner)})"
      :square(inner) => "[{written(inner)}]"
      :curly(inner) => "\{{written(inner)}}"
    })
    .join("")
}

// Parts a call's arguments as a person would, at each comma that's outside quotes and brackets.
fn read_arguments(printed: Str) -> List<Text?> {
  var arguments = List<Text?>(), start = 0, depth = 0, is_quoted = false
  for at, byte in printed.bytes {
    match byte {
      '"' => is_quoted = not is_quoted
      '(' | '[' | '{' => depth += 1
      ')' | ']' | '}' => depth -= 1
      ',' if depth == 0 and not is_quoted => {
        arguments.push(read_back(printed[start..at]))
        start = at + 2
      }
      else => {}
    }
  }

  arguments.push(read_back(printed[start..]))
  arguments
}

test "a call's seeds can be told apart, and are only quoted if they need to be" (
  left: List<Term>,
  right: List<Term>,
) {
  var interface = Interface<Text>.new()
  interface.add_operation("join", ["left", "right"], "joined")
  interface.add_seeds("left", [written(left)])
  interface.add_seeds("right", [written(right)])
  report = discoverer.discover(interface, (_, _) => :returned(""), discoverer.Options { turns: 1 })
  printed = "{report.tests[0].recipe}".trim_prefix("v0 = join(").trim_suffix(")")
  expect read_arguments(printed) == [some(written(left)), some(written(right))]
  expect printed.starts_with("\"") == (left.is_empty() or left.has(:comma))
}
