// Shows the library's own texts so that they keep to their lines, and can't be misread.

// Whether a text keeps to its line, and can't be taken for a result's name.
spec fn is_unmistakable(shown: Str) -> Bool {
  not shown.has_controls()
    and if shown.size >= 2 and shown[0] == 'v' {
      any at in 1..shown.size { shown[at] is not '0'..='9' }
    }
}

// Shows the text of a seed or a result. It's quoted if it would otherwise be invisible, split its
// line, or read as something else.
internal fn legible(text: Str) -> Text {
  claim is_unmistakable(result)

  needs_quotes = text.is_empty()
    or text.starts_with(" ")
    or text.ends_with(" ")
    or text.starts_with("\"")
    or text.has_controls()
    or is_result_name(text)
  if needs_quotes { quoted(text) } else { text }
}

// Shows a seed, which also mustn't read as two arguments.
internal fn legible_seed(text: Str) -> Text {
  claim is_unmistakable(result)

  if has_loose_comma(text) { quoted(text) } else { legible(text) }
}

internal fn quoted(text: Str) -> Text {
  claim not result.has_controls()
  claim result.size >= 2 and result[0] == '"'

  var shown = "\""
  for char in text.chars {
    invariant not shown.has_controls()

    shown += escaped(char)
  }

  shown + "\""
}

// Whether a comma is outside every pair of round, square or curly brackets.
fn has_loose_comma(text: Str) -> Bool {
  var first_loose: Size? = none, unclosed = List.filled(3, List<Size>())
  for at, byte in text.bytes {
    if byte == ',' and first_loose is none { first_loose = at }
    if "([\{".bytes.find(byte) is some(shape) { unclosed[shape].push(at) }
    if ")]}".bytes.find(byte) is some(shape) and unclosed[shape].pop() is some(opened) {
      if first_loose is some(comma) and opened < comma { first_loose = none }
    }
  }

  first_loose is not none
}

fn is_result_name(text: Str) -> Bool {
  digits = text.strip_prefix("v") else return false
  not digits.is_empty() and digits.bytes.all(byte => byte.is_digit())
}

fn escaped(char: Char) -> Text {
  claim not result.has_controls()

  match char {
    '\n' => `\n`
    '\t' => `\t`
    '"' => `\"`
    '\\' => `\\`
    _ if "{char}".has_controls() => "\\u\{{Int(char).hex(1)}}"
    else => "{char}"
  }
}
