// Looks for a test's failure in output that isn't a readable trace. A harness is likeliest to
// crash, misquote a message or print stray lines when its test has just failed, so this searches
// the bytes and relies on neither quotes nor braces being balanced.
import json { Json }

data Verdict { passed: Bool }

Verdict is Json

// Whether the output has `"passed": false`, and isn't plainly a pass or another test's trace.
pub fn says_failed(output: [u8], test: Str) -> Bool {
  has_failure(output) and not is_plain_pass(output) and other_than(output, "test", test) is none
}

// Returns the build that the output names, unless it names the expected one or none at all.
pub fn other_build(output: [u8], expected: Str) -> Text? { other_than(output, "build", expected) }

fn has_failure(output: [u8]) -> Bool {
  any at in 0..output.size {
    value_at(output, at, "passed") is some(value)
      and value.starts_with("false")
      and not is_among_values(output[..at])
  }
}

// In well-formed JSON, the verdict can be told from a `passed` that's inside one of the rig's
// fields.
fn is_plain_pass(output: [u8]) -> Bool {
  (json.decode_strict<Verdict>(output, ignores_unknown_names: true) catch _ { return false }).passed
}

// Whether this ends inside an evaluation's `values`, where a condition may be named `passed`.
fn is_among_values(before: [u8]) -> Bool {
  (outside, some(inside)) = before.cut_last('{') else return false
  name = outside.trim_end().strip_suffix(":") else return false
  name.trim_end().ends_with(`"values"`) and not inside.has('}')
}

fn other_than(output: [u8], field: Str, expected: Str) -> Text? {
  var other: Text? = none
  for at in 0..output.size {
    value = value_at(output, at, field) else continue
    text = leading_text(value) else continue
    if text == expected { return none }
    other = text
  }

  other
}

// If `"field":` begins at this offset, returns all that follows it.
fn value_at(output: [u8], at: Size, field: Str) -> [u8]? {
  name = try output[at..].strip_prefix(`"`)
  rest = try (try name.strip_prefix(field)).strip_prefix(`"`)
  (try rest.trim_start().strip_prefix(":")).trim_start()
}

// Returns the JSON string that these bytes begin with, unless it's cut short or malformed.
fn leading_text(bytes: [u8]) -> Text? {
  var end = 1
  while end < bytes.size and bytes[end] != '"' {
    end += if bytes[end] == '\\' { 2 } else { 1 }
  }

  json.unquote(try (try bytes.slice(0, end + 1)).utf8())
}
