// Looks for a test's failure in output that isn't a readable trace. A harness is likeliest to
// crash, misquote a message or print stray lines when its test has just failed, so a verdict is
// found whether or not quotes and braces are balanced. They only serve to tell whose it is.
import json { Json }

// The test that was run, the plan's build, and whether one of its conditions is named `passed`.
pub data Expected { test: Str, build: Str, is_passed_a_condition: Bool }

data Verdict { passed: Bool }

Verdict is Json

// `value` is all that follows the colon. `object` is the offset of the last outermost `{`.
data Field { name: Text, value: [u8], place: Place, object: Size }

// A field is the outermost object's own, or is in an evaluation's `values`, where a condition may
// be named `passed`, or is anywhere else.
type Place = own | among_values | elsewhere

// What one outermost object's own fields say.
data Statement {
  object: Size,
  has_failed: Bool = false,
  is_of_other_test: Bool = false,
  other_build: Text? = none,
}

// Returns the build on which the output says that the test failed. A `"passed": false` is taken to
// be about the expected test and build, unless it's an outermost object's own and that names
// others. A blank test or build names none.
pub fn failed_build(output: [u8], expected: Expected) -> Text? {
  claim result == expected.build or not is_blank(result)

  if not output.contains("false") { return none }
  verdict = plain_verdict(output)
  if verdict == true { return none }
  is_damaged = verdict is none

  // Damage can make a rig's names look like the trace's own, so the expected ones prevail.
  var names_test = false, names_build = false
  each_field(output, is_damaged, field => if is_damaged or field.place is :own {
    if field.name == "test" and field.text() == expected.test { names_test = true }
    if field.name == "build" and field.text() == expected.build { names_build = true }
  })

  var found: Text? = none, statement = Statement { object: 0 }
  each_field(output, is_damaged, field => {
    invariant found == expected.build or not is_blank(found)
    invariant not is_blank(statement.other_build)

    if field.object != statement.object {
      statement.conclude(edit found, expected.build)
      statement = Statement { object: field.object }
    }

    match field.place {
      :own if field.name == "test" and not names_test => if not field.is_blank() {
        statement.is_of_other_test = field.whole_text() is not none
      }
      :own if field.name == "build" and not names_build => if not field.is_blank() {
        statement.other_build = field.whole_text()
      }
      :own => if field.is_failure() { statement.has_failed = true }
      :among_values if expected.is_passed_a_condition => {}
      else => if field.is_failure() and is_damaged { found = expected.build }
    }
  })

  statement.conclude(edit found, expected.build)
  found
}

spec fn is_blank(build: Text?) -> Bool { build is some(name) and name.is_blank() }

// A failure on the expected build is never replaced by one on another.
fn Statement.conclude(self, edit found: Text?, build: Str) {
  if @has_failed and not @is_of_other_test and found != build { found = @other_build else build }
}

// In well-formed JSON, the verdict can be told from a `passed` that's inside one of the rig's
// fields.
fn plain_verdict(output: [u8]) -> Bool? {
  (json.decode_strict<Verdict>(output, ignores_unknown_names: true) catch _ { return none }).passed
}

fn Field.is_failure(self) -> Bool { @name == "passed" and @value.starts_with("false") }

fn Field.is_blank(self) -> Bool { @text() is some(text) and text.is_blank() }

// Returns the field's value if it's a string, unless that's cut short or malformed.
fn Field.text(self) -> Text? { json.unquote(try (try @quoted()).utf8()) }

// The same, unless the string was only closed by other output that ran into it.
fn Field.whole_text(self) -> Text? {
  rest = try @value.strip_prefix(try @quoted())
  if rest.trim_start().first() is none | some(',' | '}') { @text() } else { none }
}

fn Field.quoted(self) -> [u8]? {
  var end = 1
  while end < @value.size and @value[end] != '"' {
    end += if @value[end] == '\\' { 2 } else { 1 }
  }

  @value.slice(0, end + 1)
}

// A name that seems to be inside a string is only a field's if the output is damaged.
fn each_field(output: [u8], is_damaged: Bool, visit: fn(Field)) {
  var object = 0, depth = 0, name_end = 0
  var is_in_text = false, is_escaped = false, is_among_values = false
  for at, byte in output {
    if at < name_end { continue }
    if byte == '"'
        and (is_damaged or not is_in_text)
        and leading_name(output[at..]) is some((name, value)) {
      place: Place = if is_among_values {
        :among_values
      } else if depth == 1 {
        :own
      } else {
        :elsewhere
      }

      visit(Field { name, value, place, object })
      if value.starts_with("\{") { is_among_values = name == "values" }

      // A stray quote misleads this only as far as the next name, or the next line.
      (name_end, is_in_text) = (output.size - value.size, false)
    } else {
      match byte {
        '"' if not is_escaped => is_in_text = not is_in_text
        '\n' => is_in_text = false
        '{' if not is_in_text => {
          if depth == 0 { object = at }
          depth += 1
        }
        '}' if not is_in_text and depth > 0 => depth -= 1
        else => {}
      }

      // Values hold no bracket, so they end at the first one, even if they were cut off.
      if byte is '}' | '[' | ']' or byte == '{' and at != name_end { is_among_values = false }
    }

    is_escaped = byte == '\\' and not is_escaped
  }
}

// If these bytes begin with `"name":`, returns the name and all that follows.
fn leading_name(bytes: [u8]) -> (Text, [u8])? {
  (name, rest) = (try bytes.strip_prefix(`"`)).cut('"')
  value = (try (try rest).trim_start().strip_prefix(":")).trim_start()

  // These are what's between two strings, and a quotation inside one.
  if name.trim_start().first() is some(',' | ']' | '}') or name.ends_with("\\") { return none }
  (try json.unquote(try (try bytes.slice(0, name.size + 2)).utf8()), value)
}
