import json
import ./samples { trace_text }

const failure = `{"test":"T1","build":"B7","passed":false`

fn expecting(build: Str) -> Expected {
  Expected { test: "T1", build, is_passed_a_condition: false }
}

fn says_failed(output: [u8], test: Str) -> Bool {
  failed_build(output, Expected { test, build: "B7", is_passed_a_condition: true }) is not none
}

test "a failure is found whatever follows it" (rest: [u8]) {
  expect says_failed(concat([failure, rest]), "T1")
}

test "a failure is found wherever the output is cut after it, and not before" {
  whole = trace_text("T1", "TT=T FT=F", passed: false)
  for size in 0..=whole.size {
    expect says_failed(whole[..size], "T1") == (size >= failure.size)
  }
}

test "a failure is found among stray lines, quotes and braces" {
  output = each(
    "a 5\" pipe \{ burst\n{failure}}\ndone",
    `{"test":"T1","why":"a 5" pipe { burst","passed":false}`,
    "\{\n  \"passed\" :\r\n\tfalse ,\n  \"test\": \"T\\u0031\"",
    `{"evaluations":[{"values":{"a":true}}],"passed":false,"test":"T`,
    `{"passed":false}`,
  )

  expect says_failed(output, "T1") and says_failed(concat([[0xff], output]), "T1")
}

test "a pass, another test's failure and a condition named `passed` aren't this test's failure" {
  output = each(
    `{"test":"T1","passed":true`,
    `{"test":"T1","passed":true,"steps":[{"passed":false}]}`,
    `{"test":"T1","passed":true,"why":"\"passed\":false"`,
    `{"test":"T1","bypassed":false,"passed_on":false`,
    `{"test":"T1","evaluations":[{"values": {"a":true,"passed":false}`,
    `{"test":"T10","passed":false`,
    `{"passed":false,"test":"T1\"s twin"`,
  )

  expect not says_failed(output, "T1")
}

test "a build is another only if it's named in full, and the expected one isn't" {
  expect failed_build(failure, expecting("B6")) == "B7"
  rest = each(`"build":"B7"`, `"build":"B`, "", `"tool":{"build":"9"},"build":"B7"`)
  expect failed_build(`{"passed":false,` + rest, expecting("B7")) == "B7"
}

test "a failure inside a rig's field is the test's only if the output is damaged" {
  stale = `{"test":"T0","build":"B7","passed":false,"steps":[{"passed":false}]}`
  expect not says_failed(stale, "T1") and says_failed(stale[..stale.size - 1], "T1")
}

test "a failure that a wrapper adds is found wherever the harness's output stops" {
  whole = trace_text("T1", "TT=T FT=F").replace(`"passed":true,`, "")
  ending = each(`],"passed":false}`, `{"passed":false}`, "\n{failure}}")
  for size in 0..=whole.size {
    expect failed_build(whole[..size] + ending, expecting("B7")) == "B7"
  }
}

test "a failure in well-formed JSON isn't hidden by a rig's field with an odd name" {
  field = each(`"C:\\":":{"`, `",x":":{"`, `"self\"test":"ram"`)
  expect failed_build("\{{field},\"passed\":false}", expecting("B7")) == "B7"
}

table Scrap | text: Str {
  quote     | `"`
  backslash | `\`
  colon     | ":"
  comma     | ","
  opening   | `{`
  closing   | `}`
  test_name | "test"
  build     | "build"
}

type Scraps = List<Scrap> where it.size <= 3

fn quoted(scraps: Scraps) -> Text { json.quote(scraps.map(scrap => scrap.text).join("")) }

test "in well-formed JSON, no text in a rig's fields changes whose failure it is" (
  fields: List<(Scraps, Scraps)>,
) {
  var added = Map<Text, Text>()
  for (name, value) in fields {
    if quoted(name) is not `"test"` | `"build"` { added[quoted(name)] = quoted(value) }
  }

  start = "\{" + added.map((name, value) => "{name}:{value},").join("")
  expect failed_build(start + `"passed":false}`, expecting("B7")) == "B7"
  expect failed_build(start + `"build":"B6","passed":false}`, expecting("B7")) == "B6"
  expect failed_build(start + `"test":"T2","passed":false}`, expecting("B7")) is none
}
