import random
import ./samples { evaluation, small_plan, trace_text }

fn read_trace(text: Str) -> Trace {
  parse(text, small_plan("a and b", ["r air"], ["T1 air TT"]), 0)
}

test "a trace is read, with no evaluation repeated" {
  expect read_trace(trace_text("T1", "TT=T FT=F TT=T", passed: false, build: "B6")) == Trace {
    build: "B6",
    passed: false,
    evaluations: [evaluation("TT", true), evaluation("FT", false)],
    warnings: [],
  }
}

test "an evaluation that can't be evidence is set aside, and the rest are kept" {
  (from, to, warning) = each(
    (`,"b":false`, "", "warn: b has no value"),
    (`"b":false`, `"b":null`, "warn: b has no value"),
    (`"b":false`, `"b":false,"c":true`, `warn: "c" isn't one of its conditions`),
    (`"b":false`, `"b":false,"c":null`, `warn: "c" isn't one of its conditions`),
    (`"outcome":false`, `"outcome":true`, "warn: a=F b=F -> T contradicts its expression"),
    (`"warn","values":{"a":false`, `"x","values":{"a":false`, `the plan has no decision named "x"`),
  )

  trace = read_trace(trace_text("T1", "FF=F TT=T FF=F").replace(from, to))
  expect trace.evaluations == [evaluation("TT", true)] and trace.warnings == [warning]
}

test "a trace that's cut short, lacks a verdict, passes twice or is another test's is refused" {
  whole = trace_text("T1", "TT=T")
  expect read_trace(whole[..each(0, 20, whole.size - 1)]) fails InvalidTrace { .. }
  expect read_trace(
    whole.replace(`"passed":true,`, each("", `"passed":true,"passed":true,`))
  ) fails InvalidTrace { .. }
  expect read_trace(trace_text("T2", "TT=T")) fails InvalidTrace {
    message: `the trace is of another test, "T2"`,
  }
}

test "a rig may add fields of its own" {
  expect read_trace(trace_text("T1", "TT=T").replace(`"passed"`, `"at":5,"passed"`)).passed
}

test "a failure is believed even if the rest of its trace can't be read" {
  (from, to) = each(
    (`,"evaluations":[`, `,"seen":[`),
    (`"outcome":true`, `"outcome":"yes"`),
    (`"a":true`, `"a":1`),
    (`"a":true`, `"a":true,"a":true`),
    (`"passed":false`, `"passed":false,"passed":true`),
    (`"build":"B7",`, ""),
    (`]}`, ""),
  )

  trace = read_trace(trace_text("T1", "TT=T", passed: false).replace(from, to))
  expect not trace.passed and trace.build == "B7" and trace.evaluations.is_empty()
  expect trace.warnings.size == 1 and trace.warnings[0].starts_with("the trace can't be read: ")
}

test "an unreadable failure of another test, or on another build, isn't this one's" {
  expect read_trace(`{"test":"T2","build":"B7","passed":false}`) fails InvalidTrace { .. }
  expect read_trace(`{"test":"T1","build":"B6","passed":false}`).build == "B6"
}

test "a value goes with its name, in whatever order the trace gives them" {
  text = trace_text("T1", "TF=F").replace(`"a":true,"b":false`, `"b":true,"a":false`)
  expect read_trace(text).evaluations == [evaluation("FT", false)]
}

test "a failure isn't hidden by a `build` or a `test` that's in another object" {
  trace = read_trace(
    each(
      `{"test":"T1","passed":false,"rig":{"build":"fpga-9"}}`,
      `{"event":"boot","build":"loader-3"} {"test":"T1","passed":false}`,
      `{"build":"B7","passed":false,"steps":[{"test":"ram"}],"te`,
    )
  )

  expect not trace.passed and trace.build == "B7"
}

test "a failure is believed if a wrapper adds it after the harness died among the values" {
  expect not read_trace(`{"test":"T1","evaluations":[{"values":{"a":true,],"passed":false}`).passed
}

test "a `passed` among unfinished values is the verdict, unless a condition has that name" {
  output = `{"test":"T1","evaluations":[{"values":{"passed":false}`
  expect not read_trace(output).passed
  expect parse(output, small_plan("passed", ["r air"], ["T1 air"]), 0) fails InvalidTrace { .. }
}

test "a failure is believed if its name is written with an escape" {
  expect not read_trace(`{"test":"T1","build":"B7","pass\u0065d":false}`).passed
}

// What a trace itself says of its test or its build.
type Naming = unnamed | empty | spaces | expected | other

// Something that a rig prints, in a field of its own or on a line of its own.
type Aside = other_names | expected_names | steps | opening | closing | quoted | colons
type Asides = List<Aside> where it.size <= 3

table aside_text(aside: Aside) -> Str {
  :other_names    => `{"test":"ram","build":"fpga-9"}`
  :expected_names => `{"test":"T1","build":"B7"}`
  :steps          => `[{"test":"ram","passed":true},{"values":{"build":"9"}}]`
  :opening        => `{"build":"9","why":"a { b"}`
  :closing        => `{"why":"a } b","test":"ram"}`
  :quoted         => `{"why":"\"a\": } \" \\","build":"9"}`
  :colons         => `{"build":"9","words":["a",":b"]}`
}

data Failure { test: Naming, build: Naming, fields: Asides, order: u8 }

fn Failure.text(self) -> Text {
  var fields: List<Text> = [`"passed":false`]
  if @test is :empty { fields.push(`"test":""`) }
  if @test is :spaces { fields.push(`"test":" \t"`) }
  if @test is :expected { fields.push(`"test":"T1"`) }
  if @test is :other { fields.push(`"test":"T2"`) }
  if @build is :empty { fields.push(`"build":""`) }
  if @build is :spaces { fields.push(`"build":"  "`) }
  if @build is :expected { fields.push(`"build":"B7"`) }
  if @build is :other { fields.push(`"build":"B6"`) }
  for at, aside in @fields { fields.push("\"rig{at}\":{aside_text(aside)}") }

  var rng = random.new(@order)
  rng.shuffle(edit fields)
  "\{{fields.join(", ")}}"
}

// Returns the build on which this output is taken to say that T1 failed.
fn failed_build(output: Str) -> Text? {
  trace = read_trace(output) catch InvalidTrace(_) { return none }
  if trace.passed { none } else { trace.build }
}

test "a failure is of the test and the build that it names, unless that's in doubt" (
  failure: Failure,
  before: Asides,
  after: Asides,
) {
  lines = before.map(aside => Text(aside_text(aside)))
    + [failure.text()]
    + after.map(aside => Text(aside_text(aside)))
  found = failed_build(lines.join("\n"))

  // In damaged output, names that seem to be another object's may be the trace's own.
  is_in_doubt = lines.size > 1 and (before + failure.fields + after).has(:expected_names)
  if is_in_doubt {
    expect found == "B7"
  } else if failure.test is :other {
    expect found is none
  } else {
    expect found == if failure.build is :other { "B6" } else { "B7" }
  }
}

test "a failure is believed wherever it's cut off, if it or a wrapper gave the verdict" (
  failure: Failure,
) {
  whole = failure.text().replace("T2", "T1").replace("B6", "B7")
  for size in 0..whole.size {
    if whole[..size].contains(`"passed":false`) { expect failed_build(whole[..size]) == "B7" }
    expect failed_build(whole[..size] + `],"passed":false}`) == "B7"
  }
}

test "a failure isn't hidden if damage makes a rig's field look like the trace's own" {
  trace = read_trace(`{"passed":false,"rig":"test":"ram","build":"9"},"test":"T1","build":"B7"}`)
  expect not trace.passed and trace.build == "B7"
}

test "a failure is believed whichever byte is lost or changed, if its three fields are left" (
  fields: Asides,
  order: u8,
) {
  whole = Failure { test: :expected, build: :expected, fields, order }.text()
  for at in 0..whole.size {
    for noise in ["", `"`, `{`, `}`, `\`, "\n"] {
      damaged = whole[..at] + noise + whole[at + 1..]
      if [`"passed":false`, `"test":"T1"`, `"build":"B7"`].all(
        field => damaged.count(field) == whole.count(field)
      ) {
        expect failed_build(damaged) == "B7"
      }
    }
  }
}

test "a readable failure with a blank build is final, and has just one warning" {
  text = trace_text("T1", each("", "TT=T FT=T"), passed: false, build: each("", "  ", `\u0020`))
  expect read_trace(text)
    == Trace { build: "B7", passed: false, evaluations: [], warnings: ["the trace names no build"] }
}

test "a damaged failure with a blank build is final" {
  output = each(
    `{"test":"T1","build":"","passed":false}`,
    `{"test":"T1","build":" ","passed":false,"evalua`,
    `crash! {"test":"T1","build":"","passed":false,"evaluations":[]}`,
    `{"build":"B6","passed":false} {"build":"","passed":false} {"build":"B6","passed":false}`,
  )

  trace = read_trace(output)
  expect not trace.passed and trace.build == "B7"
  expect trace.warnings.size == 1 and trace.warnings[0].starts_with("the trace can't be read: ")
}

test "a blank build doesn't make a pass, or another test's failure, this one's on this build" {
  blank = each("", "  ")
  expect read_trace(trace_text("T1", "TT=T", build: blank)).build == blank
  expect read_trace(trace_text("T2", "", passed: false, build: blank)) fails InvalidTrace { .. }
}

test "a readable failure with a blank test is this test's, on the build that it names" {
  (written, build) = each(("B7", "B7"), ("", "B7"), ("B6", "B6"))
  text = trace_text(each("", "  ", `\t`), each("", "TT=T FT=T"), passed: false, build: written)
  expect read_trace(text)
    == Trace { build, passed: false, evaluations: [], warnings: ["the trace names no test"] }
}

test "a blank test doesn't make a pass, or another test's failure, this one's" {
  expect read_trace(trace_text("", "TT=T")) fails InvalidTrace {
    message: `the trace is of another test, ""`,
  }

  expect read_trace(`{"test":"T2","test":"","passed":false}`) fails InvalidTrace { .. }
}
