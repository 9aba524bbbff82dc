import ./samples { evaluation, small_plan, trace_text }

fn read_trace(text: Str) -> Trace {
  parse(text, small_plan("a and b", ["r air"], ["T1 air TT"]), 0)
}

test "a trace is read, with no evaluation repeated" {
  expect read_trace(trace_text("T1", "TT=T FT=F TT=T", passed: false, build: "B6")) == Trace {
    build: "B6",
    passed: false,
    evaluations: [evaluation("TT", true), evaluation("FT", false)],
    warnings: [],
  }
}

test "an evaluation that can't be evidence is set aside, and the rest are kept" {
  (from, to, warning) = each(
    (`,"b":false`, "", "warn: b has no value"),
    (`"b":false`, `"b":null`, "warn: b has no value"),
    (`"b":false`, `"b":false,"c":true`, `warn: "c" isn't one of its conditions`),
    (`"b":false`, `"b":false,"c":null`, `warn: "c" isn't one of its conditions`),
    (`"outcome":false`, `"outcome":true`, "warn: a=F b=F -> T contradicts its expression"),
    (`"warn","values":{"a":false`, `"x","values":{"a":false`, `the plan has no decision named "x"`),
  )

  trace = read_trace(trace_text("T1", "FF=F TT=T FF=F").replace(from, to))
  expect trace.evaluations == [evaluation("TT", true)] and trace.warnings == [warning]
}

test "a trace that's cut short, lacks a verdict, passes twice or is another test's is refused" {
  whole = trace_text("T1", "TT=T")
  expect read_trace(whole[..each(0, 20, whole.size - 1)]) fails InvalidTrace { .. }
  expect read_trace(
    whole.replace(`"passed":true,`, each("", `"passed":true,"passed":true,`))
  ) fails InvalidTrace { .. }
  expect read_trace(trace_text("T2", "TT=T")) fails InvalidTrace {
    message: `the trace is of another test, "T2"`,
  }
}

test "a rig may add fields of its own" {
  expect read_trace(trace_text("T1", "TT=T").replace(`"passed"`, `"at":5,"passed"`)).passed
}

test "a failure is believed even if the rest of its trace can't be read" {
  (from, to) = each(
    (`,"evaluations":[`, `,"seen":[`),
    (`"outcome":true`, `"outcome":"yes"`),
    (`"a":true`, `"a":1`),
    (`"a":true`, `"a":true,"a":true`),
    (`"passed":false`, `"passed":false,"passed":true`),
    (`"build":"B7",`, ""),
    (`]}`, ""),
  )

  trace = read_trace(trace_text("T1", "TT=T", passed: false).replace(from, to))
  expect not trace.passed and trace.build == "B7" and trace.evaluations.is_empty()
  expect trace.warnings.size == 1 and trace.warnings[0].starts_with("the trace can't be read: ")
}

test "an unreadable failure of another test, or on another build, isn't this one's" {
  expect read_trace(`{"test":"T2","build":"B7","passed":false}`) fails InvalidTrace { .. }
  expect read_trace(`{"test":"T1","build":"B6","passed":false}`).build == "B6"
}

test "a value goes with its name, in whatever order the trace gives them" {
  text = trace_text("T1", "TF=F").replace(`"a":true,"b":false`, `"b":true,"a":false`)
  expect read_trace(text).evaluations == [evaluation("FT", false)]
}

test "a failure isn't hidden by a `build` or a `test` that's in another object" {
  trace = read_trace(
    each(
      `{"test":"T1","passed":false,"rig":{"build":"fpga-9"}}`,
      `{"event":"boot","build":"loader-3"} {"test":"T1","passed":false}`,
      `{"build":"B7","passed":false,"steps":[{"test":"ram"}],"te`,
    )
  )

  expect not trace.passed and trace.build == "B7"
}

test "a failure is believed if a wrapper adds it after the harness died among the values" {
  expect not read_trace(`{"test":"T1","evaluations":[{"values":{"a":true,],"passed":false}`).passed
}

test "a failure is believed if its name is written with an escape" {
  expect not read_trace(`{"test":"T1","build":"B7","pass\u0065d":false}`).passed
}
