import ./samples { trace_text }

const failure = `{"test":"T1","build":"B7","passed":false`

test "a failure is found whatever follows it" (rest: [u8]) {
  expect says_failed(concat([failure, rest]), "T1")
}

test "a failure is found wherever the output is cut after it, and not before" {
  whole = trace_text("T1", "TT=T FT=F", passed: false)
  for size in 0..=whole.size {
    expect says_failed(whole[..size], "T1") == (size >= failure.size)
  }
}

test "a failure is found among stray lines, quotes and braces" {
  output = each(
    "a 5\" pipe \{ burst\n{failure}}\ndone",
    `{"test":"T1","why":"a 5" pipe { burst","passed":false}`,
    "\{\n  \"passed\" :\r\n\tfalse ,\n  \"test\": \"T\\u0031\"",
    `{"evaluations":[{"values":{"a":true}}],"passed":false,"test":"T`,
    `{"passed":false}`,
  )

  expect says_failed(output, "T1") and says_failed(concat([[0xff], output]), "T1")
}

test "a pass, another test's failure and a condition named `passed` aren't this test's failure" {
  output = each(
    `{"test":"T1","passed":true`,
    `{"test":"T1","passed":true,"steps":[{"passed":false}]}`,
    `{"test":"T1","passed":true,"why":"\"passed\":false"`,
    `{"test":"T1","bypassed":false,"passed_on":false`,
    `{"test":"T1","evaluations":[{"values": {"a":true,"passed":false}`,
    `{"test":"T10","passed":false`,
    `{"passed":false,"test":"T1\"s twin"`,
  )

  expect not says_failed(output, "T1")
}

test "a build is another only if it's named in full, and the expected one isn't" {
  expect other_build(failure, "B6") == "B7"
  expect other_build(each(failure, `{"build":"B`, "", `{"tool":{"build":"9"},"build":"B7"`), "B7")
    is none
}
