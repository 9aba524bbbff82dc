const sample = """
  \{
    "build": "B7",
    "decisions": [\{"name": "warn", "expression": "up and low"}],
    "rigs": [\{"name": "bench", "setups": ["air"], "reconfigure_seconds": 90}],
    "tests": [
      \{"name": "T1", "setup": "air", "seconds": 2.5, "predicts": [
        \{"decision": "warn", "values": \{"low": false, "up": true}},
        \{"decision": "warn", "values": \{"up": true, "low": false}}
      ]},
      \{"name": "T2", "setup": "air", "predicts": []}
    ]
  }
  """

// Returns why the sample is refused after this edit.
fn refusal(from: Str, to: Str) -> Text {
  _ = parse(sample.replace(from, to)) catch e { return e.message }
  "accepted"
}

test "a plan is read, with values in the expression's order and no prediction repeated" {
  plan = parse(sample)
  expect plan.build == "B7"
  expect plan.rigs == [Rig { name: "bench", setups: ["air"], reconfigure_time: 90s }]
  expect plan.tests[0] == Test {
    name: "T1",
    setup: "air",
    run_time: 2.5s,
    predictions: [Vector { decision: 0, values: [true, false] }],
    shows: [Condition { decision: 0, position: 1 }],
  }

  expect plan.tests[1].run_time == 1m and plan.tests[1].shows.is_empty()
}

test "a mistake in a plan is refused, and named" {
  expect refusal("T2", "T1") == "two tests are named T1"
  expect refusal(`["air"]`, `["sea"]`) == "test T1: no rig has the setup air"
  expect refusal(`"name": "warn"`, `"name": "x"`) == `test T1: no decision is named "warn"`
  expect refusal(`"low": false, `, "") == "test T1, decision warn: low has no value"
  expect refusal("up and low", "up") == `test T1, decision warn: "low" isn't one of its conditions`
  expect refusal("up and low", "up and")
    == "decision warn: expected the name of a condition, on line 1, column 7"
  expect refusal(`{"name": "warn", "expression": "up and low"}`, "") == "there are no decisions"
  expect refusal("2.5", each("-1", "0")).contains("must be more than 0")
  expect refusal(`"seconds"`, `"secs"`).contains("line 6: the name at column 36 isn't allowed")
  expect refusal(`"low": false, `, `"low": false, "low": true, `).contains("appears twice")
}

test "a name can't be blank, look like an option or hold a line break" {
  expect refusal("T2", each("", " ", "--all", "+x", `a\nb`)).contains("must be one line of text")
}

test "a test's list gathers what each of its predictions shows, in each decision" {
  plan = parse("""
    \{
      "build": "B7",
      "decisions": [
        \{"name": "warn", "expression": "up and low"}, \{"name": "arm", "expression": "low or up"}
      ],
      "rigs": [\{"name": "bench", "setups": ["air"]}],
      "tests": [\{"name": "T1", "setup": "air", "predicts": [
        \{"decision": "arm", "values": \{"up": true, "low": false}},
        \{"decision": "warn", "values": \{"up": false, "low": false}},
        \{"decision": "warn", "values": \{"up": false, "low": true}}
      ]}]
    }
    """)

  expect plan.tests[0].shows.map(each => (each.decision, each.position)) == [(1, 1), (0, 0)]
}
