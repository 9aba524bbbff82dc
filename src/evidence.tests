fn seen(values: [Bool], outcome: Bool) -> Evaluation {
  Evaluation { vector: Vector { decision: 0, values }, outcome }
}

fn passing(evaluations: [Evaluation]) -> Run {
  Run { test: 0, rig: "r0", build: "B7", passed: true, evaluations }
}

fn shown_by(runs: [Run]) -> List<Size> {
  var evidence = Evidence.new("B7")
  for run in runs { evidence.add(run) }
  evidence.pairs.keys().map(condition => condition.position)
}

const both = seen([true, true], true)
const only_first = seen([true, false], false)

test "two runs that differ in one condition and in the outcome are a pair" {
  var evidence = Evidence.new("B7")
  for run in [passing([both]), passing([both]), passing([only_first])] { evidence.add(run) }
  expect evidence.pairs.size == 1
  expect evidence.pairs.get(Condition { decision: 0, position: 1 }) == Pair {
    earlier: Sighting { run: 0, evaluation: both },
    later: Sighting { run: 2, evaluation: only_first },
  }
}

test "runs that differ in two conditions, in none, or not in the outcome aren't a pair" {
  other = each(seen([false, false], false), seen([true, true], false), seen([true, false], true))
  expect shown_by([passing([both]), passing([other])]) == []
}

test "evaluations of two decisions aren't a pair" {
  other = Evaluation { ..only_first, vector: Vector { decision: 1, values: [true, false] } }
  expect shown_by([passing([both]), passing([other])]) == []
}

test "a run isn't its own partner" {
  expect shown_by([passing([both, only_first])]) == []
  expect shown_by([passing([both, only_first]), passing([both])]) == [1]
}

test "a failed run, or one on another build, is never half of a pair" {
  good = passing([only_first])
  bad = each(Run { ..passing([both]), passed: false }, Run { ..passing([both]), build: "B6" })
  expect shown_by([good, bad]) == [] and shown_by([bad, good]) == []
  expect shown_by([bad, Run { ..bad, evaluations: [only_first] }]) == []
}

test "a distrusted rig's run is never half of a pair, and doesn't hide another rig's" {
  var evidence = Evidence.new("B7", distrusted: ["r1"])
  evidence.add(Run { ..passing([both]), rig: "r1" })
  evidence.add(passing([only_first]))
  evidence.add(Run { ..passing([both]), rig: "r1" })
  expect evidence.pairs.is_empty() and evidence.first_run_with(both) is none

  evidence.add(Run { ..passing([both]), rig: "r10" })
  expect evidence.pairs.values().map(pair => (pair.earlier.run, pair.later.run)) == [(1, 3)]
}
