# Notes

## Open questions about the spec
- **May both halves of a pair come from one test?** The spec says "two runs", so they may not. A test
  that evaluates a decision both ways still needs a partner.
- **What is a test "predicted to show"?** Every condition that would change a decision's outcome if
  it alone were flipped in one of the test's predictions, whether or not a partner is in sight. So a
  test that has no partner still runs, and one that is predicted to show nothing is dropped at once.
- **Which is "the same build"?** The one that the plan names. Two runs on some other build aren't a
  pair, even if they agree with each other.
- **What about a condition that short-circuiting skipped?** It wasn't observed, so that evaluation
  isn't evidence. The rigs have to record every condition of a decision.
- **What if an observed outcome contradicts the expression?** Then the program or the plan is wrong,
  so that evaluation isn't evidence, and the report says so.

## Rules that must always hold
1. The two runs of an evidence pair differ in exactly that one condition, and in the outcome.
2. Only what passing tests observed on the build under test is evidence. A prediction never is.
3. A condition is reported as lacking a pair only if the runs that count hold none.
4. A waiting test is dropped only when everything it was predicted to show is already shown.
5. A rig does one thing at a time, and runs a test only in that test's setup. No test is on two rigs
   at once, or runs again after it has passed or failed.
6. Unless it's interrupted, the command doesn't stop while a test that a rig could run is waiting,
   and it doesn't go on forever.
