import ./samples { begin_test, run_test, small_plan, trace_text }
import ./trace

test "a report has the pairs, what each other condition lacks, and every test's fate" {
  tests: [Str] = [
    "T0 air TTF", "T1 air TFF", "T2 air FTF", "T3 air FTF", "T4 air FFF", "T5 sea TFT",
    "T6 air TFF", "T7 air TFT",
  ]

  var campaign = Campaign.new(small_plan("a and (b or c)", ["r0 air sea"], tests))
  run_test(edit campaign, 0, 0, "TTF=T")
  run_test(edit campaign, 0, 1, "TFF=F", passed: false)
  run_test(edit campaign, 0, 2, "FTF=F FFT=F TTT=F")
  campaign.start(0, 5)
  campaign.fail_job(0, "it broke")
  begin_test(edit campaign, 0, 7)
  expect render(campaign) == """
    Build B7: 1 of 3 conditions shown

    Evidence pairs
      warn: a
        a=T b=T c=F -> T  (T0 on r0)
        a=F b=T c=F -> F  (T2 on r0)

    Conditions lacking a pair
      warn: b
        a=T b=T c=F -> T  (T0 on r0)
        another test has to observe a=T b=F c=F -> F
      warn: c
        no passing test observed values at which it decides the outcome

    Tests
      T0: passed on r0
      T1: FAILED on r0
      T2: passed on r0, but not as predicted
      T3: dropped, as all that it was predicted to show is shown
      T4: dropped, as it was predicted to show nothing
      T5: has no result, as no rig could run it
      T6: still waiting
      T7: interrupted on r0

    Warnings
      T2 on r0: not evidence: warn: a=T b=T c=T -> F contradicts its expression
      T5 on r0: it broke

    """
}

test "a rig's words can't move the cursor, break a line or reverse the text of a report" {
  var campaign = Campaign.new(small_plan("a", ["r0 air"], ["T0 air T"]))
  begin_test(edit campaign, 0, 0)
  text =
    trace_text("T0", "T=T").replace(each(`"B7"`, `"warn"`, `"a"`), `"x\u009b\u202e\u2028\u007f"`)
  campaign.finish_run(0, trace.parse(text, campaign.plan, 0))
  report = render(campaign)
  expect report.contains(`"x`)
    and report.char_list().all(c => c == '\n' or not c.is_unsafe_to_print())
}
