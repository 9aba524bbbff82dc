import ./result_file { Label }
import ./samples { begin_test, label, run_test, small_plan, trace_text }
import ./trace

test "a report has the pairs, what each other condition lacks, and every test's fate" {
  tests: [Str] = [
    "T0 air TTF", "T1 air TFF", "T2 air FTF", "T3 air FTF", "T4 air FFF", "T5 sea TFT",
    "T6 air TFF", "T7 air TFT",
  ]

  var campaign = Campaign.new(small_plan("a and (b or c)", ["r0 air sea"], tests))
  run_test(edit campaign, 0, 0, "TTF=T")
  run_test(edit campaign, 0, 1, "TFF=F", passed: false)
  run_test(edit campaign, 0, 2, "FTF=F FFT=F TTT=F")
  campaign.start(0, 5)
  campaign.fail_job(0, "it broke")
  begin_test(edit campaign, 0, 7)
  expect render(campaign) == """
    Build B7: 1 of 3 conditions shown

    Evidence pairs
      warn: a
        a=T b=T c=F -> T  (T0 on r0)
        a=F b=T c=F -> F  (T2 on r0)

    Conditions lacking a pair
      warn: b
        a=T b=T c=F -> T  (T0 on r0)
        another test has to observe a=T b=F c=F -> F
      warn: c
        no passing test observed values at which it decides the outcome

    Tests
      T0: passed on r0
      T1: FAILED on r0
      T2: passed on r0, but not as predicted
      T3: dropped, as all that it was predicted to show is shown
      T4: dropped, as it was predicted to show nothing
      T5: has no result, as no rig could run it
      T6: still waiting
      T7: interrupted on r0

    Warnings
      T2 on r0: not evidence: warn: a=T b=T c=T -> F contradicts its expression
      T5 on r0: it broke

    """
}

test "a rig's words can't move the cursor, break a line or reverse the text of a report" {
  var campaign = Campaign.new(small_plan("a", ["r0 air"], ["T0 air T"]))
  begin_test(edit campaign, 0, 0)
  text =
    trace_text("T0", "T=T").replace(each(`"B7"`, `"warn"`, `"a"`), `"x\u009b\u202e\u2028\u007f"`)
  campaign.finish_run(0, trace.parse(text, campaign.plan, 0))
  report = render(campaign)
  expect report.contains(`"x`)
    and report.char_list().all(c => c == '\n' or not c.is_unsafe_to_print())
}

test "a distrusted rig's passes are set aside with their warnings, and are no half of a pair" {
  tests: [Str] = ["T0 air TT", "T1 air FT", "T2 air FF", "T3 air FT", "T4 sea TF"]
  var campaign = Campaign.new(small_plan("a and b", ["r0 air", "r1 air sea"], tests), ["r1"])
  campaign.take_in(label("T0", "r1"), trace_text("T0", "TT=T FF=T"))
  campaign.take_in(label("T1", "r1"), trace_text("T1", "FT=F"))
  campaign.take_in(label("T2", "r1"), trace_text("T2", "FF=F"))
  run_test(edit campaign, 0, 3, "FT=F FF=T")
  expect render(campaign) == """
    Build B7: 0 of 2 conditions shown

    Conditions lacking a pair
      warn: a
        a=F b=T -> F  (T3 on r0)
        another test has to observe a=T b=T -> T
      warn: b
        no passing test observed values at which it decides the outcome

    Tests
      T0: set aside, as r1 is distrusted
      T1: set aside, as r1 is distrusted
      T2: set aside, as r1 is distrusted
      T3: passed on r0
      T4: has no result, as no rig could run it

    Warnings
      T3 on r0: not evidence: warn: a=F b=F -> T contradicts its expression

    """
}

test "distrusting a rig hides none of its failures" {
  var campaign = Campaign.new(small_plan("a", ["r0 air"], ["T0 air T", "T1 air F"]), ["r1"])
  cut_short = Label { ..label("T0", "r1", passed: false), cut_short: "it timed out" }
  campaign.take_in(cut_short, trace_text("T0", "T=F", passed: false))
  campaign.take_in(label("T1", "r1", false, "B6"), trace_text("T1", "", false, "B6"))
  campaign.take_in(label("T2", "r1", passed: false), trace_text("T2", "", passed: false))
  expect render(campaign).ends_with("""
    Tests
      T0: FAILED on r1
      T1: still waiting

    Warnings
      T1 on r1: it failed on the wrong build, "B6"
      T2 on r1: it failed, and is no longer in the plan

    """)
}
