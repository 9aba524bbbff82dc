// Pressing Ctrl-C, and suspending mcdc.
import server/scenarios { HostProcess, run_command, set_disk_fault, start_command, wait }
import /src/main { with_lab }
import ./lab { FakeRigs, Rigs, command, five_tests, saved_files, saved_result, saving, two_tests }

with Rigs = FakeRigs {}

test "Ctrl-C stops the drivers, starts nothing more and reports what was shown" with scenarios {
  with_lab(five_tests(["r0 air ice", "r1 sea"]), () => {
    Rigs.set_pace("run r1 sea1", :hangs)
    process = start_command(command)
    wait(1h)
    jobs = Rigs.jobs()
    process.signal(:int)
    expect process.wait_for_exit(1m) == 130
    expect Rigs.jobs() == jobs
    expect process.stdout().starts_with("Build B7: 1 of 2 conditions shown")
    expect process.stdout().contains("sea1: interrupted on r1")
    expect process.stdout().ends_with("ice1: still waiting\n")
  })
}

test "a failure that's printed before Ctrl-C stops its driver is saved" with scenarios {
  with_lab(five_tests(["r0 air sea ice"]), () => {
    Rigs.set_trace("air1", "TT=T", false)
    Rigs.hang_after_printing("air1")
    process = start_command(saving)
    wait(1h)
    process.signal(:int)
    expect process.wait_for_exit(1m) == 130
    warning = process.stdout().lines().last() else panic("there's a report")
    expect warning.starts_with("  air1 on r0: not evidence: the driver was cut short: ")

    report = run_command(saving).stdout
    expect report.contains("air1: FAILED on r0") and report.ends_with("Warnings\n{warning}\n")
    expect Rigs.jobs().count(job => job.ends_with("air1")) == 1
  })
}

test "Ctrl-C during a save waits for it, and calls no test interrupted that hadn't begun"
    with scenarios {
  with_lab(five_tests(["r0 air sea ice"]), () => {
    process = start_command(saving)
    wait(5m)
    set_disk_fault(:slow(4s))
    wait(6m + 2s)
    process.signal(:int)
    expect process.wait_for_exit(1m) == 130
    expect process.stdout().contains("  air1: passed on r0\n  air2: still waiting\n")
    expect saved_result(1) is not none and Rigs.jobs() == ["configure r0 air", "run r0 air1"]
  })
}

test "Ctrl-C doesn't hide that a result couldn't be saved" with scenarios {
  with_lab(five_tests(["r0 air sea ice"]), () => {
    Rigs.set_trace("air1", "TT=T", false)
    Rigs.hang_after_printing("air1")
    process = start_command(saving)
    wait(1h)
    set_disk_fault(:full)
    process.signal(:int)
    expect process.wait_for_exit(1m) == 4
    expect process.stdout().contains("air1: FAILED on r0")
  })
}

// Ctrl-C is pressed again after each of these times, in units of 10 ms, during a hold-up or not.
data Press { after: u8, is_held_up: Bool }
type Presses = List<Press> where it.size <= 3

test "however often Ctrl-C is pressed, the drivers have their time and all is as after one press" (
  presses: Presses,
) with scenarios {
  with_lab(five_tests(["r0 air sea ice"]), () => {
    Rigs.set_pace("run r0 air1", :careful)
    Rigs.set_trace("air1", "TT=T", false)
    [once, again] = [[], presses].map(further => {
      scenarios.remove_file("saved/result-000001.mcdc")
      process = start_command(saving)
      wait(12m)
      process.signal(:int)
      wait(10ms)
      said = process.stderr()
      for press in further {
        if press.is_held_up { process.signal(:stop) }
        wait(10ms * Int(press.after))
        process.signal(:int)
        if press.is_held_up { process.signal(:cont) }
      }

      expect process.wait_for_exit(11s) == 130
      expect process.stderr() == said
      (said, process.stdout(), saved_files())
    }) else panic("there are two runs")

    expect again == once and once.1.contains("air1: FAILED on r0") and once.2.size == 1
    expect once.0.ends_with("mcdc: stopping, and drivers have up to 10 seconds\n")
  })
}

type Seconds = u8 where it <= 6

// mcdc runs freely for a while, and is then suspended.
data HoldUp { after_ms: u8, length: Seconds }
type HoldUps = List<HoldUp> where it.size <= 3

// Returns how long the process was suspended in all.
fn hold_up(process: HostProcess, hold_ups: [HoldUp]) -> Duration {
  var total = 0s
  for each in hold_ups {
    wait(5ms * Int(each.after_ms))
    process.signal(:stop)
    Rigs.set_held_up(true)
    wait(1s * Int(each.length))
    Rigs.set_held_up(false)
    process.signal(:cont)
    total += 1s * Int(each.length)
  }

  total
}

test "however mcdc is held up, the report is the same, and a driver that hangs is stopped in time" (
  hold_ups: HoldUps,
  passed: Bool,
  hangs: Bool,
) with scenarios {
  with_lab(two_tests(["r0 air"]), () => {
    Rigs.set_trace("air1", "T=T", passed)
    Rigs.set_pace("run r0 air1", :wordy)
    for job in ["configure r0 air", "run r0 air2"] { Rigs.set_pace(job, :takes(0s)) }
    if hangs { Rigs.hang_after_printing("air1") }
    undisturbed = run_command("{command} --timeout 3500ms")
    expect undisturbed.stdout.contains("it timed out") == hangs

    started = Clock.now()
    process = start_command("{command} --timeout 3500ms")
    held = hold_up(process, hold_ups)
    limit = started + 3700ms + held
    expect process.wait_for_exit(max(limit - Clock.now(), 100ms)) == undisturbed.exit_code
    expect process.stdout() == undisturbed.stdout
  })
}
