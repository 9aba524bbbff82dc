const failure = Label { test: "T0", rig: "r0", passed: false, build: "B7", plan_build: "B7" }

// Files like this one are on people's disks. Its checksum is from sha256sum.
const sample = """
  result 3 sha256 a476dc3a52cd3f717c93c9d1ef472730c41dc2bf965540be718cf046864383a2
  \{"test":"T0","rig":"r0","passed":false,"build":"B7","plan_build":"B7"}
  crash!
  \{"passed": false}
  """

test "a result is its number, its checksum, its label and the driver's output" {
  output = "crash!\n\{\"passed\": false}"
  expect encode(3, failure, output) == sample.bytes
  expect decode(3, sample) == (failure, output.bytes)
}

test "any output and any verdict read back unchanged" (
  output: [u8],
  passed: Bool,
  build: Text,
  cut_short: Text?,
) {
  label = Label { ..failure, passed, build, cut_short }
  contents = encode(1, label, output)
  expect contents.ends_with(output) and decode(1, contents) == (label, output)
}

test "a byte that's changed, lost or added is noticed, and so is a file that's cut short" {
  whole = sample.bytes
  for at in 0..whole.size {
    for mask in 1..=255 {
      changed = concat([whole[..at], [whole[at] ^ u8(mask)], whole[at + 1..]])
      expect decode(3, changed) fails Damaged { .. }
    }

    expect decode(3, concat([whole[..at], whole[at + 1..]])) fails Damaged { .. }
    expect decode(3, concat([whole[..=at], "\n", whole[at + 1..]])) fails Damaged { .. }
    expect decode(3, whole[..at]) fails Damaged { .. }
  }
}

test "a result can't stand in for another" { expect decode(2, sample) fails Damaged { .. } }
