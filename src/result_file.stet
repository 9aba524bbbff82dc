// The file that holds one saved result. It's meant for an auditor to read:
//
//     result 12 sha256 9f86d0…       its place in the order, and the checksum of all that follows
//     {"test":"low-pass",…}          its label
//     …                              all that the driver printed
import codec
import json { Json }
import sha256 { Sha256 }
import ./plan { Name }

// The verdict is kept beside the output, since what damaged output says can depend on the plan.
pub data Label {
  test: Name,
  rig: Name,
  passed: Bool,
  build: Text,  // This differs from `plan_build` in a failure on the wrong build.
  plan_build: Name,
  cut_short: Text? = none,  // Why the driver didn't end by itself.
}

pub Label is Json { is_saved = true }

pub data Damaged { reason: Text }

pub fn encode(number: Size, label: Label, output: [u8]) -> List<u8> {
  label_line = "{json.encode(label)}\n"
  var hash = Sha256.new()
  hash.add(label_line)
  concat(["{first_line(number, hash.digest_with(output))}\n", label_line, output])
}

// Returns the label and the driver's output.
pub fn decode(number: Size, contents: [u8]) -> (Label, [u8]) {
  (line, some(rest)) = contents.cut('\n') else fail Damaged { reason: "it's incomplete" }
  if line != first_line(number, sha256.sha256(rest)).bytes {
    fail Damaged { reason: "its number or its checksum is wrong" }
  }

  (label_line, some(output)) = rest.cut('\n') else fail Damaged { reason: "it's incomplete" }
  label = json.decode_saved<Label>(label_line) catch e {
    fail Damaged { reason: "its label can't be read: {e}" }
  }

  (label, output)
}

fn first_line(number: Size, checksum: [u8]) -> Text {
  "result {number} sha256 {codec.hex(checksum)}"
}
