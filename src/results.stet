// The folder of saved results. Each is a file of its own, numbered from 1, which appears whole or
// not at all and is never written again.
import io
import json
import ./campaign { Campaign }
import ./result_file { Label }

// `found` is how many results it had when it was opened, and `rigs` are the rigs that gave them.
pub type Folder {
  path: Path,
  opened: io.Folder,  // The path may come to lead elsewhere, so all changes go through this.
  lock: io.Lock,
  pub readonly found: Size,
  pub readonly rigs: Set<Text>,
}

pub data Refusal { message: Text }

pub data Replaced {}

Replaced is Shown {
  fn text(self) -> LogLine { "the results folder has been moved or replaced" }
}

// Takes every saved result into the campaign, and keeps other invocations out of the folder.
pub fn open(path: Path, edit campaign: Campaign) -> Folder fails Refusal | io.Error {
  proved require campaign.is_idle()
  claim identical(campaign.plan, old campaign.plan) and identical(campaign.rigs, old campaign.rigs)
  claim campaign.evidence.distrusted == old campaign.evidence.distrusted

  // Rules 8 and 9: no result is skipped, even if it can't be read.
  claim if succeeds { take_in.calls.size == result.found and take_in never failed }

  opened = io.Folder.open_or_create(path)
  lock = opened.lock(0s) catch io.Error { reason: :busy, .. } {
    fail Refusal { message: "{path}: another mcdc is using this folder" }
  }

  // If one is missing, it may have been a failure, so reading it has to fail.
  found = opened.list_names().count(name => is_result(name))
  var rigs = Set<Text>()
  for number in 1..=found { rigs.add(take_in(edit campaign, path, number).rig) }

  check_writable(opened)

  // Results are read by their paths, so they may have been another folder's.
  if not leads_to(path, opened) { fail Refusal { message: "{path}: {Replaced {}}" } }
  Folder { path, opened, lock, found, rigs }
}

fn take_in(edit campaign: Campaign, folder: Path, number: Size) -> Label {
  proved require campaign.is_idle()
  claim identical(campaign.plan, old campaign.plan) and identical(campaign.rigs, old campaign.rigs)
  claim campaign.evidence.distrusted == old campaign.evidence.distrusted
  claim if succeeds { Campaign.take_in returned _ }

  path = file_path(folder, number)
  contents = io.read(path) catch io.Error { reason: :missing, .. } {
    fail damage(path, "it's missing, though there are later ones")
  }

  (label, output) = result_file.decode(number, contents) catch e { fail damage(path, e.reason) }
  if label.plan_build != campaign.plan.build {
    (saved, planned) = (json.quote(label.plan_build), json.quote(campaign.plan.build))
    fail Refusal {
      message: "{folder} has results for build {saved}, but the plan is for {planned}",
    }
  }

  campaign.take_in(label, output) catch _ {
    fail damage(path, "it's a second verdict for {label.test}")
  }

  label
}

fn damage(path: Path, reason: Str) -> Refusal {
  Refusal { message: "{path}: this saved result is damaged: {reason}" }
}

// This also syncs the folder, which a run that was killed at the end of a save may not have done.
fn check_writable(folder: io.Folder) {
  probe = ".mcdc-write-check"
  folder.remove(probe)  // If it's a link, only the link goes.
  folder.save_new(probe, "mcdc can write here\n")
  folder.remove(probe)
}

// Saves the result that follows number `last`, and returns its own number once it's safely on disk.
pub fn Folder.save(self, last: Size, label: Label, output: [u8]) -> Size {
  claim if succeeds {
    any io.Folder.save_new(_, _, contents, _, _) returned _ {
      contents == result_file.encode(result, label, output)
    }
  }

  if not leads_to(@path, @opened) { fail Replaced {} }

  // A save that failed at its last step may have left its result.
  var number = last + 1
  while @opened.stat(file_name(number))?.kind == :file { number += 1 }

  @opened.save_new(file_name(number), result_file.encode(number, label, output))
  number
}

fn leads_to(path: Path, opened: io.Folder) -> Bool {
  io.stat(path) is some(named) and opened.stat() is some(own) and named.is_same_file(own)
}

fn file_path(folder: Path, number: Size) -> Path { "{folder}/{file_name(number)}" }

fn file_name(number: Int) -> Text { "result-{number.zero_pad(6)}.mcdc" }

fn is_result(name: Str) -> Bool {
  number = name.trim_prefix("result-").trim_suffix(".mcdc").to_int() else return false
  number >= 1 and name == file_name(number)
}
