import file_details
import system { FakeDisk }
import ./samples { label, small_plan, trace_text }

with Fs, Disk, FileInfo, FileControl = FakeDisk.new()

fn new_campaign() -> Campaign {
  Campaign.new(small_plan("a", ["r0 air"], ["T0 air T", "T1 air F"]))
}

fn open_folder() -> Folder {
  var campaign = new_campaign()
  open("saved", edit campaign)
}

// Saves a pass of T1, and then one of T0.
fn save_both() {
  folder = open_folder()
  first = folder.save(folder.found, label("T1", "r0"), trace_text("T1", "F=F"))
  expect folder.save(first, label("T0", "r0"), trace_text("T0", "T=T")) == 2
}

// Returns why the folder is refused, having checked that nothing in it has changed.
fn refusal() -> Text {
  before = copy Fs.files
  _ = open_folder() catch Refusal(e) {
    expect Fs.files == before
    return e.message
  }

  "it isn't refused"
}

test "results survive a power cut, and are taken in in their order" {
  save_both()
  Disk.restart(each(0..10))
  var campaign = new_campaign()
  expect open("saved", edit campaign).found == 2
  expect campaign.evidence.runs.map(run => run.test) == [1, 0] and campaign.evidence.pairs.size == 1
  expect io.list_names("saved") == ["result-000001.mcdc", "result-000002.mcdc"]
}

test "other files are left alone, however much they look like results" {
  names: [Str] = [
    "notes.txt", "7", "result-1.mcdc", "result-000000.mcdc", "result--00001.mcdc",
    "result-000001.mcdc.bak", "old/result-000003.mcdc",
  ]

  for name in names { Fs.files["saved/{name}"] = copy name.bytes }
  save_both()
  expect open_folder().found == 2 and Fs.files.size == names.size + 2
  for name in names { expect Fs.files["saved/{name}"] == name.bytes }
}

test "a save doesn't replace a result that a failed one left" {
  folder = open_folder()
  _ = folder.save(0, label("T1", "r0"), "")
  expect folder.save(0, label("T0", "r0"), "") == 2
}

test "a folder is refused while it's in use, and no longer" {
  folder = open_folder()
  expect refusal() == "saved: another mcdc is using this folder"
  _ = take folder
  expect open_folder().found == 0
}

test "a folder is refused if even a failure on the wrong build was saved under another plan's" {
  _ = open_folder().save(0, Label { ..label("T9", "r0", passed: false), plan_build: "B6" }, "")
  expect refusal() == `saved has results for build "B6", but the plan is for "B7"`
}

test "a result that's damaged or missing is named" {
  save_both()
  first = "saved/result-000001.mcdc"
  match each(0..4) {
    0 => Fs.files[first].push('\n')
    1 => Fs.files[first].clear()
    2 => Fs.files[first] = copy Fs.files["saved/result-000002.mcdc"]
    else => Fs.files.swap_remove(first)
  }

  expect refusal().starts_with("{first}: this saved result is damaged: ")
}

test "a second verdict for a test is damage" {
  save_both()
  _ = open_folder().save(2, label("T0", "r0"), "")
  expect refusal()
    == "saved/result-000003.mcdc: this saved result is damaged: it's a second verdict for T0"
}

test "a folder that can't be created, read or written isn't opened" {
  match each(0..3) {
    0 => Fs.files["saved"] = []
    1 => {
      save_both()
      Fs.denied = ["saved/result-000002.mcdc"]
    }
    else => {
      save_both()
      Fs.free_bytes = 0
    }
  }

  expect open_folder() fails io.Error { .. }
}

// What someone may do to the name `saved`, or else a save.
type Event = save | move_away | put_empty_folder | put_link_to_other | put_link_to_own | put_back
type Events = List<Event> where it.size <= 8

test "whatever becomes of its name, a result is saved in the folder that was opened, or not at all" (
  events: Events,
) {
  folder = open_folder()
  io.make_folders("other")
  var is_in_place = true, is_named = true, count = 0
  for event in events {
    if event is :save {
      number: Size? = folder.save(count, label("T{count}", "r0"), "") catch _ { none }
      if is_named { count += 1 }
      expect number == if is_named { count } else { none }
    } else {
      if is_in_place { io.rename("saved", "own") } else { io.remove("saved") }
      match event {
        :put_empty_folder => io.make_folders("saved")
        :put_link_to_other => file_details.make_symlink("other", "saved")
        :put_link_to_own => file_details.make_symlink("own", "saved")
        :put_back => io.rename("own", "saved")
        :save | :move_away => {}
      }

      (is_in_place, is_named) = (event is :put_back, event is :put_back | :put_link_to_own)
    }

    own: Path = if is_in_place { "saved" } else { "own" }
    expect io.list_names(own).size == count and Fs.files.size == count
  }
}

test "no link in the folder gets a file changed or made" {
  save_both()
  Fs.files["saved/notes.txt"] = copy "mine".bytes
  Fs.files["outside"] = copy "mine".bytes
  target = each("result-000002.mcdc", "result-000009.mcdc", "notes.txt", "../outside", ".")
  before = copy Fs.files
  file_details.make_symlink(system.any_path(target), "saved/.mcdc-write-check")
  folder = open_folder()
  expect folder.found == 2 and Fs.files == before

  // To go round this link would leave a folder that's refused, with no word of it.
  file_details.make_symlink(system.any_path(target), "saved/result-000003.mcdc")
  expect folder.save(2, label("T2", "r0"), "") fails io.Error { reason: :exists, .. }
  expect Fs.files == before
}
