// Swaps a folder for a link in the middle of an inspection, and notes what the inspector reaches.
import file_details
import io
import system { Disks, FakeDisk }
import unix { FakeWatch, Metadata, Watcher }
import ./inspection
import ./samples { policy, reasons_of }
import ./spies { Bystander, Contact, Cue, DiskSpy, Intruder, Step }
import ./verdicts { Reason }

with Fs, Disk, FileInfo, FileControl, Disks = FakeDisk.new(), Watch = FakeWatch.new()

// All that's in the decoy has this mode, and nothing else does.
const decoy_mode = 0o750

// Makes the upload hold/up, and a decoy with the same names in it.
fn make_upload_and_decoy() {
  for top in ["hold", "decoy"] {
    for name in ["a/b", "a/c", "d"] { Fs.write_file("{top}/up/{name}", "") }
  }

  decoy = io.Folder.open_to_edit("decoy")
  for entry in decoy.walk(enter: _ => true) {
    file_details.set_metadata(decoy, entry.name, mode: decoy_mode)
  }
}

fn reasons(upload: Path) -> List<Reason> {
  with Watch = WatchSpy {}, FileInfo = DiskSpy {} {
    reasons_of(inspection.inspect(upload, policy()))
  }
}

type Victim = holding_folder | upload | subfolder

fn swap_for_link(victim: Victim) {
  match victim {
    :holding_folder => replace_with_link(".", "hold", "decoy")
    :upload => replace_with_link("hold", "up", "../decoy/up")
    :subfolder => replace_with_link("hold/up", "a", "../../decoy/up/a")
  }
}

fn replace_with_link(parent: Path, name: Str, target: Path) {
  (from, to) = (io.Folder.open_to_edit(parent), io.Folder.open_to_edit("."))
  expect FileControl.rename_new_in(from.handle, name, to.handle, "moved") is :done
  file_details.make_symlink(target, "{parent}/{name}")
}

type Swapper {
  victim: Victim,
  cue: Cue,
  contacts: List<Contact> = [],  // the inspector's, with the decoy
}

Swapper is Intruder {
  fn take_turn(edit self, _step: Step) {
    if @cue.advance() {
      swap_for_link(@victim) catch _ { panic("the victim is there") }
    }
  }

  fn note(edit self, contact: Contact, reached: Metadata) {
    if reached.mode == decoy_mode { @contacts.push(contact) }
  }

  fn note_watch(edit self, path: Path) {
    if FileInfo.stat(:path(path), follow: true) is :ok(reached) { @note(:watched, reached) }
  }
}

// Gives the intruder a turn after each watch.
type WatchSpy {}

WatchSpy is Watch {
  forward open, add_tree, remove, read, close

  fn add(self, watcher: Watcher, path: Path) -> Watch.add {
    Intruder.note_watch(path)
    answer = Watch.add(watcher, path)
    Intruder.take_turn(:after_watch)
    answer
  }
}

// The step at each turn of an inspection that nobody disturbs.
fn rehearse() -> List<Step> {
  with Intruder = Bystander {} {
    expect reasons("hold/up") == []
    copy Intruder.steps
  }
}

// The top folder has been opened to be listed, and its path is about to be checked for its watch.
fn turn_before_first_watch() -> Int {
  steps = rehearse()
  first_watch = steps.find(:after_watch) else panic("the upload is watched")
  steps[..first_watch].find_last_where(step => step == :before_look("."))
    else panic("its path is checked")
}

// The second look has just examined the last entry, and has yet to check the upload's path.
fn turn_after_last_entry() -> Int {
  rehearse().find_last_where(step => step == :after_look("d")) else panic("d is examined")
}

test "the watches don't follow a link that takes the upload's place" {
  make_upload_and_decoy()
  with Intruder = Swapper { victim: :upload, cue: Cue { turn: turn_before_first_watch() } } {
    expect reasons("hold/up") == [:changed]
    expect Intruder.contacts == []
  }
}

const most_turns = 80

test "whichever folder is swapped, and whenever, the inspector doesn't go on outside" {
  make_upload_and_decoy()
  (victim, turn) = (each(Victim.all), each(1..=most_turns))
  upload: Path = if each(true, false) { "hold/up" } else { "hold/up/." }
  with Intruder = Swapper { victim, cue: Cue { turn } } {
    _ = reasons(upload) catch io.Error { reason: :changed, .. } {}

    // A watch takes a path, so a swap at or above the upload can divert the one that's being set.
    is_one_stray_watch = victim is not :subfolder and Intruder.contacts == [:watched]
    if not is_one_stray_watch { expect Intruder.contacts == [] }
    if turn == most_turns { expect not Intruder.cue.has_come() }  // So no turn was left out.
  }
}

test "an upload that's replaced during its second look isn't accepted" {
  make_upload_and_decoy()
  with Intruder = Swapper { victim: :holding_folder, cue: Cue { turn: turn_after_last_entry() } } {
    expect reasons("hold/up") == [:changed]
    expect Intruder.cue.has_come()
  }
}

test "whichever folder is swapped before the last look at the disk, the upload isn't accepted" {
  make_upload_and_decoy()
  with Intruder = Swapper { victim: each(Victim.all), cue: Cue { turn: each(1..=most_turns) } } {
    is_accepted = reasons("hold/up").is_empty() catch io.Error { reason: :changed, .. } { false }

    // The very last turn comes after that look.
    if not Intruder.cue.was_latest_turn() { expect is_accepted == not Intruder.cue.has_come() }
  }
}
