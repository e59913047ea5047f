// Swaps a folder for a link in the middle of an inspection, and notes what the inspector reaches.
import file_details
import io
import system { At, Disks, FakeDisk, OpenFile }
import unix { FakeWatch, Metadata, Watcher }
import ./inspection
import ./samples { policy, reasons_of }
import ./verdicts { Reason }

with Fs, Disk, FileInfo, FileControl, Disks = FakeDisk.new(), Watch = FakeWatch.new()

// All that's in the decoy has this mode, and nothing else does.
const decoy_mode = 0o750

// Makes the upload hold/up, and a decoy with the same names in it.
fn make_upload_and_decoy() {
  for top in ["hold", "decoy"] {
    for name in ["a/b", "a/c", "d"] { Fs.write_file("{top}/up/{name}", "") }
  }

  decoy = io.Folder.open_to_edit("decoy")
  for entry in decoy.walk(enter: _ => true) {
    file_details.set_metadata(decoy, entry.name, mode: decoy_mode)
  }
}

fn reasons(upload: Path) -> List<Reason> {
  with Watch = WatchSpy {}, FileInfo = DiskSpy {} {
    reasons_of(inspection.inspect(upload, policy()))
  }
}

type Victim = holding_folder | upload | subfolder

fn swap_for_link(victim: Victim) {
  match victim {
    :holding_folder => replace_with_link(".", "hold", "decoy")
    :upload => replace_with_link("hold", "up", "../decoy/up")
    :subfolder => replace_with_link("hold/up", "a", "../../decoy/up/a")
  }
}

fn replace_with_link(parent: Path, name: Str, target: Path) {
  (from, to) = (io.Folder.open_to_edit(parent), io.Folder.open_to_edit("."))
  expect FileControl.rename_new_in(from.handle, name, to.handle, "moved") is :done
  file_details.make_symlink(target, "{parent}/{name}")
}

type Contact = examined | listed | watched

port Attack {
  take_turn()
  note(contact: Contact, reached: Metadata)
  note_watch(path: Path)
}

type Swapper {
  victim: Victim,
  turns_left: Int,               // before the swap
  contacts: List<Contact> = [],  // the inspector's, with the decoy
}

Swapper is Attack {
  fn take_turn(edit self) {
    if @turns_left == 0 {
      swap_for_link(@victim) catch _ { panic("the victim is there") }
    }

    @turns_left -= 1
  }

  fn note(edit self, contact: Contact, reached: Metadata) {
    if reached.mode == decoy_mode { @contacts.push(contact) }
  }

  fn note_watch(edit self, path: Path) {
    if FileInfo.stat(:path(path), follow: true) is :ok(reached) { @note(:watched, reached) }
  }
}

// Gives the attack a turn before and after each look at a name.
type DiskSpy {}

DiskSpy is FileInfo {
  forward stat_of, id_of, open_parent, read_folder, read_link_in, disk_space
  forward get_attribute, read_attributes, check_access, has_writer_in, real_path_of
  forward take_cause, forget_causes, are_new_files_private

  fn stat(self, at: At, follow: Bool) -> FileInfo.stat {
    Attack.take_turn()
    answer = FileInfo.stat(at, follow)

    // Asking where the upload's own path leads is how a swap is noticed.
    if at is :below(_, _) and answer is :ok(reached) { Attack.note(:examined, reached) }
    Attack.take_turn()
    answer
  }

  fn read_names(self, folder: OpenFile, start: Bool) -> FileInfo.read_names {
    if FileInfo.stat_of(folder) is :ok(reached) { Attack.note(:listed, reached) }
    FileInfo.read_names(folder, start)
  }
}

// Gives it a turn after each watch.
type WatchSpy {}

WatchSpy is Watch {
  forward open, add_tree, remove, read, close

  fn add(self, watcher: Watcher, path: Path) -> Watch.add {
    Attack.note_watch(path)
    answer = Watch.add(watcher, path)
    Attack.take_turn()
    answer
  }
}

test "the watches don't follow a link that takes the upload's place" {
  make_upload_and_decoy()
  with Attack = Swapper { victim: :upload, turns_left: 6 } {
    expect reasons("hold/up") == [:changed]
    expect Attack.contacts == []
  }
}

const most_turns = 80

test "whichever folder is swapped, and whenever, the inspector doesn't go on outside" {
  make_upload_and_decoy()
  (victim, turn) = (each(Victim.all), each(1..=most_turns))
  upload: Path = if each(true, false) { "hold/up" } else { "hold/up/." }
  with Attack = Swapper { victim, turns_left: turn } {
    _ = reasons(upload) catch io.Error { reason: :changed, .. } {}

    // A watch takes a path, so a swap at or above the upload can divert the one that's being set.
    is_one_stray_watch = victim is not :subfolder and Attack.contacts == [:watched]
    if not is_one_stray_watch { expect Attack.contacts == [] }
    if turn == most_turns { expect Attack.turns_left >= 0 }  // So no turn was left out.
  }
}

test "an upload that's replaced during its second look isn't accepted" {
  make_upload_and_decoy()
  with Attack = Swapper { victim: :holding_folder, turns_left: 40 } {
    expect reasons("hold/up") == [:changed]
    expect Attack.turns_left < 0
  }
}

test "whichever folder is swapped before the last look at the disk, the upload isn't accepted" {
  make_upload_and_decoy()
  with Attack = Swapper { victim: each(Victim.all), turns_left: each(1..=most_turns) } {
    is_accepted = reasons("hold/up").is_empty() catch io.Error { reason: :changed, .. } { false }

    // The very last turn comes after that look.
    if Attack.turns_left != -1 { expect is_accepted == (Attack.turns_left >= 0) }
  }
}
