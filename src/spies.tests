// Lets a test's intruder act in the middle of an inspection, and see what the inspector reaches.
import system { At, OpenFile }
import unix { Metadata }

// Where the inspector is. A look is at one name in a folder, or at "." for the upload's own path.
pub type Step = before_look(Text) | after_look(Text) | after_watch

pub type Contact = examined | listed | watched

pub port Intruder {
  take_turn(step: Step)
  note(contact: Contact, reached: Metadata)
  note_watch(path: Path)
}

// Changes nothing. Its steps show which turn an intruder has to take to act at a given moment.
pub data Bystander { steps: List<Step> = [] }

pub Bystander is Intruder {
  fn take_turn(edit self, step: Step) { @steps.push(step) }
  fn note(self, _contact: Contact, _reached: Metadata) {}
  fn note_watch(self, _path: Path) {}
}

// The one turn on which an intruder acts, counting from 0.
pub data Cue { turn: Int, turns_taken: Int = 0 }

// Counts a turn, and returns whether it's the one.
pub fn Cue.advance(edit self) -> Bool {
  @turns_taken += 1
  @was_latest_turn()
}

pub fn Cue.has_come(self) -> Bool { @turns_taken > @turn }
pub fn Cue.was_latest_turn(self) -> Bool { @turns_taken == @turn + 1 }

// Gives the intruder a turn before and after each look at a name.
pub data DiskSpy {}

pub DiskSpy is FileInfo {
  forward stat_of, id_of, open_parent, read_folder, read_link_in, disk_space
  forward get_attribute, read_attributes, check_access, has_writer_in, real_path_of
  forward take_cause, forget_causes, are_new_files_private

  fn stat(self, at: At, follow: Bool) -> FileInfo.stat {
    name: Text = if at is :below(_, names) { names.utf8_lossy() } else { "." }
    Intruder.take_turn(:before_look(name))
    answer = FileInfo.stat(at, follow)

    // Asking where the upload's own path leads is how a swap is noticed.
    if at is :below(_, _) and answer is :ok(reached) { Intruder.note(:examined, reached) }
    Intruder.take_turn(:after_look(name))
    answer
  }

  fn read_names(self, folder: OpenFile, start: Bool) -> FileInfo.read_names {
    if FileInfo.stat_of(folder) is :ok(reached) { Intruder.note(:listed, reached) }
    FileInfo.read_names(folder, start)
  }
}
