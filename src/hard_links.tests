// Checks what a missing name is reported as, in a tree and while an upload's names change.
import file_details
import io
import sim
import system { Disks, FakeDisk, FileKind }
import tasks
import unix { FakeWatch }
import ./hazards
import ./inspection { Inspection }
import ./samples { entry, folder, plain, policy, reasons_of, tree_of }
import ./spies { Bystander, Contact, Cue, DiskSpy, Intruder, Step }
import ./trees { Entry }
import ./verdicts { Reason }

with Fs, Disk, FileInfo, FileControl, Disks = FakeDisk.new(), Watch = FakeWatch.new()

fn linked(path: Str, inode: Int, links: Int, kind: FileKind = :file, device: Int = 1) -> Entry {
  entry(path, Metadata { ..plain(kind), inode, links, device })
}

// The reasons against an upload that holds still.
fn settled(entries: [Entry], unlisted: Str = "") -> List<Reason> {
  tree = tree_of(entries, unlisted)
  settle(tree, hazards.find(tree, max_holes: 0), none).map(finding => finding.reason)
}

test "hard links are fine when all of a file's names are inside" {
  expect settled([linked("a", 7, 2), linked("b", 7, 2), linked("d", 8, 5, :folder)]) == []
  expect settled([linked("a", 7, 2, each(:file, :link))]) == [:outside_hard_link]

  both: List<Reason> = [:outside_hard_link, :outside_hard_link]
  expect settled([linked("a", 7, 3), linked("b", 7, 3)]) == both
  expect settled([linked("a", 7, 2), linked("b", 8, 2)]) == both
  expect settled([linked("a", 7, 2), linked("b", 7, 2, device: 2)]) == both
}

test "a name that's missing may be in a folder that wasn't listed" {
  expect settled([linked("a", 7, 2), folder("d")], unlisted: "d") == [:unmatched_hard_link]
}

// Its hard links are all inside.
fn make_upload() {
  for path in ["up/0", "up/a/one", "up/m", "up/z/two"] { Fs.write_file(path, "") }
  file_details.make_hard_link("up/a/one", "up/z/one")
}

type Meddling = link_early | link_late | remove_early | remove_late | move_early | move_late

fn meddle(how: Meddling) {
  up = io.Folder.open_to_edit("up")
  (a, z) = (up.subfolder("a"), up.subfolder("z"))
  match how {
    :link_early => file_details.make_hard_link("up/z/two", "up/a/copy")
    :link_late => file_details.make_hard_link("up/a/one", "up/z/copy")
    :remove_early => expect FileControl.remove_in(a.handle, "one") is :done
    :remove_late => expect FileControl.remove_in(z.handle, "one") is :done
    :move_early => expect FileControl.rename_new_in(z.handle, "one", a.handle, "moved") is :done
    :move_late => expect FileControl.rename_new_in(a.handle, "one", z.handle, "moved") is :done
  }
}

// Changes the names once. Its turns are only those before a look.
type Meddler { how: Meddling, cue: Cue }

Meddler is Intruder {
  fn take_turn(edit self, step: Step) {
    if step is :before_look(_) and @cue.advance() {
      meddle(@how) catch _ { panic("the names are there") }
    }
  }

  fn note(self, _contact: Contact, _reached: Metadata) {}
  fn note_watch(self, _path: Path) {}
}

fn inspected() -> Inspection {
  with FileInfo = DiskSpy {} { inspection.inspect("up", policy()) }
}

const most_turns = 40

// What can end the second look before it comes to a change.
type Obstacle = nothing | writer | unknown_writers | failure | no_time

// Time runs out once the second look has asked about one file.
type HastyClock { runs_out: Bool }

HastyClock is Clock {
  forward now, monotonic_micros

  fn monotonic(self) -> MonotonicTime {
    Clock.monotonic() + if @runs_out and FileInfo.has_writer_in.calls.size > 0 { 1h } else { 0s }
  }
}

fn reasons_despite(obstacle: Obstacle) -> List<Reason> {
  match obstacle {
    :writer => FileInfo.has_writer_in.answer_next(:yes)
    :unknown_writers => FileInfo.has_writer_in.answer_next(:unknown)
    :failure => FileInfo.has_writer_in.answer_next(:failed(:denied))
    :nothing | :no_time => {}
  }

  with Clock = HastyClock { runs_out: obstacle is :no_time } { reasons_of(inspected()) }
}

test "an upload with no name outside is never rejected, however and whenever its names change" {
  make_upload()
  turn = each(0..=most_turns)
  with Intruder = Meddler { how: each(Meddling.all), cue: Cue { turn } } {
    expect reasons_despite(each(Obstacle.all)).filter(reason => reason.rejects) == []
    if turn == most_turns { expect not Intruder.cue.has_come() }  // So no turn was left out.
  }
}

// Holds the inspector up just after one of its readings of the time.
type StallingClock { readings_left: Int, stall: Duration }

StallingClock is Clock {
  forward now, monotonic_micros

  fn monotonic(edit self) -> MonotonicTime {
    time = Clock.monotonic()
    if @readings_left == 0 { sim.block_core(@stall) }
    @readings_left -= 1
    time
  }
}

// As in main, waits are cut off when time runs out. That's counted from `lead` before the
// inspection starts, and the stall lasts until then.
fn stalled_at(reading: Int, lead: Duration = 0s) -> Inspection {
  tasks.limit_waits(1m, () => {
    _ = tasks.sleep(lead)
    with Clock = StallingClock { readings_left: reading, stall: 1m - lead } { inspected() }
  })
}

const most_readings = 60

// The walk has listed the folder a, and is about to examine the file in it.
fn turn_inside_a() -> Int {
  with Intruder = Bystander {} {
    _ = inspected()
    Intruder.steps.filter(step => step is :before_look(_)).find(:before_look("one"))
      else panic("a/one is examined")
  }
}

// The walk's last reading of the time, which is the first where a stall still leaves a whole tree.
fn last_reading_of_walk() -> Int {
  with Intruder = Bystander {} {
    for reading in 0..=most_readings {
      if stalled_at(reading).tree.is_complete() { return reading }
    }
  }

  panic("the walk ends")
}

test "a name that's made mid-walk isn't taken for one outside if time runs out as the walk ends" {
  make_upload()
  (turn, reading) = (turn_inside_a(), last_reading_of_walk())
  with Intruder = Meddler { how: :link_early, cue: Cue { turn } } {
    expect reasons_of(stalled_at(reading)) == [:unmatched_hard_link, :out_of_time]
  }
}

fn expect_no_rejection_when_stalled(lead: Duration) {
  make_upload()
  if each(false, true) { FileInfo.has_writer_in.answer_next(:yes) }
  with Intruder = Meddler { how: each(Meddling.all), cue: Cue { turn: each(0..=most_turns) } } {
    reading = each(0..=most_readings)
    found = reasons_of(stalled_at(reading, lead))
    expect found.filter(reason => reason.rejects) == []
    if reading == most_readings { expect not found.has(:out_of_time) }  // So none was left out.
  }
}

test "an upload with no name outside is never rejected, whenever it changes and time runs out" {
  set_time_limit(120s)
  expect_no_rejection_when_stalled(lead: 0s)
}

test "an upload with no name outside is never rejected if waits are cut off before its deadline" {
  set_time_limit(120s)
  expect_no_rejection_when_stalled(lead: 1s)
}

test "a name outside is never accepted, whenever time runs out, and is rejected if it doesn't" {
  make_upload()
  file_details.make_hard_link("up/m", "beside")
  with Intruder = Bystander {} {
    found = reasons_of(stalled_at(each(0..=most_readings), lead: each(0s, 1s)))
    if found.has(:out_of_time) {
      expect found.filter(reason => reason.rejects) == []
    } else {
      expect found == [:outside_hard_link]
    }
  }
}

test "a name outside is rejected if nothing changes, whatever but time ends the second look" {
  make_upload()
  file_details.make_hard_link("up/m", "beside")
  with Intruder = Bystander {} {
    obstacle = each(Obstacle.all)
    found = reasons_despite(obstacle)
    if obstacle is :no_time {
      expect found == [:unmatched_hard_link, :out_of_time]
    } else {
      expect found.has(:outside_hard_link) and not found.has(:changed)
    }
  }
}

test "a change only lessens the charge of a name outside, and never drops it" {
  make_upload()
  file_details.make_hard_link("up/m", "beside")
  file_details.chmod("up/0", 0o4755)
  with Intruder = Meddler { how: each(Meddling.all), cue: Cue { turn: each(0..=most_turns) } } {
    found = reasons_of(inspected())
    expect found.has(:set_id)
    if found.has(:changed) {
      expect found.has(:unmatched_hard_link) and not found.has(:outside_hard_link)
    } else {
      expect found == [:set_id, :outside_hard_link]
    }

    if not Intruder.cue.has_come() { expect not found.has(:changed) }
  }
}
