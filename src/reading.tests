// Inspects uploads on a fake disk, and checks which are read, and which get a fingerprint.
import file_details
import io
import system { Disks, FakeDisk }
import tasks
import unix { FakeWatch }
import ./fingerprints { Fingerprint, Request }
import ./inspection { Inspection, Policy }
import ./samples { policy, reasons_of }
import ./verdicts { Reason }

with Fs, Disk, FileInfo, FileControl, Disks = FakeDisk.new(), Watch = FakeWatch.new()

// Makes an upload of 4 entries, 2 deep, whose files have 12 bytes.
fn make_upload() {
  for path in ["up/a/b", "up/a/c", "up/d"] { Fs.write_file(path, "text") }
}

const request = Request { max_bytes: 99 }

// The reasons that were found, and whether there's a fingerprint.
fn outcome(limits: Policy = policy(request: request)) -> (List<Reason>, Bool) {
  found = inspection.inspect("up", limits)
  (reasons_of(found), found.fingerprint is not none)
}

test "contents are only read if a fingerprint was asked for" {
  make_upload()
  expect outcome(policy(request: none)) == ([], false)
  expect Disk.read_at never called

  expect outcome() == ([], true)
  expect Disk.read_at.calls.size == 3 and Fs.open_count() == 0
}

test "an upload that wasn't seen whole has no fingerprint" {
  make_upload()
  expect outcome(policy(depth: 1, request: request)) == ([:too_deep], false)
  expect outcome(policy(entries: 3, request: request)) == ([:too_many_entries], false)
  expect outcome(policy(time: 0s, request: request)) == ([:out_of_time], false)

  file_details.chmod("up/d", 0)
  expect outcome() == ([:unreadable], false)
}

test "an upload may use all of its byte budget, and nothing is read of one that needs more" {
  make_upload()
  file_details.make_hard_link("up/d", "up/e")
  io.open_to_write("up/holes").resize(10)
  expect outcome(policy(max_holes: 1 << 20, request: Request { max_bytes: 25 }))
    == ([:too_many_bytes], false)
  expect Disk.read_at never called

  expect outcome(policy(max_holes: 1 << 20, request: Request { max_bytes: 26 })) == ([], true)
  expect Disk.read_at.calls.sum(call => if call.result is :ok(size) { size } else { 0 }) == 26
}

test "the byte budget is judged on the files that were seen" {
  make_upload()
  expect outcome(policy(depth: 1, request: Request { max_bytes: 4 })) == ([:too_deep], false)
  expect outcome(policy(depth: 1, request: Request { max_bytes: 3 }))
    == ([:too_deep, :too_many_bytes], false)
}

test "nothing is read once there's a reason to reject" {
  make_upload()
  reason = each(Reason.escaping_link, :set_id, :outside_hard_link)
  match reason {
    :escaping_link => file_details.make_symlink("..", "up/z")
    :set_id => file_details.chmod("up/d", 0o4755)
    else => file_details.make_hard_link("up/d", "beside")
  }

  expect outcome() == ([reason], false)
  expect Disk.read_at never called
}

test "a review that leaves nothing unseen has a fingerprint" {
  make_upload()
  file_details.chmod("up/d", 0o666)
  file_details.make_symlink("nothing", "up/broken")
  file_details.make_symlink("loop", "up/loop")
  expect outcome() == ([:unusual_mode, :broken_link, :looping_link], true)
}

test "a file with a writer, or with one who left no stamp, rules out a fingerprint" {
  make_upload()
  FileInfo.has_writer_in.answer_next(:yes)
  expect outcome() == ([:open_for_writing], false)

  FakeWatch.new().after(10ms, :closed_after_write, "up/d")
  expect outcome() == ([:changed], false)
}

test "not being watched is reported if nothing else says why there's no fingerprint" {
  make_upload()
  file_details.chmod("up/d", 0o666)
  FileInfo.has_writer_in.answer_next(:unknown)
  expect outcome() == ([:unusual_mode, :unwatched], false)

  Fs.max_watches = 2
  expect outcome() == ([:unusual_mode, :unwatched], false)
  expect outcome(policy(request: none)) == ([:unusual_mode], false)

  file_details.chmod("up/d", 0o4755)
  expect outcome() == ([:set_id], false)
}

test "a file that can't be read couldn't be examined, and the second look still happens" {
  make_upload()
  Disk.read_at.answer_next(:failed(:other))
  expect outcome() == ([:unreadable], false)

  Disk.read_at.answer_next(:failed(:other))
  FileInfo.has_writer_in.answer_next(:yes)
  expect outcome() == ([:unreadable, :open_for_writing], false)
}

test "if any one call to the disk fails, there's no fingerprint, and a reason says why" {
  make_upload()
  file_details.chmod("up/d", 0o666)
  call = each(0..=119)
  Fs.failing_calls = [call]
  (reasons, has_fingerprint) = outcome() catch _ { return }

  has_failed = Fs.failing_calls.is_empty()
  expect has_fingerprint == not has_failed
  expect (reasons.has(:unreadable) or reasons.has(:unwatched)) == has_failed
  if call == 119 { expect not has_failed }  // So no call was left out.
}

// The fake disk fails the test by itself if anything is read through the link that it plants.
test "a name that's swapped just before any lookup is never read outside, or fingerprinted as it was" {
  make_upload()
  turn = each(0..=299)
  Fs.simulate_swap_attack("up", turn)
  Inspection { findings, fingerprint, .. } = inspection.inspect("up", policy(request: request))

  // This swap leaves no stamp and wakes no watch. So if it plants a world-writable folder before
  // the walk, the upload just has that folder, and holds still.
  if findings.map(finding => finding.reason) == [:unusual_mode] {
    expect fingerprint == inspection.inspect("up", policy(request: request)).fingerprint
  } else {
    expect (fingerprint is none) == Fs.was_swapped()
  }

  if turn == 299 { expect not Fs.was_swapped() }  // So no lookup was left out.
}

fn requiring(required: Fingerprint) -> Policy { policy(request: Request { ..request, required }) }

fn approved() -> Fingerprint {
  inspection.inspect("up", policy(request: request)).fingerprint else panic("it's whole and still")
}

test "a match removes no reason, and a mismatch adds one" {
  make_upload()
  file_details.chmod("up/d", 0o666)
  limits = requiring(approved())
  expect outcome(limits) == ([:unusual_mode], true)

  Fs.write_file("up/a/b", "TEXT")
  expect outcome(limits) == ([:unusual_mode, :unexpected], true)

  FileInfo.has_writer_in.answer_next(:yes)
  expect outcome(limits) == ([:unusual_mode, :open_for_writing], false)
}

type Edit =
  | rewrite
  | lengthen
  | rename
  | move
  | add_file
  | add_folder
  | remove
  | chmod
  | chmod_top
  | retarget
  | link_to_file

test "no edit between moderation and installation is accepted" {
  make_upload()
  file_details.make_symlink("a/b", "up/e")
  limits = requiring(approved())
  match each(Edit.all) {
    :rewrite => Fs.write_file("up/d", "tExt")
    :lengthen => io.open_to_write("up/d").resize(5)
    :rename => io.rename("up/d", "up/D")
    :move => io.rename("up/d", "up/a/d")
    :add_file => Fs.write_file("up/f", "")
    :add_folder => io.make_folders("up/f")
    :remove => io.remove("up/a/c")
    :chmod => file_details.chmod("up/d", 0o744)
    :chmod_top => file_details.chmod("up", 0o1755)
    :retarget => {
      io.remove("up/e")
      file_details.make_symlink("a/c", "up/e")
    }
    :link_to_file => {
      io.remove("up/e")
      Fs.write_file("up/e", "a/b")
    }
  }

  _ = tasks.sleep(10ms)
  expect outcome(limits).0.has(:unexpected)
}
