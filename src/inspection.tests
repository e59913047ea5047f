// Inspects uploads on a fake disk.
import file_details
import io
import system { Disks, FakeDisk }
import unix { FakeWatch }
import ./samples { policy, reasons_of, reported }

with Fs, Disk, FileInfo, FileControl, Disks = FakeDisk.new(), Watch = FakeWatch.new()

// Makes an upload of 5 entries, 3 deep, with a folder beside it that it has no business in.
fn make_upload() {
  for path in ["up/a/b/c", "up/a/d", "up/e", "outside/secret"] { Fs.write_file(path, "text") }
}

fn inspected(limits: Policy = policy()) -> Inspection { inspect("up", limits) }

test "an upload that just fits its budgets is accepted" {
  make_upload()
  expect reported(inspected(policy(depth: 3, entries: 5))) == ["accept"]
  expect Fs.open_count() == 0
}

test "an upload that exhausts a budget goes to review" {
  make_upload()
  expect reported(inspected(policy(depth: 2)))
    == ["review", `review: depth budget exhausted: "a/b" (the limit is 2)`]
  expect reported(inspected(policy(entries: 4)))
    == ["review", `review: entry budget exhausted: "a/b" (the limit is 4)`]
  expect reported(inspected(policy(time: 0s)))
    == ["review", `review: time budget exhausted: "." (the limit is 0s)`]
}

test "the walk keeps to any budgets, and says when it left something out" {
  make_upload()
  (depth, entries) = (each(0..5), each(0..7))
  Inspection { tree, findings, .. } = inspected(policy(depth, entries))

  expect tree.nodes.size - 1 <= entries and tree.nodes.all(node => node.depth <= depth)
  expect findings.is_empty() == (depth >= 3 and entries >= 5)
  expect tree.is_complete() == findings.is_empty()
}

test "a huge folder isn't listed to its end" {
  for number in 0..2000 { Fs.write_file("up/{number}", "") }
  expect inspected(policy(entries: 3)).tree.nodes.size == 4
  expect FileInfo.read_names.calls.size <= 4
  expect FileInfo.read_names.calls.all(call => call.result != :ok([]))
}

test "a folder that can't be read goes to review" {
  make_upload()
  file_details.chmod("up/a/b", 0)
  expect reported(inspected())
    == ["review", `review: couldn't be examined: "a/b" (access is denied)`]
}

test "a file with capabilities is rejected" {
  Fs.write_file("up/ping", "")
  FileInfo.read_attributes.answer_next(:ok(["user.note".bytes, "security.capability".bytes]))
  expect reported(inspected()) == ["reject", `reject: file with capabilities: "ping"`]
}

test "a file that can't be opened is still judged by its mode" {
  Fs.write_file("up/run", "")
  file_details.chmod("up/run", 0o4111)
  expect reported(inspected()) == [
    "reject",
    `reject: setuid or setgid file: "run" (mode 4111)`,
    `review: couldn't be examined: "run" (access is denied)`,
  ]
}

test "an upload that can't be watched, or whose changes were lost, goes to review" {
  make_upload()
  Watch.read.answer_next(:ok([unix.Change { id: -1, kind: :events_lost }]))
  expect reported(inspected()) == ["review", `review: changed during inspection: "."`]

  Fs.max_watches = 2
  expect reasons_of(inspected()) == [:unwatched]
}

test "a read of the watches that fails or is cut short doesn't count as quiet" {
  make_upload()
  Watch.read.answer_next(each(:failed(:other), :malformed))
  expect reasons_of(inspected()) == [:unwatched]

  Watch.read.answer_next(:canceled)
  Watch.read.answer_next(:ok([unix.Change { id: -1, kind: :events_lost }]))
  expect reported(inspected()) == ["review", `review: changed during inspection: "."`]
}

test "a writer who leaves no stamp, and is gone before the walk, is still noticed" {
  make_upload()
  FakeWatch.new().after(10ms, :closed_after_write, "up/a/b/c")
  expect reported(inspected()) == ["review", `review: changed during inspection: "a/b/c"`]
}

test "a file goes to review unless Linux says that it has no writer" {
  make_upload()
  FileInfo.has_writer_in.answer_next(:yes)
  expect reported(inspected()) == ["review", `review: still open for writing: "a/b/c"`]

  FileInfo.has_writer_in.answer_next(:unknown)
  expect reported(inspected())
    == ["review", `review: couldn't be watched for changes: "a/b/c" (its writers can't be seen)`]
}

test "a mount is rejected, and isn't entered" {
  make_upload()
  Fs.mount("up/a")
  expect reported(inspected()) == ["reject", `reject: mount point: "a"`]
  expect inspected().tree.nodes.size == 3
}

// Gives every folder but the top one another mount's id. Its device stays the same.
type BindMounts { top_inode: Int }

BindMounts is FileInfo {
  forward stat, stat_of, open_parent, read_folder, read_names, read_link_in, disk_space
  forward get_attribute, read_attributes, check_access, has_writer_in, real_path_of
  forward take_cause, forget_causes, are_new_files_private

  fn id_of(self, file: system.OpenFile) -> FileInfo.id_of {
    is_top = FileInfo.stat_of(file) is :ok(metadata) and metadata.inode == @top_inode
    :ok(unix.FileIdentity { mount: if is_top { 1 } else { 2 }, created: none })
  }
}

test "a bind mount on the same device is rejected, and isn't entered" {
  make_upload()
  with FileInfo = BindMounts { top_inode: handles.metadata_at("up").inode } {
    expect reported(inspected()) == ["reject", `reject: mount point: "a"`]
    expect Watch.add.calls.size == 1
    expect inspected().tree.nodes.size == 3
  }
}

test "the upload has to be a folder, and not a link to one" {
  make_upload()
  file_details.make_symlink("outside", "alias")
  expect inspect("alias", policy()) fails io.Error { reason: :link, .. }
  expect inspect("alias/", policy()) fails io.Error { reason: :link, .. }
  expect inspect("up/e", policy()) fails io.Error { reason: :not_folder, .. }
  expect inspect("nothing", policy()) fails io.Error { reason: :missing, .. }
}

test "an upload isn't accepted if any one call to the disk fails" {
  make_upload()
  call = each(0..=99)
  Fs.failing_calls = [call]
  is_accepted = inspected().findings.is_empty() catch _ { false }

  has_failed = Fs.failing_calls.is_empty()
  expect is_accepted == not has_failed
  if call == 99 { expect not has_failed }  // So no call was left out.
}

// The fake disk fails the test by itself if anything is read through the link that it plants.
test "a name that's swapped just before any lookup never leads outside" {
  make_upload()
  turn = each(0..=299)
  Fs.simulate_swap_attack("up", turn)
  is_accepted = inspected().findings.is_empty()

  expect is_accepted == not Fs.was_swapped()
  if turn == 299 { expect is_accepted }  // So no lookup was left out.
}

fn disk_calls() -> Int {
  FileInfo.stat.calls.size + FileInfo.read_names.calls.size + Watch.add.calls.size
}

// Makes each call that `disk_calls` counts take a second.
type SlowDisk {}

SlowDisk is Clock {
  forward now, monotonic_micros
  fn monotonic(self) -> MonotonicTime { Clock.monotonic() + 1s * disk_calls() }
}

test "whenever time runs out, the work stops within one entry" with Clock = SlowDisk {} {
  for number in 0..6 { Fs.write_file("up/{number}/file", "") }
  seconds = each(0..=99)
  reasons = reasons_of(inspected(policy(time: 1s * seconds)))

  // An entry takes up to two calls between checks, and the top folder always gets its two.
  expect disk_calls() <= max(seconds + 1, 2)
  expect reasons == if disk_calls() >= seconds { [:out_of_time] } else { [] }
  if seconds == 99 { expect reasons.is_empty() }  // So no call was left out.
}

test "what was seen before time ran out is still judged" with Clock = SlowDisk {} {
  for number in 0..20 { Fs.write_file("up/{number}", "") }
  file_details.chmod("up/0", 0o4755)
  expect reported(inspected(policy(time: 57s))) == [
    "reject",
    `reject: setuid or setgid file: "0" (mode 4755)`,
    `review: time budget exhausted: "." (the limit is 57s)`,
  ]
}

fn concluded(take evidence: Evidence) -> List<Finding> { conclude(evidence, policy()).findings }

test "what ends both the reading and the second look is reported once" {
  (here, there) = (Finding { reason: :changed, at: 1 }, Finding { reason: :changed, at: 2 })
  tree = samples.tree_of([samples.file("a"), samples.file("b")])
  expect concluded(Evidence { tree, unread: here, objection: here }) == [here]
  expect concluded(Evidence { tree, unread: here, objection: there }) == [here, there]
}

test "running out of time hides no change, but does explain why nothing was watched" {
  (tree, reason) = (samples.tree_of([]), each(verdicts.Reason.changed, :unwatched))
  found = concluded(Evidence { tree, objection: Finding { reason, at: top }, is_late: true })
  expect found.map(finding => finding.reason)
    == if reason is :changed { [:out_of_time, :changed] } else { [:out_of_time] }
}
