import file_details
import system { Disks, FakeDisk }
import unix { FakeWatch }

with Fs, Disk, FileInfo, FileControl, Disks = FakeDisk.new(), Watch = FakeWatch.new()

// Makes an upload of 8 entries, 3 deep.
fn make_upload() {
  for path in ["up/a/b/c", "up/a/d", "up/e/f", "up/g"] { Fs.write_file(path, "text") }
  file_details.make_symlink("..", "up/link")
}

// The paths that get a watch, in order.
fn watched(depth: Size = 3, entries: Size = 8) -> List<Text> {
  match start(Upload.open("up"), Budgets { depth, entries, time: 1m }, Deadline.after(1m)) {
    :watched(watches) =>
      watches.positions.map((_, at) => watches.names_to(at).join("/").utf8_lossy())
    :unwatched(cause) => fail cause
  }
}

test "every folder is watched, and then every file, but no link" {
  make_upload()
  paths = watched()
  expect paths[..4].sorted() == ["", "a", "a/b", "e"]
  expect paths[4..].sorted() == ["a/b/c", "a/d", "e/f", "g"]
  expect Fs.open_count() == 0
}

test "a listing needn't give kinds" {
  make_upload()
  FileInfo.read_names.answer_next(:ok([unix.Entry { name: "e".bytes, kind: :unknown }]))
  FileInfo.read_names.answer_next(:ok([]))
  expect watched() == ["", "e", "e/f"]
}

test "watching stops at the budgets, and at a mount" {
  make_upload()
  expect watched(depth: 2) fails FsError.too_large
  expect watched(entries: 7) fails FsError.too_large

  Fs.mount("up/a/b")
  expect watched() fails FsError.cross_device
}
