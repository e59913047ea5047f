import system { FakeDisk }

with Fs, Disk, FileInfo, FileControl = FakeDisk.new()

// Examines up/x, and then puts what's at `other` in its place.
fn examine_and_swap() -> (Folder, Entry) {
  upload = Upload.open("up").reopen()
  entry = Entry { name: "x".bytes, metadata: metadata_in(upload, "x") }
  io.rename("up/x", "moved")
  io.rename("other", "up/x")
  (upload, entry)
}

test "a folder that's swapped for another real folder isn't opened" {
  for path in ["up/x/file", "other/secret"] { Fs.write_file(path, "") }
  (upload, entry) = examine_and_swap()
  expect open_folder(upload, entry) fails io.Error { reason: :changed, .. }
}

test "a folder that's swapped for a link isn't opened, even if the link leads to it" {
  Fs.write_file("up/x/file", "")
  file_details.make_symlink("../moved", "other")
  (upload, entry) = examine_and_swap()
  expect open_folder(upload, entry) fails io.Error { reason: :link, .. }
}

test "a file that's swapped isn't judged by the other's capabilities" {
  for path in ["up/x", "other"] { Fs.write_file(path, "") }
  (upload, examined) = examine_and_swap()
  var entry = copy examined
  expect read_details(upload, edit entry) fails io.Error { reason: :changed, .. }
}

test "the top folder has to be the one that was examined" {
  for path in ["up/x", "other/x"] { Fs.write_file(path, "") }
  FileInfo.stat.answer_next(:ok(metadata_at("other")))
  expect Upload.open("up") fails io.Error { reason: :changed, .. }
}

test "a mount's id is only left out if Linux has none to give" {
  Fs.write_file("up/x", "")
  FileInfo.id_of.answer_next(:failed(:other))
  expect mount_of(Upload.open("up").reopen()) fails io.Error { reason: :other, .. }
}
