// Walks an upload on a fake disk, and then reads it.
import file_details
import system { FakeDisk }
import unix { Metadata }
import ./budgets { Budgets }
import ./samples { entry, plain, tree_of }
import ./walking

with Fs, Disk, FileInfo, FileControl = FakeDisk.new()

fn walked() -> (Upload, Tree) {
  upload = Upload.open("up")
  budgets = Budgets { depth: 9, entries: 99, time: 1m }
  var tree = Tree.new(upload.metadata), findings = List<Finding>()
  walking.walk(upload.reopen(), budgets, Deadline.after(1m), edit tree, edit findings)
  expect findings == []
  (upload, tree)
}

fn fingerprint() -> Text {
  (upload, tree) = walked()
  read(upload, tree, Deadline.after(1m)).text()
}

fn hash(bytes: [u8]) -> Text { codec.hex(sha256.sha256(bytes)) }

// The hash of records that are written with | for a zero byte.
fn hash_of_records(records: Str) -> Text { hash(records.bytes.replace("|", [0])) }

test "a folder's entries come before the next name, even one that sorts before their paths" {
  for (path, text) in [("up/lib/a.txt", "a\n"), ("up/lib.txt", "hello\n"), ("up/Z", "")] {
    Fs.write_file(path, text)
  }

  expect fingerprint() == "48519de0c844db7ea845ef698189c5373e8ccec519202afb722ae6492039c939"
}

test "each name of a file has a record, and a link's holds its target" {
  Fs.write_file("up/run", "hi\n")
  file_details.chmod("up/run", 0o755)
  io.make_folders("up/cache")
  file_details.chmod("up/cache", 0o777)
  file_details.make_hard_link("up/run", "up/start")
  file_details.make_symlink("/opt/up/run", "up/latest")

  run = hash("hi\n")
  expect fingerprint() == hash_of_records(
    "d 0100 .||d 0102 cache||l 0102 latest|/opt/up/run|f 0100 run|{run}|f 0100 start|{run}|"
  )
}

test "just the bits 7102 of a mode count" {
  Fs.write_file("up/x", "")
  Fs.ignores_modes = true
  for (mode, shown) in [(0o0675, "0000"), (0o7777, "7102"), (0o1644, "1000"), (0o0700, "0100")] {
    file_details.chmod("up/x", mode)
    expect fingerprint() == hash_of_records("d 0100 .||f {shown} x|{hash("")}|")
  }
}

test "a file is read whole, a chunk at a time, wherever it ends" {
  size = each(1, 2) * chunk_size + each(-1, 0, 1)
  contents = List.filled_by(size, at => u8(at % 251))
  Fs.write_file("up/x", contents)
  expect fingerprint() == hash_of_records("d 0100 .||f 0000 x|{hash(contents)}|")
  expect Disk.read_at.calls.size == size.ceil_div(chunk_size)
}

test "a file that has grown is only read as far as the walk saw" {
  Fs.write_file("up/x", "text")
  (upload, tree) = walked()
  file_details.append("up/x", "more", 0o644)
  _ = read(upload, tree, Deadline.after(1m))
  expect Disk.read_at.calls.map(call => call.result) == [:ok(4)]
}

test "a file that has shrunk has changed, and one that fails couldn't be examined" {
  Fs.write_file("up/x", "text")
  (upload, tree) = walked()
  Disk.read_at.answer_next(:failed(:other))
  expect read(upload, tree, Deadline.after(1m)) fails Finding { reason: :unreadable, at: 1, .. }

  io.open_to_write("up/x").resize(3)
  expect read(upload, tree, Deadline.after(1m)) fails Finding { reason: :changed, at: 1, .. }
}

test "nothing is read from what takes the place of a file or its folder" {
  for path in ["up/a/x", "outside/x"] { Fs.write_file(path, "text") }
  (upload, tree) = walked()

  victim: Path = if each(true, false) { "up/a" } else { "up/a/x" }
  io.rename(victim, "moved")
  match each(0..4) {
    0 => file_details.make_symlink("/here/moved", victim)
    1 => file_details.make_symlink("/here/outside", victim)
    2 => file_details.make_hard_link("outside/x", victim)
    else => io.rename("outside", victim)
  }

  expect read(upload, tree, Deadline.after(1m)) fails Finding { reason: :changed, .. }
  expect Disk.read_at never called
}

// Makes each read take a second.
type SlowReads {}

SlowReads is Clock {
  forward now, monotonic_micros
  fn monotonic(self) -> MonotonicTime { Clock.monotonic() + 1s * Disk.read_at.calls.size }
}

test "time can run out within one file" with Clock = SlowReads {} {
  Fs.write_file("up/x", List.filled(5 * chunk_size, u8(0)))
  (upload, tree) = walked()
  expect read(upload, tree, Deadline.after(2s)) fails OutOfTime {}
  expect Disk.read_at.calls.size == 2
}

test "only files' sizes are charged, and no sum of them overflows" {
  (folder, link) = (Metadata { ..plain(:folder), size: 9 }, Metadata { ..plain(:link), size: 9 })
  expect check_size(tree_of([entry("a", folder), entry("b", link)]), 0) is none

  huge = Metadata { ..plain(:file), size: Int.max_value() }
  expect check_size(tree_of([entry("a", huge)]), Int.max_value()) is none
  expect check_size(tree_of([entry("a", huge), entry("b", huge)]), Int.max_value()) is not none
}

test "a fingerprint is written as 64 hex digits, in either case" {
  digits = "0123456789abcdef".repeat(4)
  expect Fingerprint.read(each(digits, digits.upper_ascii()))?.text() == digits

  short = digits[..62]
  for text in [
    "",
    "none",
    short,
    "{short}0",
    "{short}000",
    "{digits}00",
    "0x{short}",
    "{short}0g",
  ] {
    expect Fingerprint.read(text) is none
  }
}
