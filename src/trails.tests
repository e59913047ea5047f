import file_details
import system { FakeDisk }

with Fs, Disk, FileInfo, FileControl = FakeDisk.new()

fn Trail.examine(self, name: Str) -> Entry {
  Entry { name: name.bytes, metadata: handles.metadata_in(@current(), name) }
}

fn Trail.is_at(self, path: Path) -> Bool {
  handles.metadata_of(@current()).is_same_file(handles.metadata_at(path))
}

// A trail from up down to up/a/b.
fn deep_trail() -> Trail {
  for path in ["up/a/b/file", "up/a/c/file", "outside/c/file"] { Fs.write_file(path, "") }
  var trail = Trail()
  trail.enter_top(Upload.open("up"))
  for name in ["a", "b"] { trail.enter(trail.examine(name)) }
  trail
}

test "a trail keeps just the next entry's ancestors open" {
  var trail = deep_trail()
  expect trail.is_at("up/a/b") and Fs.open_count() == 3

  trail.climb_to_parent(depth: 1)
  expect trail.is_at("up") and Fs.open_count() == 1
}

test "a trail doesn't follow a link that takes the place of a folder on it" {
  var trail = deep_trail()
  io.rename("up/a", "moved")
  file_details.make_symlink("../outside", "up/a")

  trail.climb_to_parent(depth: 2)
  trail.enter(trail.examine("c"))
  expect trail.is_at("moved/c")
}
