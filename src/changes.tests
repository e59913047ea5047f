import ./samples { plain }

test "reading a file or writing it back to the disk isn't a change" {
  (first, later) = (plain(:file), FileTime.from_seconds(9))
  expect not has_changed(first, Metadata { ..first, accessed: later, blocks: 8 }, first.changed)
}

test "a new stamp or another file is a change, even if the clock was set back" {
  (first, started) = (plain(:file), FileTime.from_seconds(5))
  expect has_changed(
    first,
    Metadata { ..first, changed: FileTime.from_seconds(each(-1, 1, 9)) },
    started,
  )
  expect has_changed(first, Metadata { ..first, inode: 2 }, started)
}

test "an archive's dates in the future aren't a change, but a stamp after the start is" {
  (started, later) = (FileTime.from_seconds(5), FileTime.from_seconds(5, 1))
  dated = Metadata { ..plain(:file), modified: later }
  expect not has_changed(dated, dated, started)

  stamped = Metadata { ..plain(:file), changed: later }
  expect has_changed(stamped, stamped, started)
}

test "the wait outlasts a tick of the disk's clock" {
  expect settling_time(Metadata { ..plain(:folder), changed: FileTime.from_seconds(5) }) == 2020ms
  expect settling_time(Metadata { ..plain(:folder), changed: FileTime.from_seconds(5, 1) }) == 20ms
}
