// Notices an upload that changes while it's being inspected.
//
// Linux stamps a file's change time (ctime) when its contents, mode, attributes or names change,
// and a folder's when its entries do. Unlike the modification time, its owner can't set it back.
import system { FileTime }
import unix { Metadata }
import ./budgets { Deadline, had_time }
import ./handles { Upload }
import ./trails { Trail }
import ./trees { Node, Tree, top }
import ./verdicts { Finding, failure_at, is_obstacle }

// How long to wait before the walk. Two changes within one tick of the disk's clock get the same
// stamp, so the tick in which the inspection began has to end first. Linux ticks at least every
// 10 ms, and a disk that keeps whole seconds at least every 2 s.
pub fn settling_time(upload: Metadata) -> Duration {
  if upload.changed.subsecond_nanos == 0 { 2020ms } else { 20ms }
}

spec fn is_untouched(first: Metadata, look: Look, started: FileTime) -> Bool {
  second = look.metadata
  (second.device, second.inode, second.kind) == (first.device, first.inode, first.kind)
    and (second.mode, second.size, second.links) == (first.mode, first.size, first.links)
    and second.changed == first.changed
    and second.changed <= started
    and look.has_writer == false
}

// Looks at every entry again. If it finds nothing, the upload was just as `tree` has it from the
// start of the walk until the start of this call.
pub fn recheck(upload: Upload, tree: Tree, started: FileTime, deadline: Deadline) -> Finding? {
  claim if succeeds { Deadline.check never failed }
  claim if succeeds and result is some(found) { is_obstacle(found) }
  claim if succeeds and result is none {
    every node in tree.nodes {
      any look_again(_, again, _) returned look {
        identical(again, node) and is_untouched(node.entry.metadata, look, started)
      }
    }
  }

  claim if succeeds and result is none {
    after look_again returned _ { Upload.check_in_place returned _ }
  }

  claim before look_again {
    after look_again returned _ { had_time(deadline) }
  }

  var trail = Trail()
  for id, node in tree.nodes {
    deadline.check()
    Look { metadata, has_writer } = look_again(upload, node, edit trail) catch e {
      return failure_at(id, e.reason)
    }

    if has_changed(node.entry.metadata, metadata, started) {
      return Finding { reason: :changed, at: id }
    }

    // A write through a memory mapping needn't leave a stamp.
    is_open = has_writer
      else return Finding { reason: :unwatched, at: id, detail: "its writers can't be seen" }
    if is_open { return Finding { reason: :open_for_writing, at: id } }
  }

  // Swapping a folder above the upload stamps nothing in it, and wakes no watch.
  upload.check_in_place() catch e { return failure_at(top, e.reason) }
  none
}

data Look { metadata: Metadata, has_writer: Bool? = false }

fn look_again(upload: Upload, node: Node, edit trail: Trail) -> Look {
  claim if succeeds {
    if node.depth == 0 {
      last handles.metadata_of returned seen and result.metadata == seen
    } else {
      last handles.metadata_in(_, node.entry.name) returned seen and result.metadata == seen
    }
  }

  claim if succeeds and node.depth > 0 and node.entry.metadata.kind is :file {
    last handles.has_writer(_, node.entry.name) returned answer and result.has_writer == answer
  }

  claim before handles.has_writer { handles.metadata_in never called }

  if node.depth == 0 {
    trail.enter_top(upload)
    return Look { metadata: handles.metadata_of(trail.current()) }
  }

  trail.climb_to_parent(node.depth)
  parent = trail.current()
  name = node.entry.name
  has_writer = if node.entry.metadata.kind is :file {
    handles.has_writer(parent, name)
  } else {
    false
  }

  // This comes second, so that it shows the work of a writer who has only just finished.
  metadata = handles.metadata_in(parent, name)
  if not node.children.is_empty() { trail.enter(node.entry) }
  Look { metadata, has_writer }
}

// A stamp after `started` shows a change that came before the walk reached the entry.
fn has_changed(first: Metadata, second: Metadata, started: FileTime) -> Bool {
  first.changed > started
    or second != Metadata { ..first, accessed: second.accessed, blocks: second.blocks }
}
