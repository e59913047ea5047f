// Has Linux report changes to an upload, including those that `changes.recheck` can't see.
//
// A write through a memory mapping needn't leave a stamp. Once its writer has gone, the only sign
// of it is the report that the file was closed, so the watches have to be set before the walk.
import io { Folder }
import system { FileKind, FsError }
import unix { Watcher }
import ./budgets { Budgets, Deadline, OutOfTime, had_time }
import ./handles { Upload }
import ./trails { Trail }
import ./trees { Entry, Tree, top }
import ./verdicts { Finding, is_obstacle }

pub type Coverage = watched(Watches) | unwatched(FsError)

// A watch on each folder and file. A folder's alone would miss a new hard link to one of its files,
// and a writer who opened the file by a name that has since been removed.
pub type Watches {
  watcher: Watcher,
  listed: List<Listed>,               // the upload's own folder comes first
  positions: Map<Int, Size> = Map(),  // in `listed`, by a watch's id
}

type Listed { name: List<u8>, kind: FileKind, parent: Size? = none, depth: Size = 0 }

// Watches all of an upload, or none of it. It gives up wherever the walk would leave something out.
pub fn start(upload: Upload, budgets: Budgets, deadline: Deadline) -> Coverage {
  claim if succeeds { Deadline.check never failed }
  claim before handles.watch {
    after handles.watch returned _ { had_time(deadline) }
  }

  claim before handles.next_entries {
    after handles.next_entries returned _ { had_time(deadline) }
  }

  claim before handles.metadata_in {
    after handles.metadata_in returned _ { had_time(deadline) }
  }

  Coverage.watched(Watches(upload, budgets, deadline)) catch e {
    match e {
      FsError(cause) => :unwatched(cause)
      io.Error(error) => :unwatched(error.reason)
      OutOfTime(late) => fail late
    }
  }
}

pub fn Coverage.objection(self, tree: Tree) -> Finding? {
  claim if result is none { self is :watched(_) and handles.first_change returned none }
  claim if result is some(found) { is_obstacle(found) }

  match self {
    :watched(watches) => watches.first_change(tree) catch cause { unwatched(cause) }
    :unwatched(cause) => unwatched(cause)
  }
}

fn unwatched(cause: FsError) -> Finding {
  Finding { reason: :unwatched, at: top, detail: "{cause}" }
}

fn Watches.new(upload: Upload, budgets: Budgets, deadline: Deadline) -> Watches {
  deadline.check()
  var watches = Watches {
    watcher: handles.open_watcher(),
    listed: [Listed { name: [], kind: :folder }],
  }

  // Folders come first, since one watch on each covers nearly all writers of its files at once.
  watches.add_folders(upload, budgets, deadline)
  for at in 0..watches.listed.size {
    deadline.check()
    if watches.listed[at].kind is :file { watches.add(upload, at) }
  }

  watches
}

fn Watches.add_folders(edit self, upload: Upload, budgets: Budgets, deadline: Deadline) {
  // Each folder is watched before it's listed, so a name is either listed or reported as new.
  claim before Watches.list(_, _, listing, _, _) { Watches.add(at: listing) returned _ }

  var trail = Trail(), waiting: List<Size> = [0]
  trail.enter_top(upload)
  mount = handles.mount_of(trail.current())
  while waiting.pop() is some(at) {
    deadline.check()
    Listed { name, depth, .. } = @listed[at]
    if depth > 0 {
      trail.climb_to_parent(depth)
      trail.enter(Entry { name, metadata: handles.metadata_in(trail.current(), name) })
      if handles.mount_of(trail.current()) != mount { fail FsError.cross_device }
    }

    deadline.check()
    @add(upload, at)
    waiting.append(@list(trail.current(), at, budgets, deadline))
  }
}

// Adds a folder's names to `listed`, and returns the positions of the folders among them.
fn Watches.list(
  edit self,
  folder: Folder,
  at: Size,
  budgets: Budgets,
  deadline: Deadline,
) -> List<Size> {
  depth = @listed[at].depth + 1
  var subfolders = List<Size>()
  loop {
    deadline.check()
    batch = handles.next_entries(folder)
    if batch.is_empty() { return subfolders }
    if depth > budgets.depth or @listed.size - 1 + batch.size > budgets.entries {
      fail FsError.too_large
    }

    for entry in batch {
      deadline.check()
      kind = handles.kind_of(folder, entry)
      if kind is :folder { subfolders.push(@listed.size) }
      @listed.push(Listed { name: entry.name, kind, parent: at, depth })
    }
  }
}

fn Watches.add(edit self, upload: Upload, at: Size) {
  @positions[handles.watch(@watcher, upload, @names_to(at).join("/"))] = at
}

// The names on the way down from the top.
fn Watches.names_to(self, last: Size) -> List<List<u8>> {
  var names = List<List<u8>>(), at = last
  while @listed[at].parent is some(parent) {
    names.push(@listed[at].name)
    at = parent
  }

  names.reverse()
  names
}

fn Watches.first_change(self, tree: Tree) -> Finding? {
  change = try handles.first_change(@watcher)

  // A report that changes were lost names no entry.
  at = @positions.get(change.id) else 0
  Finding { reason: :changed, at: tree.nearest(@names_to(at)) }
}
