// Reads an upload into a tree, as far as the budgets allow.
import io { Folder }
import ./budgets { Budgets, Deadline, had_time }
import ./handles { Mount }
import ./trees { Entry, Id, Tree, top }
import ./verdicts { Finding, failure_at, is_obstacle }

// An open folder, with the names in it that haven't been examined yet, the next one last.
type Visit { id: Id, folder: Folder, names: List<List<u8>>, is_whole: Bool }

type Walk {
  budgets: Budgets,
  deadline: Deadline,
  mount: Mount,
  // A name is charged when it's listed, which also limits those that wait in `visits`.
  names_left: Size,
  visits: List<Visit> = [],  // from the top down
}

pub spec fn is_within(tree: Tree, budgets: Budgets) -> Bool {
  tree.nodes.size - 1 <= budgets.entries
    and every node in tree.nodes { node.depth <= budgets.depth }
}

pub spec fn is_fully_listed(tree: Tree) -> Bool {
  every node in tree.nodes {
    if node.entry.metadata.kind is :folder { node.is_listed }
  }
}

pub spec fn has_every_acl(tree: Tree) -> Bool {
  every node in tree.nodes {
    match node.entry.metadata.kind {
      :file => node.entry.acls.size == 1
      :folder => node.entry.acls.size == 2
      else => true
    }
  }
}

spec fn are_obstacles(findings: [Finding]) -> Bool { findings.all(finding => is_obstacle(finding)) }

spec fn Walk.keeps_to_budgets(self, tree: Tree) -> Bool {
  waiting = @visits.sum(visit => visit.names.size)
  is_within(tree, @budgets)
    and tree.nodes.size - 1 + waiting + @names_left <= @budgets.entries
    and every depth, visit in @visits {
      visit.id < tree.nodes.size
        and tree.nodes[visit.id].depth == depth
        and (depth < @budgets.depth or visit.names.is_empty())
    }
}

// All ACLs so far were read. Each folder has been listed, or will have been when its visit ends.
spec fn Walk.leaves_nothing_out(self, tree: Tree) -> Bool {
  has_every_acl(tree) and @visits.all(visit => visit.is_whole) and every id, node in tree.nodes {
    node.is_listed
      or node.entry.metadata.kind is not :folder
      or (node.depth < @visits.size and @visits[node.depth].id == id)
  }
}

// Adds what's in `upload` to a new tree, depth first, and in byte order within each folder. There's
// a finding for whatever is left out. If time runs out, it fails, and what it has added stays.
pub fn walk(
  take upload: Folder,
  budgets: Budgets,
  deadline: Deadline,
  edit tree: Tree,
  edit findings: List<Finding>,
) {
  require tree.nodes.size == 1 and tree.nodes[top].depth == 0 and tree.kind(top) is :folder
  claim is_within(tree, budgets)
  claim if succeeds { Deadline.check never failed }
  claim if succeeds and findings.is_empty() { is_fully_listed(tree) and has_every_acl(tree) }
  claim if (old findings).is_empty() { are_obstacles(findings) }
  claim before Walk.advance {
    after Walk.advance returned _ { had_time(deadline) }
  }

  var state = Walk {
    budgets,
    deadline,
    mount: handles.mount_of(upload),
    names_left: budgets.entries,
  }

  state.enter(upload, top, edit tree, edit findings)

  while state.visits.size > 0 {
    invariant state.budgets == budgets and state.keeps_to_budgets(tree)

    deadline.check()
    state.advance(edit tree, edit findings)
  }
}

// Examines the next name in the deepest open folder, or leaves that folder.
fn Walk.advance(edit self, edit tree: Tree, edit findings: List<Finding>) {
  proved require @keeps_to_budgets(tree) and if findings.is_empty() { @leaves_nothing_out(tree) }
  claim @budgets == old @budgets and @keeps_to_budgets(tree)
  claim if succeeds and findings.is_empty() { @leaves_nothing_out(tree) }
  claim if are_obstacles(old findings) { are_obstacles(findings) }

  edit visit = @visits[@visits.size - 1]
  name = visit.names.pop() else {
    if visit.is_whole { tree.mark_listed(visit.id) }
    _ = @visits.pop()
    return
  }

  metadata = handles.metadata_in(visit.folder, name) catch e {
    findings.push(failure_at(visit.id, e.reason))
    visit.is_whole = false
    return
  }

  // An entry whose details can't be read is still added, so that its metadata is judged.
  var entry = Entry { name, metadata }
  handles.read_details(visit.folder, edit entry) catch e {
    findings.push(failure_at(tree.nodes.size, e.reason))
  }

  id = tree.add(visit.id, entry)
  if entry.metadata.kind is :folder {
    @enter(
      handles.open_folder(visit.folder, entry),
      id,
      edit tree,
      edit findings,
    ) catch io.Error(e) {
      findings.push(failure_at(id, e.reason))
    }
  }
}

fn Walk.enter(
  edit self,
  take folder: Folder,
  id: Id,
  edit tree: Tree,
  edit findings: List<Finding>,
) {
  tree.set_acls(id, handles.acls_of(folder))
  if handles.mount_of(folder) != @mount {
    findings.push(Finding { reason: :mount_point, at: id })
    return
  }

  is_deepest = @visits.size >= @budgets.depth
  room = if is_deepest { 0 } else { @names_left }
  (names, is_whole) = list_up_to(folder, room, @deadline)
  if not is_whole {
    findings.push(
      if is_deepest {
        Finding { reason: :too_deep, at: id, detail: "the limit is {@budgets.depth}" }
      } else {
        Finding { reason: :too_many_entries, at: id, detail: "the limit is {@budgets.entries}" }
      }
    )
  }

  @names_left -= names.size
  @visits.push(Visit { id, folder, names, is_whole })
}

// Returns at most `room` names in descending order, and whether they're all that the folder has.
fn list_up_to(folder: Folder, room: Size, deadline: Deadline) -> (List<List<u8>>, Bool) {
  claim before handles.next_entries {
    after handles.next_entries returned _ { had_time(deadline) }
  }

  var names = List<List<u8>>()
  while names.size <= room {
    deadline.check()
    batch = handles.next_entries(folder)
    if batch.is_empty() { break }
    names.append(batch.map(entry => entry.name))
  }

  is_whole = names.size <= room
  names.sort()
  names.truncate(room)
  names.reverse()
  (names, is_whole)
}
