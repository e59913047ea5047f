// What was seen of an upload, held in memory so that judging it never touches the disk.
import system { FileKind }
import unix { Metadata }
import ./acls

// An entry's position in its tree.
pub type Id = Size

// The upload's own folder.
pub const top: Id = 0
pub const top_path = "."

// A file, a folder, a link or a special file. Names and targets are bytes, as they are in Linux.
pub data Entry {
  name: List<u8>,
  metadata: Metadata,
  target: List<u8> = [],  // of a symbolic link, unless it couldn't be read
  has_capabilities: Bool = false,
  acls: List<acls.Judgment> = [],  // a file's one or a folder's two, once it has been opened
}

// An entry, and its place in the tree.
pub data Node {
  entry: Entry,
  parent: Id? = none,
  depth: Size = 0,
  children: Map<List<u8>, Id> = Map(),
  is_listed: Bool = false,  // whether it's a folder, and `children` has all that it holds
}

pub type Tree { pub readonly nodes: List<Node> }

pub fn Tree.new(metadata: Metadata) -> Tree {
  Tree { nodes: [Node { entry: Entry { name: [], metadata } }] }
}

pub fn Tree.add(edit self, parent: Id, take entry: Entry) -> Id {
  id = @nodes.size
  @nodes[parent].children[entry.name] = id
  @nodes.push(Node { entry, parent, depth: @nodes[parent].depth + 1 })
  id
}

pub fn Tree.mark_listed(edit self, folder: Id) { @nodes[folder].is_listed = true }

pub fn Tree.set_acls(edit self, folder: Id, take judgments: List<acls.Judgment>) {
  @nodes[folder].entry.acls = judgments
}

pub fn Tree.kind(self, id: Id) -> FileKind { @nodes[id].entry.metadata.kind }

// Whether the tree has every name that's in the upload.
pub fn Tree.is_complete(self) -> Bool {
  @nodes.all(node => node.is_listed or node.entry.metadata.kind is not :folder)
}

// The path from the top.
pub fn Tree.path(self, id: Id) -> List<u8> {
  if id == top { return top_path.bytes }

  var names = List<List<u8>>(), at = id
  while @nodes[at].parent is some(parent) {
    names.push(@nodes[at].entry.name)
    at = parent
  }

  names.reversed().join("/")
}

// The entry that `names` lead down to, or the last one on the way that's in the tree.
pub fn Tree.nearest(self, names: [List<u8>]) -> Id {
  var at = top
  for name in names { at = @nodes[at].children.get(name) else break }
  at
}
