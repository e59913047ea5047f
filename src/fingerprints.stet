// Reads an upload's contents into one hash, which any faithful copy of it shares.
import codec
import io { Folder }
import sha256 { Sha256 }
import system { FileKind }
import ./budgets { Deadline, OutOfTime, had_time }
import ./handles { Upload }
import ./trails { Trail }
import ./trees { Entry, Node, Tree, top }
import ./verdicts { Finding, failure_at, is_obstacle }

pub data Fingerprint { digest: List<u8> } where digest.size == 32

pub Fingerprint is Shown, FromText {
  misfit = "must be 64 hex digits"

  fn text(self) -> Text { codec.hex(@digest) }

  fn read(text: Str) -> Fingerprint? {
    digest = try codec.from_hex(text)
    if digest.size == 32 { Fingerprint { digest } } else { none }
  }
}

// What a run that asks for a fingerprint sets.
pub data Request {
  max_bytes: Int,
  // the one that the upload has to have, from --expect or --approved
  required: Fingerprint? = none,
}

pub spec fn bytes_in(nodes: [Node]) -> Int {
  nodes.sum(node => if node.entry.metadata.kind is :file { node.entry.metadata.size } else { 0 })
}

// Holes count, and so does each name of a file, since they all have to be hashed.
pub fn check_size(tree: Tree, max_bytes: Int) -> Finding? {
  claim (result is none) == (bytes_in(tree.nodes) <= max_bytes)

  // This is an i128 because a few files' sizes can add up to more than an Int holds.
  var total: i128 = 0
  for node in tree.nodes {
    if node.entry.metadata.kind is :file { total += node.entry.metadata.size }
  }

  if total <= max_bytes { return none }
  Finding { reason: :too_many_bytes, at: top, detail: "the limit is {max_bytes}" }
}

// The usual umasks leave these bits of a mode alone.
const kept_mode_bits = 0o7102

// How much of a file is held in memory, and read between two checks of the time.
const chunk_size = 1 << 16

// Hashes a record for each node, in the tree's order, which is the one that README.md gives. Fails
// with a finding at the first entry that can't be read. It doesn't notice every change, so the
// result only counts once the upload has had its second look.
pub fn read(upload: Upload, tree: Tree, deadline: Deadline) -> Fingerprint {
  claim if succeeds { Deadline.check never failed }
  claim if fails Finding(found) { is_obstacle(found) }
  claim before value_of {
    after value_of returned _ { had_time(deadline) }
  }

  claim before hash_file(_, entry, _) { entry.metadata.kind is :file }
  claim never uses Fs.read except [hash_file]

  var records = Sha256(), trail = Trail()
  for id, node in tree.nodes {
    deadline.check()
    value = value_of(upload, node, edit trail, deadline) catch io.Error(e) {
      fail failure_at(id, e.reason)
    }

    metadata = node.entry.metadata
    kind = letter_for(metadata.kind) else panic("a special file rules out a fingerprint")
    mode = (metadata.mode & kept_mode_bits).to_radix(8, 4)
    records.add(concat(["{kind} {mode} ", tree.path(id), [0], value, [0]]))
  }

  Fingerprint { digest: copy records.digest()[..] }
}

table letter_for(kind: FileKind) -> Str? {
  :folder => "d"
  :file   => "f"
  :link   => "l"
  else    => none
}

fn value_of(upload: Upload, node: Node, edit trail: Trail, deadline: Deadline) -> List<u8> {
  if node.depth == 0 {
    trail.enter_top(upload)
    return []
  }

  trail.climb_to_parent(node.depth)
  if node.entry.metadata.kind is :file {
    return hash_file(trail.current(), node.entry, deadline).into_bytes()
  }

  if not node.children.is_empty() { trail.enter(node.entry) }
  node.entry.target
}

// Stops at the size that the walk saw, so a file that grows can't outrun the byte budget.
fn hash_file(parent: Folder, entry: Entry, deadline: Deadline) -> Text {
  claim never uses Fs.read except [handles.read_chunk]
  claim before handles.read_chunk(_, at, count) {
    handles.open_file(_, entry) returned _ and count <= 65_536 and at + count <= entry.metadata.size
  }

  claim before handles.read_chunk {
    after handles.read_chunk returned _ { had_time(deadline) }
  }

  file = handles.open_file(parent, entry)
  size = entry.metadata.size
  var contents = Sha256()
  for at in 0..size by chunk_size {
    deadline.check()
    contents.add(handles.read_chunk(file, at, min(chunk_size, size - at)))
  }

  codec.hex(contents.digest())
}
