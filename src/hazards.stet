// Finds what's wrong with an upload from its entries' metadata alone.
import system { FileKind }
import unix { Metadata }
import ./acls
import ./hard_links { has_every_name }
import ./trees { Entry, Id, Tree, top }
import ./verdicts { Finding, can_all_be_approved, has_no_conclusion }

const set_id_bits = 0o6000
const sticky_bit = 0o1000
const world_writable_bit = 0o0002
const bytes_per_block = 512

// What an upload has to meet even if a moderator approved it.
pub spec fn has_no_grave_hazard(tree: Tree, max_holes: Int) -> Bool {
  every node in tree.nodes {
    is_tolerable(node.entry, max_holes) and has_every_name(tree, node.entry.metadata)
  }
}

spec fn is_tolerable(entry: Entry, max_holes: Int) -> Bool {
  Metadata { kind, mode, size, blocks, .. } = entry.metadata
  not entry.has_capabilities and entry.acls.all(acl => acl is :harmless) and match kind {
    :file => (mode & 0o6000) == 0 and size <= blocks * 512 + max_holes
    :folder | :link => true
    else => false
  }
}

// What else it has to meet without an approval: no file or folder is setuid, setgid, sticky or
// world-writable.
pub spec fn has_ordinary_modes(tree: Tree) -> Bool {
  every node in tree.nodes { has_ordinary_mode(node.entry) }
}

spec fn has_ordinary_mode(entry: Entry) -> Bool {
  entry.metadata.kind is :link or (entry.metadata.mode & 0o7002) == 0
}

// `max_holes` is how many bytes may be missing from the disk, which a plain copy would fill in.
pub fn find(tree: Tree, max_holes: Int) -> List<Finding> {
  claim if can_all_be_approved(result) { has_no_grave_hazard(tree, max_holes) }
  claim if result.is_empty() { has_ordinary_modes(tree) }
  claim has_no_conclusion(result)

  var findings = List<Finding>()
  for id, node in tree.nodes {
    invariant if findings.is_empty() {
      every seen in tree.nodes[..id] { has_ordinary_mode(seen.entry) }
    }

    invariant if can_all_be_approved(findings) {
      every seen in tree.nodes[..id] { is_tolerable(seen.entry, max_holes) }
    }

    findings.append(find_in_entry(node.entry, id, max_holes))
  }

  findings + find_spread_holes(tree, max_holes) + hard_links.find(tree)
}

table special_kind(kind: FileKind) -> Str? {
  :file or :folder or :link => none
  :pipe                     => "named pipe"
  :socket                   => "socket"
  :char_device              => "character device"
  :block_device             => "block device"
  :unknown                  => "unknown kind"
}

fn find_in_entry(entry: Entry, at: Id, max_holes: Int) -> List<Finding> {
  claim if can_all_be_approved(result) { is_tolerable(entry, max_holes) }
  claim if result.is_empty() { has_ordinary_mode(entry) }

  Metadata { kind, mode, .. } = entry.metadata
  var findings = List<Finding>()

  if special_kind(kind) is some(detail) {
    findings.push(Finding { reason: :special_file, at, detail })
  } else if kind is :file and (mode & set_id_bits) != 0 {
    findings.push(Finding { reason: :set_id, at, detail: describe_mode(mode) })
  } else if kind is not :link and (mode & (set_id_bits | sticky_bit | world_writable_bit)) != 0 {
    findings.push(Finding { reason: :unusual_mode, at, detail: describe_mode(mode) })
  }

  if entry.has_capabilities { findings.push(Finding { reason: :capabilities, at }) }
  if entry.acls.has(:lets_others_write) { findings.push(Finding { reason: :open_acl, at }) }
  if entry.acls.filter_map(judgment => doubt_about(judgment)).first() is some(detail) {
    findings.push(Finding { reason: :unreadable, at, detail })
  }

  missing = holes(entry.metadata)
  if missing > max_holes {
    findings.push(Finding { reason: :sparse_file, at, detail: "{missing} bytes of holes" })
  }

  findings
}

fn doubt_about(acl: acls.Judgment) -> Text? {
  match acl {
    :harmless | :lets_others_write => none
    :malformed => "its ACL isn't understood"
    :unreadable(cause) => "{cause}"
  }
}

fn describe_mode(mode: Int) -> Text { "mode {mode.to_radix(8, 4)}" }

// This is an i128 because a few files' holes can add up to more than an Int holds.
fn holes(metadata: Metadata) -> i128 {
  if metadata.kind is not :file { return 0 }
  max(i128(metadata.size) - i128(metadata.blocks) * bytes_per_block, 0)
}

// Catches an enormous sparse file that was cut into pieces, or given many names.
fn find_spread_holes(tree: Tree, max_holes: Int) -> List<Finding> {
  total = tree.nodes.map(node => holes(node.entry.metadata)).filter(size => size <= max_holes).sum()
  if total <= max_holes { return [] }
  [Finding { reason: :sparse_total, at: top, detail: "{total} bytes of holes" }]
}
