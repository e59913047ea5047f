// Finds what's wrong with an upload from its entries' metadata alone.
import system { FileKind }
import unix { Metadata }
import ./acls
import ./trees { Entry, Id, Node, Tree, top }
import ./verdicts { Finding, can_all_be_approved, has_no_mismatch }

const set_id_bits = 0o6000
const sticky_bit = 0o1000
const world_writable_bit = 0o0002
const bytes_per_block = 512

pub spec fn has_no_hazard(tree: Tree, max_holes: Int) -> Bool {
  every node in tree.nodes {
    is_ordinary(node.entry, max_holes) and has_no_name_outside(tree, node.entry.metadata)
  }
}

spec fn is_ordinary(entry: Entry, max_holes: Int) -> Bool {
  Metadata { kind, mode, size, blocks, .. } = entry.metadata
  not entry.has_capabilities and entry.acls.all(acl => acl is :harmless) and match kind {
    :file => (mode & 0o7002) == 0 and size <= blocks * 512 + max_holes
    :folder => (mode & 0o7002) == 0
    :link => true
    else => false
  }
}

// What an upload has to meet even if a moderator approved it.
pub spec fn has_no_grave_hazard(tree: Tree, max_holes: Int) -> Bool {
  every node in tree.nodes {
    is_tolerable(node.entry, max_holes) and has_no_name_outside(tree, node.entry.metadata)
  }
}

spec fn is_tolerable(entry: Entry, max_holes: Int) -> Bool {
  Metadata { kind, mode, size, blocks, .. } = entry.metadata
  not entry.has_capabilities and entry.acls.all(acl => acl is :harmless) and match kind {
    :file => (mode & 0o6000) == 0 and size <= blocks * 512 + max_holes
    :folder | :link => true
    else => false
  }
}

spec fn has_no_name_outside(tree: Tree, file: Metadata) -> Bool {
  file.kind is :folder or file.links <= names_of(tree.nodes, file.device, file.inode)
}

spec fn names_of(nodes: [Node], device: Int, inode: Int) -> Int {
  nodes.count(node => node.entry.metadata.device == device and node.entry.metadata.inode == inode)
}

// `max_holes` is how many bytes may be missing from the disk, which a plain copy would fill in.
pub fn find(tree: Tree, max_holes: Int) -> List<Finding> {
  claim if result.is_empty() { has_no_hazard(tree, max_holes) }
  claim if can_all_be_approved(result) { has_no_grave_hazard(tree, max_holes) }
  claim has_no_mismatch(result)

  var findings = List<Finding>()
  for id, node in tree.nodes {
    invariant if findings.is_empty() {
      every seen in tree.nodes[..id] { is_ordinary(seen.entry, max_holes) }
    }

    invariant if can_all_be_approved(findings) {
      every seen in tree.nodes[..id] { is_tolerable(seen.entry, max_holes) }
    }

    findings.append(find_in_entry(node.entry, id, max_holes))
  }

  findings + find_spread_holes(tree, max_holes) + find_hard_links(tree)
}

table special_kind(kind: FileKind) -> Str? {
  :file or :folder or :link => none
  :pipe                     => "named pipe"
  :socket                   => "socket"
  :char_device              => "character device"
  :block_device             => "block device"
  :unknown                  => "unknown kind"
}

fn find_in_entry(entry: Entry, at: Id, max_holes: Int) -> List<Finding> {
  claim if result.is_empty() { is_ordinary(entry, max_holes) }
  claim if can_all_be_approved(result) { is_tolerable(entry, max_holes) }

  Metadata { kind, mode, .. } = entry.metadata
  var findings = List<Finding>()

  if special_kind(kind) is some(detail) {
    findings.push(Finding { reason: :special_file, at, detail })
  } else if kind is :file and (mode & set_id_bits) != 0 {
    findings.push(Finding { reason: :set_id, at, detail: describe_mode(mode) })
  } else if kind is not :link and (mode & (set_id_bits | sticky_bit | world_writable_bit)) != 0 {
    findings.push(Finding { reason: :unusual_mode, at, detail: describe_mode(mode) })
  }

  if entry.has_capabilities { findings.push(Finding { reason: :capabilities, at }) }
  if entry.acls.has(:lets_others_write) { findings.push(Finding { reason: :open_acl, at }) }
  if entry.acls.filter_map(judgment => doubt_about(judgment)).first() is some(detail) {
    findings.push(Finding { reason: :unreadable, at, detail })
  }

  missing = holes(entry.metadata)
  if missing > max_holes {
    findings.push(Finding { reason: :sparse_file, at, detail: "{missing} bytes of holes" })
  }

  findings
}

fn doubt_about(acl: acls.Judgment) -> Text? {
  match acl {
    :harmless | :lets_others_write => none
    :malformed => "its ACL isn't understood"
    :unreadable(cause) => "{cause}"
  }
}

fn describe_mode(mode: Int) -> Text { "mode {mode.to_radix(8, 4)}" }

// This is an i128 because a few files' holes can add up to more than an Int holds.
fn holes(metadata: Metadata) -> i128 {
  if metadata.kind is not :file { return 0 }
  max(i128(metadata.size) - i128(metadata.blocks) * bytes_per_block, 0)
}

// Catches an enormous sparse file that was cut into pieces, or given many names.
fn find_spread_holes(tree: Tree, max_holes: Int) -> List<Finding> {
  total = tree.nodes.map(node => holes(node.entry.metadata)).filter(size => size <= max_holes).sum()
  if total <= max_holes { return [] }
  [Finding { reason: :sparse_total, at: top, detail: "{total} bytes of holes" }]
}

// A file with more names than the upload holds has one outside.
fn find_hard_links(tree: Tree) -> List<Finding> {
  claim if can_all_be_approved(result) {
    every node in tree.nodes { has_no_name_outside(tree, node.entry.metadata) }
  }

  var names_inside = Map<(Int, Int), Int>()
  for id, node in tree.nodes {
    invariant every key: (Int, Int) {
      (names_inside.get(key) else 0) == names_of(tree.nodes[..id], key.0, key.1)
    }

    names_inside.increment(file_key(node.entry.metadata))
  }

  // Otherwise the other names could be in the part that wasn't seen.
  is_certain = tree.is_complete()

  var findings = List<Finding>()
  for id, node in tree.nodes {
    metadata = node.entry.metadata
    seen = names_inside.get(file_key(metadata)) else panic("every entry was counted")
    if metadata.kind is :folder or seen >= metadata.links { continue }

    findings.push(Finding {
      reason: if is_certain { :outside_hard_link } else { :unmatched_hard_link },
      at: id,
      detail: "found {seen} of its {metadata.links} names",
    })
  }

  findings
}

// A name that came or went during the walk can't be told from one outside.
pub fn allow_for_change(findings: [Finding]) -> List<Finding> {
  claim result.size == findings.size and every at, finding in findings {
    result[at] == finding
      or (finding.reason is :outside_hard_link
        and findings.any(other => other.reason is :changed | :out_of_time))
  }

  claim if result.any(finding => finding.reason is :out_of_time) {
    result.all(finding => finding.reason is not :outside_hard_link)
  }

  claim has_no_mismatch(result) == has_no_mismatch(findings)

  // Once time has run out, neither the watches nor the second look can be relied on to show that.
  may_have_changed = findings.any(finding => finding.reason is :changed | :out_of_time)
  findings.map(finding => {
    is_doubtful = may_have_changed and finding.reason is :outside_hard_link
    if is_doubtful { Finding { ..finding, reason: :unmatched_hard_link } } else { finding }
  })
}

fn file_key(metadata: Metadata) -> (Int, Int) { (metadata.device, metadata.inode) }
