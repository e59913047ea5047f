// The rule for a file that has more names than the walk saw.
//
// The missing names may be outside the upload, which is a reason to reject it. They may also be in
// a part that wasn't seen, or have come or gone during the walk. So such a file starts as a reason
// to review, and `settle` only charges it with a name outside once nothing else can explain it.
import unix { Metadata }
import ./trees { Node, Tree }
import ./verdicts { Finding, can_all_be_approved, has_no_conclusion }
import ./watching { Coverage }

pub spec fn has_every_name(tree: Tree, file: Metadata) -> Bool {
  file.kind is :folder or file.links <= names_of(tree.nodes, file.device, file.inode)
}

spec fn names_of(nodes: [Node], device: Int, inode: Int) -> Int {
  nodes.count(node => node.entry.metadata.device == device and node.entry.metadata.inode == inode)
}

// A change explains a missing name, and once time has run out, a change may have gone unnoticed.
pub spec fn has_no_doubtful_charge(findings: [Finding]) -> Bool {
  if findings.any(finding => finding.reason is :changed | :out_of_time) {
    findings.all(finding => finding.reason is not :outside_hard_link)
  }
}

// Has a finding for each entry whose file is missing a name.
pub fn find(tree: Tree) -> List<Finding> {
  claim if can_all_be_approved(result) {
    every node in tree.nodes { has_every_name(tree, node.entry.metadata) }
  }

  var names_inside = Map<(Int, Int), Int>()
  for id, node in tree.nodes {
    invariant every key: (Int, Int) {
      (names_inside.get(key) else 0) == names_of(tree.nodes[..id], key.0, key.1)
    }

    names_inside.increment(file_key(node.entry.metadata))
  }

  var findings = List<Finding>()
  for id, node in tree.nodes {
    metadata = node.entry.metadata
    seen = names_inside.get(file_key(metadata)) else panic("every entry was counted")
    if metadata.kind is :folder or seen >= metadata.links { continue }

    detail = "found {seen} of its {metadata.links} names"
    findings.push(Finding { reason: :unmatched_hard_link, at: id, detail })
  }

  findings
}

fn file_key(metadata: Metadata) -> (Int, Int) { (metadata.device, metadata.inode) }

pub type Explanation = Finding where it.reason is :changed

// Asks the watches for a change that would explain a missing name. Call it right after the walk,
// while there's still time, since the second look can end before it comes to that change.
pub fn seek_explanation(tree: Tree, findings: [Finding], coverage: Coverage) -> Explanation? {
  if not is_missing_from_whole(tree, findings) { return none }
  Explanation.of(try coverage.objection(tree))
}

// Decides what the missing names are reported as, once `findings` has all else that's reported.
pub fn settle(
  tree: Tree,
  take findings: List<Finding>,
  explanation: Explanation?,
) -> List<Finding> {
  // Nothing is dropped, only the explanation is added, and no other reason is altered.
  claim result.size == findings.size
    or (result.size == findings.size + 1 and result.last() == explanation)
  claim every at, finding in findings {
    result[at] == finding
      or (finding.reason is :unmatched_hard_link and result[at].reason is :outside_hard_link)
  }

  claim if verdicts.allow_fingerprint(result) { result == findings }

  // A change or a lack of time rules the charge out, and in a whole tree nothing else does.
  claim if has_no_conclusion(findings) { has_no_doubtful_charge(result) }
  claim if tree.is_complete() and result.any(finding => finding.reason is :unmatched_hard_link) {
    result.any(finding => finding.reason is :changed | :out_of_time)
  }

  var settled = findings
  if explanation is some(change) and not settled.any(finding => finding.reason is :changed) {
    settled.push(change)
  }

  may_have_changed = settled.any(finding => finding.reason is :changed | :out_of_time)
  if may_have_changed or not is_missing_from_whole(tree, settled) { return settled }

  for edit finding in settled {
    if finding.reason is :unmatched_hard_link { finding.reason = :outside_hard_link }
  }

  settled
}

// Whether a name is missing though every folder was listed.
fn is_missing_from_whole(tree: Tree, findings: [Finding]) -> Bool {
  findings.any(finding => finding.reason is :unmatched_hard_link) and tree.is_complete()
}
