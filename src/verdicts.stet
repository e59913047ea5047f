// The reasons not to accept an upload, and the verdict that they add up to.
import ./trees { Id }

// The exit codes avoid 1 and 2, so that a run that went wrong isn't taken for a verdict.
pub table Verdict | exit_code: u8 {
  accept          | 0
  review          | 3
  reject          | 4
}

// A report lists its reasons in this order.
pub table Reason      | rejects: Bool | title: Str {
  escaping_link       | true          | "link leaves the add-on"
  special_file        | true          | "special file"
  set_id              | true          | "setuid or setgid file"
  capabilities        | true          | "file with capabilities"
  sparse_file         | true          | "enormous sparse file"
  outside_hard_link   | true          | "hard link to something outside"
  mount_point         | true          | "mount point"
  too_deep            | false         | "depth budget exhausted"
  too_many_entries    | false         | "entry budget exhausted"
  out_of_time         | false         | "time budget exhausted"
  changed             | false         | "changed during inspection"
  open_for_writing    | false         | "still open for writing"
  unwatched           | false         | "couldn't be watched for changes"
  unreadable          | false         | "couldn't be examined"
  unusual_mode        | false         | "unusual mode"
  open_acl            | false         | "ACL lets others write"
  sparse_total        | false         | "sparse files that are enormous together"
  unmatched_hard_link | false         | "hard link whose other names weren't seen"
  broken_link         | false         | "link to nothing"
  looping_link        | false         | "link loops, or passes through too many"
  unresolved_link     | false         | "link into a part that wasn't seen"
}

// One occurrence of a reason.
pub data Finding {
  reason: Reason,
  at: Id,
  // A few words of the inspector's own. They're printed as they are, so no name goes here.
  detail: Text = "",
  via: List<Id> = [],  // for a link, the first few others that it passes through
}

pub fn decide(findings: [Finding]) -> Verdict {
  claim (result is :accept) == findings.is_empty()
  claim (result is :reject) == findings.any(finding => finding.reason.rejects)
  claim (result.exit_code == 0) == findings.is_empty()

  if findings.is_empty() { return :accept }
  if findings.any(finding => finding.reason.rejects) { :reject } else { :review }
}
