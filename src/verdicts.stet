// The reasons not to accept an upload, and the verdict that they add up to.
import system { FsError }
import ./trees { Id, top }

// The exit codes avoid 1 and 2, so that a run that went wrong isn't taken for a verdict.
pub table Verdict | exit_code: u8 {
  accept          | 0
  review          | 3
  reject          | 4
}

// A report lists its reasons in this order. An approval by hand can stand for any review that
// allows a fingerprint, except an open ACL. ACLs aren't in the fingerprint, so one may have come
// after the moderator looked.
pub table Reason      | rejects: Bool | allows_fingerprint: Bool | can_be_approved: Bool | title: Str {
  unexpected          | true          | true                     | false                 | "not the expected upload"
  escaping_link       | true          | false                    | false                 | "link leaves the add-on"
  special_file        | true          | false                    | false                 | "special file"
  set_id              | true          | false                    | false                 | "setuid or setgid file"
  capabilities        | true          | false                    | false                 | "file with capabilities"
  sparse_file         | true          | false                    | false                 | "enormous sparse file"
  outside_hard_link   | true          | false                    | false                 | "hard link to something outside"
  mount_point         | true          | false                    | false                 | "mount point"
  too_deep            | false         | false                    | false                 | "depth budget exhausted"
  too_many_entries    | false         | false                    | false                 | "entry budget exhausted"
  out_of_time         | false         | false                    | false                 | "time budget exhausted"
  too_many_bytes      | false         | false                    | false                 | "byte budget exhausted"
  changed             | false         | false                    | false                 | "changed during inspection"
  open_for_writing    | false         | false                    | false                 | "still open for writing"
  unwatched           | false         | false                    | false                 | "couldn't be watched for changes"
  unreadable          | false         | false                    | false                 | "couldn't be examined"
  unusual_mode        | false         | true                     | true                  | "unusual mode"
  open_acl            | false         | true                     | false                 | "ACL lets others write"
  sparse_total        | false         | true                     | true                  | "sparse files that are enormous together"
  unmatched_hard_link | false         | false                    | false                 | "hard link whose other names weren't seen"
  broken_link         | false         | true                     | true                  | "link to nothing"
  looping_link        | false         | true                     | true                  | "link loops, or passes through too many"
  unresolved_link     | false         | false                    | false                 | "link into a part that wasn't seen"
}

// How a reason counts in one run. Its name is the label on the reason's lines.
pub type Standing = approved | review | reject

// `is_approved` is whether the upload has the fingerprint that a moderator approved by hand.
pub fn Reason.standing(self, is_approved: Bool) -> Standing {
  if is_approved and @can_be_approved { :approved } else if @rejects { :reject } else { :review }
}

// One occurrence of a reason.
pub data Finding {
  reason: Reason,
  at: Id,
  // A few words of the inspector's own. They're printed as they are, so no name goes here.
  detail: Text = "",
  via: List<Id> = [],  // for a link, the first few others that it passes through
}

// A name that has gone, or isn't of the kind that it was a moment ago, has changed.
pub fn failure_at(id: Id, cause: FsError) -> Finding {
  if cause is :missing | :changed | :link | :not_folder | :is_folder | :not_file {
    Finding { reason: :changed, at: id }
  } else {
    Finding { reason: :unreadable, at: id, detail: "{cause}" }
  }
}

pub fn out_of_time(budget: Duration) -> Finding {
  Finding { reason: :out_of_time, at: top, detail: "the limit is {budget}" }
}

// No pass over the upload gives these two reasons. They're only concluded once all else is known.
pub spec fn has_no_conclusion(findings: [Finding]) -> Bool {
  findings.all(finding => finding.reason is not :unexpected | :outside_hard_link)
}

// All that the walk, the reading, the second look and the watches may find. It rules out a
// fingerprint, and is no conclusion.
pub spec fn is_obstacle(finding: Finding) -> Bool {
  not finding.reason.allows_fingerprint and finding.reason is not :outside_hard_link
}

pub spec fn can_all_be_approved(findings: [Finding]) -> Bool {
  findings.all(finding => finding.reason.can_be_approved)
}

pub fn decide(findings: [Finding], is_approved: Bool = false) -> Verdict {
  claim if not is_approved { (result is :accept) == findings.is_empty() }
  claim if is_approved { (result is :accept) == can_all_be_approved(findings) }
  claim (result is :reject) == findings.any(finding => finding.reason.rejects)
  claim if not is_approved { (result.exit_code == 0) == findings.is_empty() }

  if findings.all(finding => finding.reason.standing(is_approved) is :approved) { return :accept }
  if findings.any(finding => finding.reason.standing(is_approved) is :reject) {
    :reject
  } else {
    :review
  }
}

pub fn allow_fingerprint(findings: [Finding]) -> Bool {
  findings.all(finding => finding.reason.allows_fingerprint)
}
