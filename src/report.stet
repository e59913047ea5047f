// Words an inspection for a moderator. Its size only grows with the upload's if it lists
// everything.
import ./fingerprints { Fingerprint }
import ./inspection { Inspection }
import ./trees { Id, Tree }
import ./verdicts { Finding, Reason, Standing, Verdict }

// A longer path or target is shown by this many bytes from each end.
const shown_at_each_end = 40

pub data Layout {
  lists_all: Bool = false,  // whether each finding has a line, and not just each reason
  shows_fingerprint: Bool = false,
}

spec fn is_printable(text: [u8]) -> Bool {
  every byte in text { 0x20 <= byte <= 0x7e }
}

// Details are the inspector's own words, so they aren't escaped.
spec fn are_printable(findings: [Finding]) -> Bool {
  findings.all(finding => is_printable(finding.detail))
}

spec fn has_lines(text: [u8], count: Int) -> Bool {
  text.count(byte => byte == '\n') == count
    and every byte in text { byte == '\n' or 0x20 <= byte <= 0x7e }
}

spec fn count_found(reasons: [Reason], findings: [Finding]) -> Int {
  reasons.count(reason => findings.any(finding => finding.reason == reason))
}

spec fn count_lines(reasons: [Reason], findings: [Finding], lists_all: Bool) -> Int {
  if lists_all {
    findings.count(finding => reasons.has(finding.reason))
  } else {
    count_found(reasons, findings)
  }
}

// The verdict, a line for each reason with its smallest example, and the fingerprint.
pub fn render(
  inspected: Inspection,
  is_approved: Bool = false,
  layout: Layout = Layout {},
) -> Text {
  spec for_reasons = if layout.lists_all {
    inspected.findings.size
  } else {
    count_found(Reason.all, inspected.findings)
  }

  claim if are_printable(inspected.findings) {
    has_lines(result, for_reasons + if layout.shows_fingerprint { 2 } else { 1 })
  }

  Inspection { tree, findings, fingerprint } = inspected
  var lines = ""
  for at, reason in Reason.all {
    invariant if are_printable(findings) {
      has_lines(lines, count_lines(Reason.all[..at], findings, layout.lists_all))
    }

    found = findings.filter(finding => finding.reason == reason)
    standing = reason.standing(is_approved)
    lines.add(
      if layout.lists_all { list(tree, found, standing) } else { summarize(tree, found, standing) }
    )
  }

  assemble(verdicts.decide(findings, is_approved), lines, fingerprint, layout)
}

// The report for an inspection that never ended, so that there's no tree, and no other finding.
pub fn render_abandoned(budget: Duration, layout: Layout) -> Text {
  late = verdicts.out_of_time(budget)
  line = line_for(late, late.reason.standing(is_approved: false), quote(trees.top_path))
  assemble(verdicts.decide([late]), line, none, layout)
}

fn assemble(verdict: Verdict, lines: Str, fingerprint: Fingerprint?, layout: Layout) -> Text {
  ending = if layout.shows_fingerprint { fingerprint_line(fingerprint) } else { "" }
  "{verdict.name}\n{lines}{ending}"
}

fn fingerprint_line(fingerprint: Fingerprint?) -> Text {
  claim has_lines(result, 1)

  "fingerprint: {fingerprint?.text() else "none"}\n"
}

// The walk numbers entries depth first, with a folder's names in byte order.
fn list(tree: Tree, found: [Finding], standing: Standing) -> Text {
  claim if are_printable(found) { has_lines(result, found.size) }

  var lines = ""
  for finding in found.sorted_by(finding => finding.at) {
    lines.add(line_for(finding, standing, example(tree, finding)))
  }

  lines
}

// One line for all that was found for one reason, if anything was.
fn summarize(tree: Tree, found: [Finding], standing: Standing) -> Text {
  claim if are_printable(found) { has_lines(result, min(found.size, 1)) }

  smallest = found.min_by(finding => example_size(tree, finding)) else return ""
  line_for(smallest, standing, example(tree, smallest), others: found.size - 1)
}

// `subject` is where the finding is, already escaped.
fn line_for(finding: Finding, standing: Standing, subject: Str, others: Size = 0) -> Text {
  claim if is_printable(finding.detail) and is_printable(subject) { has_lines(result, 1) }

  detail = if finding.detail.is_empty() { "" } else { " ({finding.detail})" }
  more = if others > 0 { ", and {others} more" } else { "" }
  "  {standing.name}: {finding.reason.title}: {subject}{detail}{more}\n"
}

fn example_size(tree: Tree, finding: Finding) -> (Int, Int) {
  node = tree.nodes[finding.at]
  (node.depth, node.entry.name.size + node.entry.target.size)
}

fn example(tree: Tree, finding: Finding) -> Text {
  claim is_printable(result)

  var text = describe(tree, finding.at)
  if not finding.via.is_empty() {
    text.add(", through {finding.via.map(link => describe(tree, link)).join(", ")}")
  }

  text
}

fn describe(tree: Tree, id: Id) -> Text {
  claim is_printable(result) and result.size <= 658

  path = quote(tree.path(id))
  target = tree.nodes[id].entry.target
  if target.is_empty() { path } else { "{path} -> {quote(target)}" }
}

fn quote(bytes: [u8]) -> Text {
  claim is_printable(result) and result.size <= 327

  if bytes.size <= 2 * shown_at_each_end { return "\"{escape(bytes)}\"" }

  start = escape(bytes.first_items(shown_at_each_end))
  end = escape(bytes.last_items(shown_at_each_end))
  "\"{start}\"...\"{end}\""
}

// Only printable ASCII is shown as it is, so a name can't start a line, steer a terminal or pass
// for another name.
fn escape(bytes: [u8]) -> Text {
  claim is_printable(result) and result.size <= 4 * bytes.size

  var text = ""
  for byte in bytes {
    match byte {
      '"' | '\\' => text.add("\\{Char(byte)}")
      ' '..='~' => text.push(byte)
      else => text.add("\\x{byte.hex(2)}")
    }
  }

  text
}
