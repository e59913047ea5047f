// Words an inspection for a moderator. Its size doesn't grow with the upload's.
import ./trees { Id, Tree }
import ./verdicts { Finding, Reason }

// A longer path or target is shown by this many bytes from each end.
const shown_at_each_end = 40

// The verdict, and then a line for each reason, with its smallest example.
pub fn render(tree: Tree, findings: [Finding]) -> Text {
  var report = "{verdicts.decide(findings).name}\n"
  for reason in Reason.all {
    found = findings.filter(finding => finding.reason == reason)
    smallest = found.min_by(finding => example_size(tree, finding)) else continue

    report.add("  {verdicts.decide(found).name}: {reason.title}: {example(tree, smallest)}")
    if found.size > 1 { report.add(", and {found.size - 1} more") }
    report.add("\n")
  }

  report
}

fn example_size(tree: Tree, finding: Finding) -> (Int, Int) {
  node = tree.nodes[finding.at]
  (node.depth, node.entry.name.size + node.entry.target.size)
}

fn example(tree: Tree, finding: Finding) -> Text {
  var text = describe(tree, finding.at)
  if not finding.via.is_empty() {
    text.add(", through {finding.via.map(link => describe(tree, link)).join(", ")}")
  }

  if not finding.detail.is_empty() { text.add(" ({finding.detail})") }
  text
}

fn describe(tree: Tree, id: Id) -> Text {
  path = quote(tree.path(id))
  target = tree.nodes[id].entry.target
  if target.is_empty() { path } else { "{path} -> {quote(target)}" }
}

fn quote(bytes: [u8]) -> Text {
  if bytes.size <= 2 * shown_at_each_end { return "\"{escape(bytes)}\"" }

  start = escape(bytes.first_items(shown_at_each_end))
  end = escape(bytes.last_items(shown_at_each_end))
  "\"{start}\"...\"{end}\""
}

// Only printable ASCII is shown as it is, so a name can't start a line, steer a terminal or pass
// for another name.
fn escape(bytes: [u8]) -> Text {
  var text = ""
  for byte in bytes {
    match byte {
      '"' | '\\' => text.add("\\{Char(byte)}")
      ' '..='~' => text.push(byte)
      else => text.add("\\x{byte.hex(2)}")
    }
  }

  text
}
