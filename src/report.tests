import ./samples { file, folder, plain, tree_of }
import ./trees { Entry, top }

test "an upload with no findings is accepted" {
  expect render(Inspection { tree: tree_of([]), findings: [] }) == "accept\n"
}

test "the worst reason decides, and each has its smallest example" {
  tree = tree_of([folder("d"), file("d/x"), file("long"), file("ab")])
  deep = Finding { reason: :too_deep, at: 1, detail: "why" }
  expect render(Inspection { tree, findings: [deep] })
    == "review\n  review: depth budget exhausted: \"d\" (why)\n"

  var findings: List<Finding> = [deep]
  for at in 2..=4 { findings.push(Finding { reason: :special_file, at }) }
  expect render(Inspection { tree, findings }).lines() == [
    "reject",
    `  reject: special file: "ab", and 2 more`,
    `  review: depth budget exhausted: "d" (why)`,
  ]
}

test "approved reasons keep their order and examples, and hide no other" {
  tree = tree_of([file("long"), file("ab")])
  var findings: List<Finding> = [
    Finding { reason: :sparse_total, at: top, detail: "why" },
    Finding { reason: :unusual_mode, at: 1 },
    Finding { reason: :unusual_mode, at: 2 },
  ]

  mode = `  approved: unusual mode: "ab", and 1 more`
  holes = `  approved: sparse files that are enormous together: "." (why)`
  expect render(Inspection { tree, findings }, is_approved: true).lines() == ["accept", mode, holes]

  findings.push(Finding { reason: :open_acl, at: 1 })
  expect render(Inspection { tree, findings }, is_approved: true).lines()
    == ["review", mode, `  review: ACL lets others write: "long"`, holes]
}

test "a full list is in the tree's order, whenever each was found, and leaves out no repeat" {
  tree = tree_of([folder("d"), file("d/x"), file("e")])
  findings = [3, 1, 2, 1].map(at => Finding { reason: :changed, at })
  lines = ["d", "d", "d/x", "e"].map(path => "  review: changed during inspection: \"{path}\"\n")
  expect render(Inspection { tree, findings }, layout: Layout { lists_all: true })
    == "review\n{lines.join("")}"
}

test "a name is escaped, and a long one is shortened" {
  expect quote([0x1b, '\n', '"', '\\', 0xff, 'a']) == `"\x1b\x0a\"\\\xffa"`

  (start, end) = ("a".repeat(40), "z".repeat(40))
  expect quote("{start}{end}") == "\"{start}{end}\""
  expect quote("{start}-{end}") == "\"{start}\"...\"{end}\""
}

test "no name forges a line or makes a long one" (part: List<u8>, copies: u8, reason: Reason) {
  var tree = tree_of([])
  name = List.filled(Int(copies), part).join("")
  at = tree.add(top, Entry { name, metadata: plain(:file) })

  layout = Layout { lists_all: each(false, true) }
  report = render(Inspection { tree, findings: [Finding { reason, at }] }, layout: layout)
  expect report.bytes.filter(byte => byte is not ' '..='~') == "\n\n".bytes
  expect report.size < 400
}
