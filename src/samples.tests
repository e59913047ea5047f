// Builds the trees and policies that tests share, and words what they find.
import system { FileKind, FileTime }
import unix { Metadata }
import ./budgets { Budgets }
import ./fingerprints { Request }
import ./inspection { Inspection, Policy }
import ./install { InstallFolder }
import ./report
import ./trees { Entry, Tree, top }
import ./verdicts { Reason }

// The metadata of an ordinary entry.
pub fn plain(kind: FileKind) -> Metadata {
  time = FileTime.from_seconds(0)
  Metadata {
    kind,
    size: 0,
    mode: 0o755,
    user: 1000,
    group: 1000,
    links: 1,
    device: 1,
    inode: 0,
    blocks: 0,
    modified: time,
    changed: time,
    accessed: time,
  }
}

pub fn entry(path: Str, metadata: Metadata) -> Entry { Entry { name: path.bytes, metadata } }
pub fn file(path: Str) -> Entry { entry(path, plain(:file)) }
pub fn folder(path: Str) -> Entry { entry(path, plain(:folder)) }

pub fn link(path: Str, target: Str) -> Entry {
  Entry { ..entry(path, plain(:link)), target: target.bytes }
}

pub fn install_folder() -> InstallFolder {
  InstallFolder.read("/opt/chat") else panic("it's valid")
}

// Each entry's name is its whole path, and it comes after its folder. Every folder counts as
// listed, except the one at `unlisted`.
pub fn tree_of(entries: [Entry], unlisted: Str = "") -> Tree {
  var tree = Tree.new(plain(:folder))
  tree.mark_listed(top)
  for each_entry in entries {
    names = each_entry.name.split('/').list()
    var parent = top
    for name in names[..names.size - 1] {
      parent = tree.nodes[parent].children.get(name) else panic("a folder comes before its entries")
    }

    id = tree.add(parent, Entry { ..each_entry, name: names[names.size - 1] })
    if each_entry.metadata.kind is :folder and each_entry.name != unlisted.bytes {
      tree.mark_listed(id)
    }
  }

  tree
}

// By default, the budgets are ample for a test's upload, and no fingerprint is asked for.
pub fn policy(
  depth: Size = 9,
  entries: Size = 99,
  time: Duration = 1m,
  max_holes: Int = 0,
  request: Request? = none,
) -> Policy {
  Policy {
    install: install_folder(),
    budgets: Budgets { depth, entries, time },
    max_holes,
    request,
  }
}

pub fn reasons_of(found: Inspection) -> List<Reason> {
  found.findings.map(finding => finding.reason)
}

// The report's lines, without their indents.
pub fn reported(found: Inspection) -> List<Text> {
  report.render(found).lines().map(line => copy line.trim())
}
