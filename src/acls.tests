// Inspects uploads that have ACLs, on a fake disk.
import file_details
import io
import system { Disks, FakeDisk, OpenFile }
import unix { FakeWatch }
import ./handles
import ./inspection { Inspection }
import ./samples { policy, reported }

with Fs, Disk, FileInfo, FileControl, Disks = FakeDisk.new(), Watch = FakeWatch.new()

// The fake disk keeps no ACLs, so this one keeps them as user attributes.
type DiskWithAcls {}

DiskWithAcls is FileInfo {
  forward stat, stat_of, id_of, open_parent, read_folder, read_names, read_link_in, disk_space
  forward check_access, has_writer_in, real_path_of
  forward take_cause, forget_causes, are_new_files_private

  fn get_attribute(self, file: OpenFile, name: Str) -> FileInfo.get_attribute {
    FileInfo.get_attribute(file, "user.{name}")
  }

  fn read_attributes(self, file: OpenFile) -> FileInfo.read_attributes {
    match FileInfo.read_attributes(file) {
      :ok(names) => :ok(names.map(name => copy name["user.".size..]))
      :failed(cause) => :failed(cause)
    }
  }
}

fn set_attribute(path: Path, name: Str, value: [u8]) {
  answer = if handles.metadata_at(path).kind is :folder {
    FileControl.set_attribute(io.Folder.open_to_edit(path).handle, "user.{name}", value)
  } else {
    FileControl.set_attribute(io.open_to_write(path).handle, "user.{name}", value)
  }

  expect answer is :done
}

// An ACL as Linux keeps it, from setfacl's form.
fn encode(acl: Str) -> List<u8> {
  var bytes = List<u8>()
  bytes.put_le32(2)
  for rule in acl.split(',') {
    [class, id, rights] = rule.split(':').list() else panic("a rule has three parts")
    tag: u16 = match class {
      "u" => if id.is_empty() { 0x01 } else { 0x02 }
      "g" => if id.is_empty() { 0x04 } else { 0x08 }
      "m" => 0x10
      "o" => 0x20
      else => panic("there are four classes")
    }

    bytes.put_le16(tag)
    bytes.put_le16(u16(rights.bytes.sum(c => match c {
      'r' => 4
      'w' => 2
      'x' => 1
      else => 0
    })))

    bytes.put_le32(u32(id.to_int() else 0xffff_ffff))
  }

  bytes
}

// Unlike Linux, this leaves the mode as it was.
fn set_acl(path: Path, acl: Str) { set_attribute(path, "system.posix_acl_access", encode(acl)) }

fn set_default_acl(path: Path, acl: Str) {
  set_attribute(path, "system.posix_acl_default", encode(acl))
}

fn inspected() -> Inspection {
  with FileInfo = DiskWithAcls {} { inspection.inspect("up", policy()) }
}

test "an ACL that lets another user write goes to review, unless its mask forbids that" {
  Fs.write_file("up/run.sh", "")
  set_acl("up/run.sh", "u::rwx,u:33:rwx,g::r-x,m::r-x,o::r-x")
  expect reported(inspected()) == ["accept"]

  set_acl("up/run.sh", "u::rwx,u:33:rwx,g::r-x,m::rwx,o::r-x")
  expect reported(inspected()) == ["review", `review: ACL lets others write: "run.sh"`]

  io.make_folders("up/cache")
  set_default_acl("up/cache", "u::rwx,g::rwx,o::rwx")
  expect reported(inspected()) == ["review", `review: ACL lets others write: "cache", and 1 more`]
}

const open_acl = "u::rwx,g::r-x,g:50:rwx,m::rwx,o::r-x"

test "an open ACL hides no other reason, and is listed after an unusual mode" {
  Fs.write_file("up/f", "")
  file_details.chmod("up/f", 0o666)
  set_acl("up/f", open_acl)
  set_attribute("up/f", "security.capability", "")
  expect reported(inspected()) == [
    "reject",
    `reject: file with capabilities: "f"`,
    `review: unusual mode: "f" (mode 0666)`,
    `review: ACL lets others write: "f"`,
  ]
}

test "a disk that keeps no ACLs is no objection" {
  Fs.write_file("up/a/f", "")
  for _ in 0..5 { FileInfo.get_attribute.answer_next(:failed(:unsupported)) }
  expect reported(inspected()) == ["accept"]
}

test "an entry whose ACLs can't be read counts once, and the rest is still judged" {
  Fs.write_file("up/a/f", "")
  set_attribute("up/a/f", "security.capability", "")
  for _ in 0..5 { FileInfo.get_attribute.answer_next(:failed(:denied)) }
  expect reported(inspected()) == [
    "reject",
    `reject: file with capabilities: "a/f"`,
    `review: couldn't be examined: "." (access is denied), and 2 more`,
  ]
}

test "one of a folder's ACLs is judged even if the other isn't understood" {
  io.make_folders("up")
  kind = each(Kind.all)
  for other in Kind.all { set_attribute("up", other.attribute, encode(open_acl)) }
  set_attribute("up", kind.attribute, "junk")
  expect reported(inspected()) == [
    "review",
    `review: couldn't be examined: "." (its ACL isn't understood)`,
    `review: ACL lets others write: "."`,
  ]
}

test "an ACL that Linux wouldn't write isn't understood" {
  plain = encode("u::rw-,g::r--,o::r--")
  expect judge(:access, plain) is :harmless

  for size in 0..plain.size { expect judge(:access, plain[..size]) is :malformed }
  for extra in 1..rule_size { expect judge(:access, plain + plain[..extra]) is :malformed }
  for text in [
    "u::rw-,u:33:rw-,g::r--,o::r--",
    "u::rw-,g::r--,g:50:rw-,o::r--",
    "u::rw-,g::r--,m::r--,m::rw-,o::r--",
    "u::rw-,g::r--,o::r--,o::rw-",
  ] {
    expect judge(:access, encode(text)) is :malformed
  }

  // Another version, an unknown tag, and an unknown right.
  for (at, byte) in [(0, 3), (20, 0x40), (22, 0x0c)] {
    var acl = encode("u::rw-,g::r--,m::r--,o::r--")
    acl[at] = u8(byte)
    expect judge(:access, acl) is :malformed
  }
}

data Rights { reads: Bool, writes: Bool, runs: Bool }
data Grant { is_to_group: Bool, id: u16, rights: Rights }
data DrawnAcl { owner: Rights, group: Rights, other: Rights, grants: List<Grant>, mask: Rights? }

fn Rights.text(self) -> Text {
  [(@reads, "r"), (@writes, "w"), (@runs, "x")]
    .map(((has, letter)) => if has { letter } else { "-" })
    .join("")
}

// Linux insists on a mask wherever someone is named.
fn DrawnAcl.named(self) -> List<Grant> {
  if @mask is none { [] } else { @grants }
}

fn DrawnAcl.text(self) -> Text {
  var users = "u::{@owner.text()}", groups = "g::{@group.text()}"
  for Grant { is_to_group, id, rights } in @named() {
    if is_to_group {
      groups.add(",g:{id}:{rights.text()}")
    } else {
      users.add(",u:{id}:{rights.text()}")
    }
  }

  mask = if @mask is some(rights) { ",m::{rights.text()}" } else { "" }
  "{users},{groups}{mask},o::{@other.text()}"
}

fn DrawnAcl.has_named_writer(self) -> Bool {
  @mask?.writes == true and @named().any(grant => grant.rights.writes)
}

table Spot    | path: Str | is_default: Bool {
  top         | "."       | false
  top_default | "."       | true
  sub         | "a"       | false
  sub_default | "a"       | true
  end         | "a/empty" | false
  end_default | "a/empty" | true
  deep_file   | "a/file"  | false
  file        | "file"    | false
}

test "whatever ACLs an upload has, the entries that others can write to are found, once each" (
  drawn: List<(Spot, DrawnAcl)>,
) {
  for path in ["up/a/file", "up/file"] { Fs.write_file(path, "") }
  io.make_folders("up/a/empty")

  var open_paths = Set<Text>()
  for spot, acl in Map.of_pairs(drawn) {
    path = system.any_path("up/{spot.path}")
    if spot.is_default { set_default_acl(path, acl.text()) } else { set_acl(path, acl.text()) }
    if acl.has_named_writer() or (spot.is_default and acl.other.writes) {
      open_paths.add(spot.path)
    }
  }

  Inspection { tree, findings, .. } = inspected()
  expect findings.map(finding => tree.path(finding.at).utf8_lossy()) == open_paths.keys().sorted()
  expect findings.all(finding => finding.reason.title == "ACL lets others write")
}
