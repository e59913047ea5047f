// The inspector's only contact with the disk.
//
// The upload's path is only used to open its top folder and to set watches. All else is examined by
// one name in a folder that's already open, and no link is followed, so no swap can redirect it.
import file_details
import io { Folder }
import system
import tasks
import unix { Change, Metadata, Watcher }
import ./acls
import ./trees { Entry }

spec fn is_same(opened: Metadata, examined: Metadata) -> Bool {
  opened.device == examined.device and opened.inode == examined.inode
}

// An upload's own folder. Its path is private, since it may come to lead somewhere else.
pub type Upload {
  path: Path,
  pub readonly metadata: Metadata,
  held: Folder,  // kept open so that nothing else can be given its inode
}

// The folder mustn't be a link itself.
pub fn Upload.open(path: Path) -> Upload {
  claim if succeeds {
    last metadata_at returned examined and result.metadata == examined
  }

  claim if succeeds { result.metadata.kind is :folder }

  metadata = metadata_at(path)
  if metadata.kind is :link { fail io.error(path, :link) }
  if metadata.kind is not :folder { fail io.error(path, :not_folder) }
  Upload { path, metadata, held: open_top(path, metadata) }
}

// Each pass needs a handle of its own, since a handle keeps its place in a listing.
pub fn Upload.reopen(self) -> Folder {
  claim if succeeds {
    last metadata_of returned opened and is_same(opened, @metadata)
  }

  @check_in_place()
  open_top(@path, @metadata)
}

pub fn Upload.check_in_place(self) {
  claim if succeeds {
    last metadata_at returned found and is_same(found, @metadata)
  }

  if not metadata_at(@path).is_same_file(@metadata) { fail io.error(@path, :changed) }
}

fn open_top(path: Path, examined: Metadata) -> Folder {
  claim if succeeds {
    last metadata_of returned opened and is_same(opened, examined)
  }

  folder = Folder.open_to_read(path)
  if not metadata_of(folder).is_same_file(examined) { fail io.error(path, :changed) }
  folder
}

// Opens a folder that was just examined.
pub fn open_folder(parent: Folder, entry: Entry) -> Folder {
  claim if succeeds {
    last metadata_of returned opened and is_same(opened, entry.metadata)
  }

  folder = parent.subfolder(system.decode_file_name(entry.name))
  if not metadata_of(folder).is_same_file(entry.metadata) { fail folder.error("", :changed) }
  folder
}

// Opens a regular file that was examined. The library refuses a link, a pipe or a device.
pub fn open_file(parent: Folder, entry: Entry) -> io.File {
  claim if succeeds {
    last file_metadata returned opened and is_same(opened, entry.metadata)
  }

  file = parent.open(system.decode_file_name(entry.name))
  if not file_metadata(file).is_same_file(entry.metadata) { fail file.error(:changed) }
  file
}

// This read blocks. One that waits would fail when time runs out, as if the file were at fault.
pub fn read_chunk(file: io.File, at: Int, size: Int) -> List<u8> {
  file.read_exact(at, size) else fail file.error(:changed)
}

pub fn metadata_at(path: Path) -> Metadata {
  file_details.metadata(path, follow: false) else fail io.error(path, :missing)
}

pub fn metadata_of(folder: Folder) -> Metadata { file_details.metadata_of(folder) }

fn file_metadata(file: io.File) -> Metadata { file_details.metadata_of(file) }

pub fn metadata_in(folder: Folder, name: [u8]) -> Metadata {
  text = system.decode_file_name(name)
  file_details.metadata_in(folder, text) else fail folder.error(text, :missing)
}

// Returns a folder's next few entries, and none of them after the last. The library's own listings
// and walks read a whole folder at once, however large it is.
pub fn next_entries(folder: Folder) -> List<unix.Entry> {
  match take FileInfo.read_names(folder.handle, start: false) {
    :ok(entries) => entries
    :failed(reason) => fail folder.error("", reason)
  }
}

// Some disks' listings leave the kind out.
pub fn kind_of(folder: Folder, entry: unix.Entry) -> system.FileKind {
  if entry.kind is :unknown { metadata_in(folder, entry.name).kind } else { entry.kind }
}

// Adds what an entry's metadata doesn't say. No contents are read, and no special file is opened.
pub fn read_details(folder: Folder, edit entry: Entry) {
  claim if succeeds and entry.metadata.kind is :file {
    last file_details.attributes returned names
      and (entry.has_capabilities or not names.has("security.capability".bytes))
  }

  claim if succeeds and entry.metadata.kind is :file {
    last read_acl(_, :access) returned judgment and entry.acls == [judgment]
  }

  if entry.metadata.kind is :link {
    entry.target = file_details.link_target_in(folder, system.decode_file_name(entry.name))
  } else if entry.metadata.kind is :file {
    file = open_file(folder, entry)
    entry.acls = [read_acl(file.handle, :access)]
    entry.has_capabilities = has_capabilities(file)
  }
}

// Capabilities give a program privileges as a setuid bit does, but are kept in an attribute.
fn has_capabilities(file: io.File) -> Bool {
  file_details.attributes(file).any(attribute => attribute == "security.capability".bytes)
}

pub fn acls_of(folder: Folder) -> List<acls.Judgment> {
  claim every kind: acls.Kind {
    any read_acl(_, asked) returned judgment { asked == kind and result.has(judgment) }
  }

  [read_acl(folder.handle, :access), read_acl(folder.handle, :default)]
}

// An ACL can take 64 KB, so only its judgment is kept.
fn read_acl(opened: system.OpenFile, kind: acls.Kind) -> acls.Judgment {
  claim if result is :harmless {
    last FileInfo.get_attribute(_, kind.attribute) returned answer and match answer {
      :ok(acl) => not acls.is_open(kind, acl)
      :failed(cause) => cause is :missing | :unsupported
    }
  }

  match FileInfo.get_attribute(opened, kind.attribute) {
    :ok(acl) => acls.judge(kind, acl)
    :failed(:missing | :unsupported) => :harmless
    :failed(cause) => :unreadable(cause)
  }
}

// Whether a file is open for writing. Linux only tells its owner and root, and only on a local
// disk.
pub fn has_writer(folder: Folder, name: [u8]) -> Bool? {
  folder.is_open_for_writing(system.decode_file_name(name))
}

// A bind mount can share its parent's device, so the mount's id counts too, where Linux gives one.
pub data Mount { device: Int, id: Int? }

pub fn mount_of(folder: Folder) -> Mount {
  claim if succeeds {
    last metadata_of returned metadata and result.device == metadata.device
  }

  claim if succeeds {
    last FileInfo.id_of returned answer
      and (answer is not :ok(identity) or result.id == identity.mount)
  }

  device = metadata_of(folder).device
  match FileInfo.id_of(folder.handle) {
    :ok(identity) => Mount { device, id: identity.mount }
    :unsupported => Mount { device, id: none }
    :failed(reason) => fail folder.error("", reason)
  }
}

pub fn open_watcher() -> Watcher {
  match take Watch.open() {
    :ok(watcher) => watcher
    :failed(reason) => fail reason
  }
}

// Watches the entry at `relative`, and returns the id that its changes will carry. This takes a
// path, and `inside` keeps a link in the upload from leading out of it. A link in place of the
// upload or a folder above it would be followed, so that's checked for each time.
pub fn watch(watcher: Watcher, upload: Upload, relative: [u8]) -> Int {
  text = system.decode_file_name(relative)
  path = if text.is_empty() {
    upload.path
  } else {
    upload.path.inside(text) else panic("its names were listed")
  }

  upload.check_in_place()
  match Watch.add(watcher, path) {
    :ok(id) => id
    :failed(reason) => fail reason
  }
}

// A watcher can't be polled, so this waits for a moment if nothing has changed.
pub fn first_change(watcher: Watcher) -> Change? {
  claim if succeeds and result is none {
    Watch.read returned :timed_out and Watch.read never returned :ok(_)
  }

  match tasks.limit_waits(5ms, () => Watch.read(watcher)) {
    :ok(changes) => changes[0]
    :timed_out => none
    :failed(reason) => fail reason
    // On a busy machine the moment can be over before the read begins.
    :canceled if not tasks.is_canceled() => first_change(watcher)
    :canceled | :malformed => fail system.FsError.canceled
  }
}
