// Goes down an upload whose names are already known, as the watches, the reading and the second
// look all do.
//
// Each folder is opened by one name in its open parent, and only if it's the one that was examined.
// No path into the upload is used, so a link that's swapped in can't lead a pass outside.
import io { Folder }
import ./handles { Upload }
import ./trees { Entry }

// The open folders from the upload's own down to the current one. A pass has to go depth first, so
// that they always begin with its next entry's ancestors.
pub type Trail { folders: List<Folder> }

pub fn Trail.new() -> Trail { Trail { folders: [] } }

// Opens the upload's own folder, and makes it the current one.
pub fn Trail.enter_top(edit self, upload: Upload) { @folders = [upload.reopen()] }

// Opens a folder that was examined in the current one, and makes it the current one.
pub fn Trail.enter(edit self, entry: Entry) {
  @folders.push(handles.open_folder(@current(), entry))
}

// Closes folders until the current one is the parent of the next entry, which is at `depth`.
pub fn Trail.climb_to_parent(edit self, depth: Size) {
  require 0 < depth <= @folders.size

  @folders.truncate(depth)
}

pub fn Trail.current(self) -> read Folder { @folders[@folders.size - 1] }
