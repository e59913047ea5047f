// The folder that an add-on will be installed as. It's only a spelling, and is never looked up,
// since it's on the customers' machines.
import system

// The names from the root down. With no "." or ".." among them, one folder has one spelling.
pub type InstallFolder { pub readonly names: List<List<u8>> } where names.size > 0

pub InstallFolder is Shown, FromText {
  misfit = "must be an absolute path below /, with no .. in it"

  fn text(self) -> Text { "/{system.decode_file_name(@names.join("/"))}" }

  fn read(text: Str) -> InstallFolder? {
    path = system.raw_name_bytes(try text.strip_prefix("/"))
    names: List<List<u8>> =
      path.split('/').filter(name => name != "".bytes and name != ".".bytes).map(name => copy name)
    if names.is_empty() or names.has("..".bytes) { return none }
    InstallFolder { names }
  }
}

expect InstallFolder.read("//opt/./app/chat/")?.text() == "/opt/app/chat"

test "a relative path, the root and a path that climbs are refused" {
  expect InstallFolder.read(each("", "opt/chat", "/", "/./", "/opt/../chat")) is none
}
