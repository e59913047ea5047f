// Where a path leads in the installed add-on, one name at a time.
import ./install { InstallFolder }
import ./trees { Id, Tree, top }

pub type Place =
  | at(Id)
  // So many levels below an entry, among names that don't exist. Linux would stop at the first, but
  // the add-on could make those folders later, and so a path is followed through them.
  | missing(below: Id, levels: Int)
  | descending(matched: Size)  // on the way from / to the install folder
  // No later name leads back from these.
  | outside
  | unseen  // in a part of the upload that the walk left out
  | looping

// Where the first name of a link's target is looked up.
pub fn start(tree: Tree, link: Id) -> Place {
  node = tree.nodes[link]
  first = node.entry.target.first() else return :unseen
  if first == '/' { :descending(0) } else { :at(node.parent else panic("the top isn't a link")) }
}

// Where `name` leads from `place`. If it names a link, the result is the link itself.
pub fn step(tree: Tree, install: InstallFolder, place: Place, name: [u8]) -> Place {
  if name is [] | ['.'] { return place }

  is_up = name is ['.', '.']
  match place {
    :at(id) => if is_up { above(tree, id) } else { below(tree, id, name) }
    :missing(id, 1) if is_up => :at(id)
    :missing(id, levels) => :missing(id, if is_up { levels - 1 } else { levels + 1 })
    :descending(matched) if name != install.names[matched] => :outside
    :descending(matched) if matched + 1 == install.names.size => :at(top)
    :descending(matched) => :descending(matched + 1)
    :outside | :unseen | :looping => place
  }
}

fn above(tree: Tree, id: Id) -> Place {
  if tree.nodes[id].parent is some(parent) { :at(parent) } else { :outside }
}

fn below(tree: Tree, id: Id, name: [u8]) -> Place {
  node = tree.nodes[id]
  if node.children.get(name) is some(child) { return :at(child) }
  if node.entry.metadata.kind is :folder and not node.is_listed { :unseen } else { :missing(id, 1) }
}

// Where a target leads if it ends at `place`. One that stops short of the install folder is
// outside.
pub fn finish(place: Place) -> Place {
  if place is :descending(_) { :outside } else { place }
}
