// How Linux follows a link in the installed add-on, after path_resolution(7). It's only for claims,
// and so it shares no code with the resolver, and remembers nothing between links.
import ./install { InstallFolder }
import ./trees { Id, Tree }

pub spec type Spot =
  | inside(Int)    // at this entry
  | entering(Int)  // an absolute target has matched so many of the install folder's names
  // the lookup has left the add-on, met a missing name or nested too deep. It never recovers
  | failed

pub spec fn every_link_stays_inside(tree: Tree, install: InstallFolder) -> Bool {
  every id in 0..tree.nodes.size {
    if is_link(tree, id) { stays_inside(tree, install, id) }
  }
}

// Whether following `link` ends at an entry of the add-on, and never leaves the add-on on the way.
pub spec fn stays_inside(tree: Tree, install: InstallFolder, link: Int) -> Bool {
  follow(tree, install, link, 0, origin(tree, link), 40) is :inside(_)
}

pub spec fn origin(tree: Tree, link: Int) -> Spot {
  node = tree.nodes.get(link) else return :failed
  first = node.entry.target.first() else return :failed
  if first == '/' { :entering(0) } else { at_entry(node.parent) }
}

// Follows the target of `link` from the byte at `offset`, with links nested at most `depth` deep.
pub spec fn follow(
  tree: Tree,
  install: InstallFolder,
  link: Int,
  offset: Int,
  spot: Spot,
  depth: Int,
) -> Spot {
  decreases (max(depth, 0), max(target_of(tree, link).size + 1 - offset, 0))

  target = target_of(tree, link)
  if depth <= 0 or offset < 0 { return :failed }
  if offset > target.size {
    return if spot is :inside(_) { spot } else { :failed }
  }

  end = offset + target[offset..].find_or_end('/')
  named = look_up(tree, install, spot, target[offset..end])
  reached = if named is :inside(id) and is_link(tree, id) {
    follow(tree, install, id, 0, origin(tree, id), depth - 1)
  } else {
    named
  }

  follow(tree, install, link, end + 1, reached, depth)
}

pub spec fn look_up(tree: Tree, install: InstallFolder, spot: Spot, name: [u8]) -> Spot {
  match spot {
    :inside(id) => {
      node = tree.nodes.get(id) else return :failed
      if node.entry.metadata.kind is not :folder { return :failed }
      if name is [] | ['.'] { return spot }
      if name is ['.', '.'] { return at_entry(node.parent) }
      at_entry(node.children.get(name))
    }
    :entering(matched) => {
      if name is [] | ['.'] { return spot }
      if not 0 <= matched < install.names.size or name != install.names[matched] { return :failed }
      if matched + 1 == install.names.size { :inside(0) } else { :entering(matched + 1) }
    }
    :failed => :failed
  }
}

spec fn at_entry(entry: Id?) -> Spot {
  if entry is some(id) { :inside(id) } else { :failed }
}

spec fn target_of(tree: Tree, link: Int) -> [u8] {
  node = tree.nodes.get(link) else return []
  node.entry.target
}

pub spec fn is_link(tree: Tree, id: Int) -> Bool {
  tree.nodes.get(id) is some(node) and node.entry.metadata.kind is :link
}
