import ./samples { file, folder, tree_of }

test "an entry knows its path and its depth" {
  tree = tree_of([folder("a"), folder("a/b"), file("a/b/c"), file("d")])
  expect List.filled_by(5, id => tree.path(id).utf8_lossy()) == [".", "a", "a/b", "a/b/c", "d"]
  expect tree.nodes.map(node => node.depth) == [0, 1, 2, 3, 1]
}

test "a tree is complete when every folder has been listed" {
  entries = [folder("a"), folder("a/b"), file("c")]
  expect tree_of(entries).is_complete()
  expect not tree_of(entries, unlisted: each("a", "a/b")).is_complete()
}

test "a path leads to its entry, or as near to it as the tree goes" {
  tree = tree_of([folder("a"), file("a/b"), file("b")])
  (a, b, gone) = (copy "a".bytes, copy "b".bytes, copy "gone".bytes)
  expect tree.nearest([]) == top
  expect tree.nearest([a, b]) == 2
  expect tree.nearest([a, gone, b]) == 1
}
