import ./samples { entry, file, plain, tree_of }
import ./verdicts { Reason }

fn reasons(entries: [Entry]) -> List<Reason> {
  find(tree_of(entries), max_holes: 1000).map(finding => finding.reason)
}

fn with_mode(kind: FileKind, mode: Int) -> Entry { entry("x", Metadata { ..plain(kind), mode }) }

fn sized(path: Str, size: Int, blocks: Int = 0) -> Entry {
  entry(path, Metadata { ..plain(:file), size, blocks })
}

test "only files, folders and links are ordinary" {
  expect reasons([entry("x", plain(each(:file, :folder, :link)))]) == []
  special: FileKind = each(:pipe, :socket, :char_device, :block_device, :unknown)
  expect reasons([entry("x", plain(special))]) == [:special_file]
}

test "privileged and unusual modes" {
  expect reasons([with_mode(:file, each(0o4755, 0o2755, 0o6000, 0o7777))]) == [:set_id]
  expect reasons([with_mode(:file, each(0o666, 0o1644))]) == [:unusual_mode]
  expect reasons([with_mode(:folder, each(0o777, 0o1755, 0o2755, 0o4755))]) == [:unusual_mode]
  expect reasons([with_mode(:file, 0o775)]) == []
  expect reasons([with_mode(:link, 0o777)]) == []
  expect reasons([Entry { ..file("x"), has_capabilities: true }]) == [:capabilities]
}

test "a file is judged by its holes, and not its size" {
  expect reasons([sized("x", 1512, blocks: 1)]) == []
  expect reasons([sized("x", 1513, blocks: 1)]) == [:sparse_file]
  expect reasons([sized("x", 1 << 40, blocks: 1 << 31)]) == []
}

test "holes add up, and spare blocks elsewhere don't offset them" {
  expect reasons([sized("a", 500), sized("b", 500)]) == []
  expect reasons([sized("a", 500), sized("b", 501), sized("c", 0, blocks: 99)]) == [:sparse_total]

  largest = Int.max_value()
  tree = tree_of([sized("a", largest), sized("b", largest)])
  expect find(tree, largest).map(finding => finding.detail)
    == ["18446744073709551614 bytes of holes"]
}
