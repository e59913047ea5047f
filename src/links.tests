import clock { FakeClock }
import ./budgets { OutOfTime }
import ./inspection { Inspection }
import ./samples { file, folder, install_folder, link, reported, tree_of }
import ./trees { Entry }

fn judged(entries: [Entry], unlisted: Str = "", time: Duration = 1m) -> Inspection {
  tree = tree_of(entries, unlisted)
  var findings = List<Finding>()
  judge(tree, install_folder(), Deadline.after(time), edit findings)
  Inspection { tree, findings }
}

test "links that stay inside are accepted" {
  expect reported(judged([file("a"), link("b", "a"), link("c", "/opt/chat/b")])) == ["accept"]
}

test "an escape names the links that it needs" {
  expect reported(judged([folder("d"), link("d/up", ".."), link("y", "d/up"), link("x", "y/..")]))
    == [
      "reject",
      `reject: link leaves the add-on: "x" -> "y/..", through "y" -> "d/up", "d/up" -> ".."`,
    ]
}

test "a link that leads nowhere goes to review" {
  entries = [folder("d"), link("a", "a"), link("b", "gone"), link("c", "d/x")]
  expect reported(judged(entries, unlisted: "d")) == [
    "review",
    `review: link to nothing: "b" -> "gone"`,
    `review: link loops, or passes through too many: "a" -> "a", through "a" -> "a"`,
    `review: link into a part that wasn't seen: "c" -> "d/x"`,
  ]
}

test "a link that only arrives by way of a missing name goes to review" {
  expect reported(judged([file("a"), link("b", "gone/../a")]))
    == ["review", `review: link to nothing: "b" -> "gone/../a"`]
}

test "a chain of 40 links works in Linux, and one of 41 doesn't" {
  var entries: List<Entry> = [file("0")]
  for number in 1..=40 { entries.push(link("{number}", "{number - 1}")) }
  expect reported(judged(entries)) == ["accept"]
  expect reported(judged(entries + [link("41", "40")]))[0] == "review"
}

const self_loop =
  `review: link loops, or passes through too many: "loop" -> "loop", through "loop" -> "loop"`

test "a link with .. anywhere after a loop leaves, wherever that might land" {
  target = each("loop/../../../etc/passwd", "loop/x/..", "loop/..", "/opt/chat/loop/./x//../x")
  expect reported(judged([link("loop", "loop"), link("secret", target)])) == [
    "reject",
    "reject: link leaves the add-on: \"secret\" -> \"{target}\", through \"loop\" -> \"loop\"",
    self_loop,
  ]
}

test "the loop may be the link's own, and the rest of it still only loops" {
  expect reported(judged([link("a", "a/../../etc/passwd")]))[0] == "reject"
  expect reported(judged([link("a", "b/.."), link("b", "a")])) == [
    "reject",
    `reject: link leaves the add-on: "a" -> "b/..", through "b" -> "a", "a" -> "b/.."`,
    `review: link loops, or passes through too many: "b" -> "a", through "a" -> "b/.."`,
  ]
}

test "a link with no .. after its loop goes to review" {
  target = each("loop/x", "new/../loop", "loop/...", "loop/..x")
  expect reported(judged([link("loop", "loop"), link("secret", target)]))
    == ["review", "{self_loop}, and 1 more"]
}

test "a chain of over 40 links isn't a loop" {
  var entries: List<Entry> = [folder("0")]
  for number in 1..=50 { entries.push(link("{number}", "{number - 1}")) }
  expect reported(judged(entries + [link("x", "50/..")]))[0] == "review"
}

test "resolving keeps to the time budget" {
  expect judged([link("a", ".")], time: 0s) fails OutOfTime {}
}

// This clock moves on by a millisecond each time that it's read.
test "time can run out in the middle of one link" with Clock = FakeClock { step: 1 } {
  expect reported(judged([link("a", ".")], time: 5ms)) == ["accept"]
  expect judged([link("a", "./".repeat(25_000))], time: 5ms) fails OutOfTime {}
}
