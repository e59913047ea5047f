import ./samples { file, folder, install_folder, link, tree_of }
import ./trees { Entry, top }

// The route of the last entry.
fn route_of(entries: [Entry], unlisted: Str = "") -> Route {
  (tree, install) = (tree_of(entries, unlisted), install_folder())
  var resolver = Resolver(tree, install)
  loop {
    if resolver.poll(entries.size) is some(route) { return route }
  }
}

// The route of a link at the top, beside d (1), d/f (2) and d/up (3), which leads to the top.
fn route_to(target: Str) -> Route {
  route_of([folder("d"), file("d/f"), link("d/up", ".."), link("x", target)])
}

test "a relative target starts at the link's folder" {
  expect route_to(each("d/f", "./d//f", "d/../d/f")) == Route { place: :at(2) }
  expect route_to("d/up/d/up") == Route { place: :at(top), hops: 3, via: [3] }
}

test "an absolute target is judged by the install folder" {
  expect route_to(each("/opt/chat/d/f", "//opt/./chat/d/f")).place == :at(2)
  expect route_to(each("/opt/chat", "/opt/chat/")).place == :at(top)
  expect route_to(each("/", "/opt", "/opt/chatter", "/etc/passwd", "/d/f")).place == :outside
}

test "a link that leaves is outside, even if it comes back" {
  target = each("..", "../chat/d", "/opt/chat/../chat", "/opt/../opt/chat", "/../opt/chat")
  expect route_to(target).place == :outside
}

test "links that are harmless alone can escape together" {
  expect route_to("d/up/..") == Route { place: :outside, hops: 2, via: [3] }
  expect route_of([link("a", "/opt"), link("b", "a/chat")]).place == :outside
}

test "a target that only looks as if it climbs out is inside" {
  entries = [folder("a"), folder("a/b"), link("down", "a/b"), link("x", "down/../..")]
  expect route_of(entries).place == :at(top)
}

test "a path is followed through names that could be made later" {
  expect route_to("new/deeper") == Route { place: :missing(top, 2), is_broken: true }
  expect route_to(each("new/../d", "d/f/..")) == Route { place: :at(1), is_broken: true }
  expect route_to("new/deeper/../..") == Route { place: :at(top), is_broken: true }
  expect route_to("new/deeper/../../..").place == :outside
  expect route_to(each("d/f/", "d/f/.")) == Route { place: :at(2), is_broken: true }
  expect route_to(each("new/../..", "new/../d/up/..", "d/f/../../..")).place == :outside
}

test "a loop is noticed, from inside it or from a link that leads to it" {
  expect route_to("x").place == :looping
  expect route_of([link("a", "b"), link("b", "a/c"), link("c", "a")]).place == :looping
}

test "nothing is assumed about what the walk didn't see" {
  expect route_of([folder("d"), link("x", "d/y/..")], unlisted: "d").place == :unseen
  expect route_of([link("unread", ""), link("x", "unread")]).place == :unseen
}

test "links that double at each level take linear work" {
  var entries: List<Entry> = [link("0", ".")]
  for level in 0..200 { entries.push(link("{level + 1}", "{level}/{level}")) }
  expect route_of(entries) is Route { place: :at(0), hops: 41, .. }
  expect route_of(entries + [link("x", "200/..")]).place == :outside
}

test "a route names only the first three links on its way" {
  var entries: List<Entry> = [file("0")]
  for number in 1..=9 { entries.push(link("{number}", "{number - 1}")) }
  expect route_of(entries).via == [9, 8, 7]
}
