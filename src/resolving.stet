// Resolves symbolic links as Linux will once the add-on is installed.
//
// Each target is read once, and its route is kept for the links that pass through it. So the work
// is linear in the size of the targets, where following each link afresh can be exponential.
import ./install { InstallFolder }
import ./places { Place }
import ./trees { Id, Tree }

// Linux follows at most this many links in one lookup.
pub const max_hops = 40

// How many of the links on its way a route names, as an example.
const max_via = 3

pub data Route {
  place: Place,
  is_broken: Bool = false,  // whether Linux would meet a missing name, or a file used as a folder
  hops: Size = 1,  // the links followed, including this one. It stops counting past max_hops
  via: List<Id> = [],
}

type Progress = waiting | begun | done(Route)

// A link whose target has been followed up to the byte at `offset`.
type Frame { link: Id, offset: Size, route: Route }

pub type Resolver {
  tree: read Tree,
  install: read InstallFolder,
  progress: List<Progress>,  // by id
  frames: List<Frame> = [],  // each is waiting for the next one's route
}

pub fn Resolver.new(tree: Tree, install: InstallFolder) -> Resolver {
  Resolver { tree, install, progress: List.filled(tree.nodes.size, Progress.waiting) }
}

// Returns the link's route if it's known, and otherwise does a little work toward it. Call it until
// it answers, before asking about another link.
pub fn Resolver.poll(edit self, link: Id) -> Route? {
  match @progress[link] {
    :done(route) => return route
    :waiting => @begin(link)
    :begun => @advance()
  }

  none
}

fn Resolver.begin(edit self, link: Id) {
  @progress[link] = :begun
  @frames.push(Frame { link, offset: 0, route: Route { place: places.start(@tree, link) } })
}

// Follows the next name of the newest frame's target.
fn Resolver.advance(edit self) {
  edit frame = @frames[@frames.size - 1]
  target = @tree.nodes[frame.link].entry.target
  if frame.offset > target.size {
    @progress[frame.link] = :done(Route { ..frame.route, place: places.finish(frame.route.place) })
    _ = @frames.pop()
    return
  }

  end = frame.offset + target[frame.offset..].find_or_end('/')
  next = places.step(@tree, @install, frame.route.place, target[frame.offset..end])
  if next is :missing(_, _) or (frame.route.place is :at(id) and @tree.kind(id) is not :folder) {
    frame.route.is_broken = true
  }

  if next is :at(link) and @tree.kind(link) is :link {
    match @progress[link] {
      :waiting => return @begin(link)  // This name is tried again when that link is done.
      :begun => frame.route.pass_through(link, Route { place: :looping })
      :done(route) => frame.route.pass_through(link, route)
    }
  } else {
    frame.route.place = next
  }

  frame.offset = end + 1
}

fn Route.pass_through(edit self, link: Id, its_route: Route) {
  @place = its_route.place
  @is_broken = @is_broken or its_route.is_broken
  @hops = min(@hops + its_route.hops, max_hops + 1)

  @mention(link)
  for other in its_route.via { @mention(other) }
}

fn Route.mention(edit self, link: Id) {
  if @via.size < max_via { @via.push_unique(link) }
}
