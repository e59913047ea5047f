// Resolves symbolic links as Linux will once the add-on is installed.
//
// Each target is read once, and its route is kept for the links that pass through it. So the work
// is linear in the size of the targets, where following each link afresh can be exponential.
import ./install { InstallFolder }
import ./lookup { Spot, follow, look_up, origin }
import ./places { Place }
import ./trees { Id, Tree }

// Linux follows at most this many links in one lookup.
pub const max_hops = 40

// How many of the links on its way a route names, as an example.
const max_via = 3

pub data Route {
  place: Place,
  is_broken: Bool = false,  // whether Linux would meet a missing name, or a file used as a folder
  hops: Size = 1,  // the links followed, including this one. It stops counting past max_hops
  via: List<Id> = [],
  // Whether the link's own target has a .. after a link that leads into a loop. It isn't handed on
  // to the links that pass through this one.
  climbs_after_loop: Bool = false,
}

type Progress = waiting | begun | done(Route)

// A link whose target has been followed up to the byte at `offset`.
type Frame { link: Id, offset: Size, route: Route }

pub type Resolver {
  pub readonly tree: read Tree,
  pub readonly install: read InstallFolder,
  progress: List<Progress>,  // by id
  frames: List<Frame> = [],  // each is waiting for the next one's route
}
  claim are_right(@tree, @install, @progress)
  claim every frame in @frames { is_on_course(@tree, @install, frame) }

// A route that isn't broken, and has neither left nor been given up.
spec fn spot_of(route: Route) -> Spot {
  match route.place {
    :at(id) if not route.is_broken => :inside(id)
    :descending(matched) if not route.is_broken => :entering(matched)
    else => :failed
  }
}

spec fn is_well_formed(route: Route) -> Bool {
  route.hops >= 1 and (route.is_broken or route.place is not :missing(_, _))
}

// If the route says that the link works, Linux ends up in the same place.
pub spec fn is_right(tree: Tree, install: InstallFolder, link: Int, route: Route) -> Bool {
  is_well_formed(route) and every depth in route.hops..=max_hops {
    spot_of(route) is :failed
      or follow(tree, install, link, 0, origin(tree, link), depth) == spot_of(route)
  }
}

spec fn are_right(tree: Tree, install: InstallFolder, progress: [Progress]) -> Bool {
  every link, known in progress {
    if known is :done(route) { is_right(tree, install, link, route) }
  }
}

// Following the rest of the target from here is the same as following all of it.
spec fn is_on_course(tree: Tree, install: InstallFolder, frame: Frame) -> Bool {
  Frame { link, offset, route } = frame
  is_well_formed(route) and every depth in route.hops..=max_hops {
    spot_of(route) is :failed
      or follow(tree, install, link, 0, origin(tree, link), depth)
        == follow(tree, install, link, offset, spot_of(route), depth)
  }
}

pub fn Resolver.new(tree: Tree, install: InstallFolder) -> Resolver {
  Resolver { tree, install, progress: List.filled(tree.nodes.size, Progress.waiting) }
}

// Returns the link's route if it's known, and otherwise does a little work toward it. Call it until
// it answers, before asking about another link.
pub fn Resolver.poll(edit self, link: Id) -> Route? {
  claim if result is some(route) { is_right(@tree, @install, link, route) }
  claim identical(@tree, old @tree) and @install == old @install

  match @progress[link] {
    :done(route) => return route
    :waiting => @begin(link)
    :begun => @advance()
  }

  none
}

fn Resolver.begin(edit self, link: Id) {
  @progress[link] = :begun
  @frames.push(Frame { link, offset: 0, route: Route { place: places.start(@tree, link) } })
}

// Moves the newest frame on by one name, or finishes it.
fn Resolver.advance(edit self) {
  edit frame = @frames[@frames.size - 1]
  if frame.offset > @tree.nodes[frame.link].entry.target.size {
    @progress[frame.link] = :done(Route { ..frame.route, place: places.finish(frame.route.place) })
    _ = @frames.pop()
  } else if frame.follow_name(@tree, @install, @progress) is some(needed) {
    @begin(needed)
  }
}

// Follows the target's next name. If that's a link that hasn't been begun, it's returned instead.
fn Frame.follow_name(edit self, tree: Tree, install: InstallFolder, progress: [Progress]) -> Id? {
  proved require is_on_course(tree, install, self) and are_right(tree, install, progress)
  claim is_on_course(tree, install, self)

  target = tree.nodes[@link].entry.target
  end = @offset + target[@offset..].find_or_end('/')
  name = target[@offset..end]
  if @route.place is :looping and name is ['.', '.'] { @route.climbs_after_loop = true }

  next = places.step(tree, install, @route.place, name)
  is_broken = @route.is_broken
    or next is :missing(_, _)
    or (@route.place is :at(id) and tree.kind(id) is not :folder)

  spec named = spot_of(Route { place: next, is_broken })
  prove named is :failed or named == look_up(tree, install, spot_of(@route), name)

  if next is :at(link) and tree.kind(link) is :link {
    match progress[link] {
      :waiting => return link
      :begun => @route.pass_through(link, Route { place: :looping })
      :done(route) => @route.pass_through(link, route)
    }
  } else {
    @route.place = next
  }

  if is_broken { @route.is_broken = true }
  @offset = end + 1
  none
}

fn Route.pass_through(edit self, link: Id, its_route: Route) {
  claim @place == its_route.place and @is_broken == (old @is_broken or its_route.is_broken)
  claim @hops == min(old @hops + its_route.hops, max_hops + 1)

  @place = its_route.place
  @is_broken = @is_broken or its_route.is_broken
  @hops = min(@hops + its_route.hops, max_hops + 1)

  @mention(link)
  for other in its_route.via { @mention(other) }
}

fn Route.mention(edit self, link: Id) {
  if @via.size < max_via { @via.push_unique(link) }
}
