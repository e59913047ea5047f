// Judges each symbolic link by where it would lead after installation.
import ./budgets { Deadline }
import ./install { InstallFolder }
import ./lookup
import ./resolving { Resolver, Route, is_right, max_hops }
import ./trees { Id, Tree }
import ./verdicts { Finding, Reason, has_no_conclusion }

// Reading the clock costs more than following a name.
const polls_per_check = 4096

pub spec fn stay_inside_unless_found(
  tree: Tree,
  install: InstallFolder,
  findings: [Finding],
) -> Bool {
  every id in 0..tree.nodes.size {
    not lookup.is_link(tree, id)
      or lookup.stays_inside(tree, install, id)
      or findings.any(finding => finding.at == id)
  }
}

pub fn judge(tree: Tree, install: InstallFolder, deadline: Deadline, edit findings: List<Finding>) {
  claim findings.size >= old findings.size
  claim every finding in old findings { findings.has(finding) }
  claim if has_no_conclusion(old findings) { has_no_conclusion(findings) }
  claim if succeeds { Deadline.check never failed }
  claim if succeeds { stay_inside_unless_found(tree, install, findings) }

  var resolver = Resolver(tree, install)
  for id in 0..tree.nodes.size {
    if tree.kind(id) is not :link { continue }

    route = resolve(edit resolver, id, deadline)
    if objection(route) is some(reason) {
      findings.push(Finding { reason, at: id, via: route.via })
    }
  }
}

fn resolve(edit resolver: Resolver, link: Id, deadline: Deadline) -> Route {
  claim identical(resolver.tree, old resolver.tree) and resolver.install == old resolver.install
  claim if succeeds { is_right(resolver.tree, resolver.install, link, result) }

  loop {
    deadline.check()
    for _ in 0..polls_per_check {
      if resolver.poll(link) is some(route) { return route }
    }
  }
}

fn objection(route: Route) -> Reason? {
  match route.place {
    :outside | :descending(_) => :escaping_link
    :unseen => :unresolved_link
    // Linux stops at the loop, but a program such as realpath reads on.
    :looping if route.climbs_after_loop => :escaping_link
    :looping => :looping_link
    :missing(_, _) => :broken_link
    :at(_) if route.is_broken => :broken_link
    :at(_) if route.hops > max_hops => :looping_link
    :at(_) => none
  }
}
