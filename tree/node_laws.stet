// What follows from a Node's claims. Nothing here is compiled.
part of node

pub proof fn prefixes_are_open(node: Node, prefix: [Int], path: [Int]) {
  require prefix.is_prefix_of(path)
  decreases prefix.size
  claim if node.is_open(path) { node.is_open(prefix) }

  if node is :trail(trail) { prefixes_are_open_beside(trail.steps(), prefix, path) }
  if node is :fork(fork) and prefix.size > 0 and fork.weights.share(prefix[0]).top > 0 {
    prefixes_are_open(fork.child_list[prefix[0]], prefix[1..], path[1..])
  }

  if node is :folded(folded) and prefix.size > 0 {
    prefixes_are_open(child_in(folded.explored, prefix[0]), prefix[1..], path[1..])
  }
}

proof fn prefixes_are_open_beside(steps: [Step], prefix: [Int], path: [Int]) {
  require prefix.is_prefix_of(path)
  claim if is_open_beside(steps, path) { is_open_beside(steps, prefix) }

  if steps.size > 0 and prefix.size > 0 {
    prefixes_are_open_beside(steps[1..], prefix[1..], path[1..])
  }
}

// A run that can be drawn has some probability left at every node on its path.
pub proof fn runs_are_open(node: Node, run: [Choice]) {
  decreases run.size
  claim if node.can_draw(run) { node.left().top > 0 and node.is_open(options_of(run)) }

  if node is :trail(trail) { runs_are_open_beside(trail.steps(), run) }
  if node is :fork(fork) and node.can_draw(run) {
    runs_are_open(fork.child_list[run[0].option], run[1..])
    prove options_of(run)[1..] == options_of(run[1..])
  }

  if node is :folded(folded) and node.can_draw(run) {
    runs_are_open(child_in(folded.explored, run[0].option), run[1..])
    prove options_of(run)[1..] == options_of(run[1..])

    // An importer's proof needs this step, even if the package's own doesn't.
    a_child_keeps_its_fork_open(node, run[0].option)
  }
}

proof fn runs_are_open_beside(steps: [Step], run: [Choice]) {
  claim if is_possible(run) and branches_off(run, choices_of(steps)) {
    is_open_beside(steps, options_of(run))
  }

  if is_possible(run) and branches_off(run, choices_of(steps)) {
    (share, rest) = (steps[0].weights.share(steps[0].option), chance_of(steps[1..]))
    prove choices_of(steps)[1..] == choices_of(steps[1..])
    runs_are_open_beside(steps[1..], run[1..])

    // Either another option has some weight here, or one has further on.
    prove share.top < share.bottom or rest.top < rest.bottom
    prove chance_of(steps).top < chance_of(steps).bottom
  }
}

proof fn a_trail_unfolds(trail: Frozen<Trail>, rest: Frozen<Trail>, fork: Frozen<Fork>) {
  require trail.steps().size > 0, rest.steps() == trail.steps()[1..]
  require (fork.odds.left().top == 0) == (Node.trail(trail).left().top == 0)
  require rest.is_banned == trail.is_banned
  require fork.weights == trail.steps()[0].weights
  require every option, child in fork.child_list {
    identical(child, if option == trail.steps()[0].option { Node.trail(rest) } else { :unexplored })
  }

  claim Node.fork(fork).has_the_runs_of(:trail(trail))
  claim Node.fork(fork).has_the_bans_of(:trail(trail))
  claim every path: List<Int> {
    Node.fork(fork).is_open(path) == Node.trail(trail).is_open(path)
  } by {
    if path.size > 0 {
      prove fork.child_list[trail.steps()[0].option].is_open(path[1..])
        == is_open_beside(trail.steps()[1..], path[1..])
    }
  }

  prove choices_of(trail.steps())[1..] == choices_of(rest.steps())
  prove every run: List<Choice> {
    choices_of(trail.steps()).is_prefix_of(run)
      == (run.size > 0
        and run[0] == trail.steps()[0].choice()
        and choices_of(rest.steps()).is_prefix_of(run[1..]))
  }
}

pub proof fn likeness_is_transitive(a: Node, b: Node, c: Node) {
  require a.is_as_open_as(b), b.is_as_open_as(c)
  claim a.is_as_open_as(c)
  claim if a.has_the_bans_of(b) and b.has_the_bans_of(c) { a.has_the_bans_of(c) }
}

pub proof fn bans_are_alike(a: Frozen<Ban>, b: Frozen<Ban>) {
  require a.under.is_like(b.under)
  claim Node.banned(a).is_like(:banned(b))

  equal_sums(a.under.left(), a.under.liftable_ratio(), b.under.left(), b.under.liftable_ratio())
  equals_is_transitive(a.liftable.ratio(), b.under.total(), b.liftable.ratio())
}
