// What a lift does to a tree. Nothing here is compiled.
part of lifting

// Whether `after` comes from a lift of `prefix` that brought something back.
pub spec fn has_regained(after: Node, before: Node, prefix: [Int]) -> Bool {
  after.has_the_total_of(before)
    and after.liftable_ratio().is_below(before.liftable_ratio())
    and after.has_lifted(before, prefix)
}

spec fn node_at(above: [Branch], node: Node, depth: Int) -> Node {
  if above.get(depth) is some(branch) { :fork(branch.fork) } else { node }
}

// Whether the branches lead down from `start`, as it is with some of its bans lifted.
spec fn leads_down(above: [Branch], node: Node, start: Node) -> Bool {
  lift_alike(node_at(above, node, 0), start) and every at, branch in above {
    branch.fork.weights.allows(branch.option)
      and lift_alike(node_at(above, node, at + 1), branch.fork.child_list[branch.option])
  }
}

spec fn have_the_same_runs_unbanned(a: Node, b: Node) -> Bool {
  opaque

  every run: List<Choice> {
    a.can_draw_once_lifted(run, 0) == b.can_draw_once_lifted(run, 0)
  }
}

// Whether they would be alike if all of their bans were lifted.
spec fn lift_alike(a: Node, b: Node) -> Bool {
  opaque

  a.has_the_total_of(b) and have_the_same_runs_unbanned(a, b)
}

proof fn like_nodes_lift_alike(a: Node, b: Node) {
  require a.is_like(b)
  claim lift_alike(a, b)

  equal_sums(a.left(), a.liftable_ratio(), b.left(), b.liftable_ratio())
}

proof fn lifting_alike_is_transitive(a: Node, b: Node, c: Node) {
  require lift_alike(a, b), lift_alike(b, c)
  claim lift_alike(a, c)
}

// The last node of a way down can be replaced by one that lifts alike.
proof fn still_leads_down(above: [Branch], node: Node, other: Node, start: Node) {
  require leads_down(above, node, start), lift_alike(other, node)
  claim leads_down(above, other, start)

  original = if above.last() is some(last) { last.fork.child_list[last.option] } else { start }
  lifting_alike_is_transitive(other, node, original)
}

proof fn leads_further(above: [Branch], next: Branch, start: Node) {
  require leads_down(above, :fork(next.fork), start), next.fork.weights.allows(next.option)
  claim leads_down(above + [next], next.fork.child_list[next.option], start)

  prove lift_alike(next.fork.child_list[next.option], next.fork.child_list[next.option])
}

proof fn regains_from_a_like_node(after: Node, before: Node, like: Node, prefix: [Int]) {
  require has_regained(after, before, prefix), before.is_like(like)
  claim has_regained(after, like, prefix)

  equal_sums(before.left(), before.liftable_ratio(), like.left(), like.liftable_ratio())
  equals_is_transitive(after.total(), before.total(), like.total())
  equal_parts_compare_alike(
    before.liftable_ratio(),
    like.liftable_ratio(),
    after.liftable_ratio(),
    after.liftable_ratio(),
  )
}

proof fn a_lift_goes_up(after: Node, fork: Frozen<Fork>, child: Node, prefix: [Int]) {
  require prefix.size > 0, after.replaces(fork, prefix[0], child)
  require child.has_lifted(fork.child_list[prefix[0]], prefix[1..])
  claim after.has_lifted(:fork(fork), prefix)

  a_prefix_has_a_first_option(prefix)
}

proof fn a_fork_lifts_like_its_child(after: Node, fork: Frozen<Fork>, option: Int, child: Node) {
  require after.replaces(fork, option, child), after.has_the_total_of(:fork(fork))
  require lift_alike(child, fork.child_list[option])
  claim lift_alike(after, :fork(fork))

  prove have_the_same_runs_unbanned(child, fork.child_list[option])
}

proof fn lifting_all_lifts_the_prefix(after: Node, before: Node, prefix: [Int]) {
  require lift_alike(after, before),
    after.liftable_ratio().top == 0,
    before.liftable_ratio().top > 0
  require has_all_bans_under(before, prefix)
  claim has_regained(after, before, prefix)

  prove every run: List<Choice> {
    every depth: Size {
      after.can_draw_once_lifted(run, depth)
        == before.can_draw_once_lifted(run, shortest_lift(run, depth, prefix))
    }
  } by {
    lifts_only_undo_bans(after, run, depth)
    lifts_only_undo_bans(after, run, 0)
    if before is :trail(trail) and choices_of(trail.steps()).is_prefix_of(run) {
      prove path_of(trail.steps()).is_prefix_of(options_of(run))
    }
  }
}

// Whether a node has every run that agrees with these choices.
spec fn only_knows(node: Node, choices: [Choice]) -> Bool {
  opaque

  every run: List<Choice> {
    node.can_draw_once_lifted(run, 0)
      == (is_possible(run) and (branches_off(run, choices) or choices.is_prefix_of(run)))
  }
}

proof fn knows_one_more(node: Node, child: Node, first: Choice, rest: [Choice]) {
  require only_knows(child, rest), node.is_fork(), node.offer() == first.weights
  require identical(node.child_at(first.option), child)
  require every option: Int {
    option == first.option or node.child_at(option) is :unexplored
  }

  claim only_knows(node, [first] + rest)
}
