// What a Place says about a tree. Nothing here is compiled.
part of place

// Whether lifting `prefix`, or anything longer, would bring no run back.
pub spec fn has_nothing_to_lift(node: Node, prefix: [Int]) -> Bool {
  opaque

  every run: List<Choice> {
    every depth: Size {
      if prefix.is_prefix_of(options_of(run)) and depth >= prefix.size {
        node.can_draw_once_lifted(run, depth) == node.can_draw(run)
      }
    }
  }
}

// Whether every ban at or below a node starts with these options.
pub spec fn has_all_bans_under(node: Node, options: [Int]) -> Bool {
  options.is_empty() or (node is :trail(trail) and options.is_prefix_of(path_of(trail.steps())))
}

pub spec fn Place.node_at(self, depth: Int) -> Node { @above.get(depth) else @node }

// Whether it starts at the root, and each option of the prefix leads from a fork to its child.
pub spec fn Place.follows(self, root: Node, prefix: [Int]) -> Bool {
  @above.size <= prefix.size and @node_at(0).is_like(root) and every at, parent in @above {
    parent.allows(prefix[at]) and @node_at(at + 1).is_like(parent.child_at(prefix[at]))
  }
}

pub proof fn follows_further(place: Place, root: Node, prefix: [Int], fork: Frozen<Fork>) {
  spec at = place.above.size

  require place.follows(root, prefix), Node.fork(fork).is_like(place.node)
  require at < prefix.size, fork.weights.allows(prefix[at])

  claim every next: Place {
    if identical(next.above, place.above + [Node.fork(fork)])
        and identical(next.node, fork.child_list[prefix[at]]) {
      next.follows(root, prefix)
    }
  }

  original = if at == 0 { root } else { place.above[at - 1].child_at(prefix[at - 1]) }
  likeness_is_transitive(:fork(fork), place.node, original)
  prove Node.fork(fork).is_like(original)
  prove fork.child_list[prefix[at]].is_like(Node.fork(fork).child_at(prefix[at]))
}

// What there is to lift under a prefix is in the child that it leads to.
proof fn a_fork_has_nothing_to_lift(node: Node, prefix: [Int]) {
  require prefix.size > 0
  require not (node is :trail(trail) and prefix.is_prefix_of(path_of(trail.steps())))
  claim if not node.allows(prefix[0])
      or has_nothing_to_lift(node.child_at(prefix[0]), prefix[1..]) {
    has_nothing_to_lift(node, prefix)
  }

  a_prefix_has_a_first_option(prefix)
}

proof fn no_bans_leave_nothing_to_lift(node: Node, prefix: [Int]) {
  claim if node.liftable_ratio().top == 0 { has_nothing_to_lift(node, prefix) }

  prove every run: List<Choice> {
    every depth: Size {
      if node.liftable_ratio().top == 0 {
        node.can_draw_once_lifted(run, depth) == node.can_draw(run)
      }
    }
  } by {
    lifts_only_undo_bans(node, run, depth)
  }
}
