// What a lift does to a tree. Nothing here is compiled.
part of lifting

// Whether `after` has got back some of what `before` withheld, and nothing else.
pub spec fn has_regained(after: Node, before: Node) -> Bool {
  after.has_the_total_of(before) and after.withheld().is_below(before.withheld())
}

spec fn Place.node_at(self, depth: Int) -> Node { @above.get(depth) else @node }

// Whether it starts at the root, and each option of the prefix leads from a fork to its child.
spec fn Place.follows(self, root: Node, prefix: [Int]) -> Bool {
  @above.size <= prefix.size and @node_at(0).is_like(root) and every at, parent in @above {
    parent.allows(prefix[at]) and @node_at(at + 1).is_like(parent.child_at(prefix[at]))
  }
}

spec fn node_at(above: [Branch], node: Node, depth: Int) -> Node {
  if above.get(depth) is some(branch) { :fork(branch.fork) } else { node }
}

// Whether the branches lead down from `start`, as it is with some of its bans lifted.
spec fn leads_down(above: [Branch], node: Node, start: Node) -> Bool {
  lift_alike(node_at(above, node, 0), start) and every at, branch in above {
    branch.fork.weights.allows(branch.option)
      and lift_alike(node_at(above, node, at + 1), branch.fork.children[branch.option])
  }
}

spec fn lift_alike(a: Node, b: Node) -> Bool {
  opaque

  a.has_the_total_of(b)
}

proof fn like_nodes_lift_alike(a: Node, b: Node) {
  require a.is_like(b)
  claim lift_alike(a, b)

  equal_sums(a.left(), a.withheld(), b.left(), b.withheld())
}

proof fn lifting_alike_is_transitive(a: Node, b: Node, c: Node) {
  require lift_alike(a, b), lift_alike(b, c)
  claim lift_alike(a, c)

  equals_is_transitive(a.total(), b.total(), c.total())
}

// The last node of a way down can be replaced by one that lifts alike.
proof fn still_leads_down(above: [Branch], node: Node, other: Node, start: Node) {
  require leads_down(above, node, start), lift_alike(other, node)
  claim leads_down(above, other, start)

  original = if above.last() is some(last) { last.fork.children[last.option] } else { start }
  lifting_alike_is_transitive(other, node, original)
}

proof fn leads_further(above: [Branch], next: Branch, start: Node) {
  require leads_down(above, :fork(next.fork), start), next.fork.weights.allows(next.option)
  claim leads_down(above + [next], next.fork.children[next.option], start)

  prove lift_alike(next.fork.children[next.option], next.fork.children[next.option])
}

proof fn regains_from_a_like_node(after: Node, before: Node, like: Node) {
  require has_regained(after, before), before.is_like(like)
  claim has_regained(after, like)

  equal_sums(before.left(), before.withheld(), like.left(), like.withheld())
  equals_is_transitive(after.total(), before.total(), like.total())
  equal_parts_compare_alike(before.withheld(), like.withheld(), after.withheld(), after.withheld())
}
