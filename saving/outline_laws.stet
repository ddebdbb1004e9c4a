// What it means for an outline to describe a tree. Nothing here is compiled.
part of outline

// The node that each entry stands for, and where its children start. The last of `starts` is the
// end of the nodes.
spec data Layout { nodes: List<Node>, starts: List<Int> }

pub spec fn Outline.is_of(self, root: Node) -> Bool {
  opaque

  any layout: Layout {
    @describes(layout) and layout.nodes.size > 0 and identical(layout.nodes[0], root)
  }
}

spec fn Outline.describes(self, layout: Layout) -> Bool {
  @entries.size == layout.nodes.size
    and are_valid(@offers)
    and describe_the_first(@entries, @offers, layout)
}

spec fn are_valid(offers: [List<Int>]) -> Bool {
  every values in offers { values.all(weight => weight >= 0) and values.sum() > 0 }
}

// Whether the entries describe the first of the nodes, and the nodes after the root are just their
// children.
spec fn describe_the_first(entries: [Entry], offers: [List<Int>], layout: Layout) -> Bool {
  (nodes, starts) = (layout.nodes, layout.starts)
  starts.size == entries.size + 1
    and starts[0] == 1
    and starts[entries.size] == nodes.size
    and every at, entry in entries {
      at < starts[at] <= starts[at + 1] <= nodes.size
        and entry.describes(nodes[at], offers)
        and identical(nodes[starts[at]..starts[at + 1]], entry.children_in(nodes[at]))
    }
}

spec fn Entry.describes(self, node: Node, offers: [List<Int>]) -> Bool {
  opaque

  match self {
    :unexplored => node is :unexplored
    :closed => node is :closed
    :banned => node is :banned(_)
    :trail(entry) | :banned_trail(entry) => node is :trail(trail)
      and trail.is_banned == (self is :banned_trail(_))
      and entry.describes(trail.steps(), offers)
    :fork(entry) => entry.describes(node, offers)
  }
}

spec fn TrailEntry.describes(self, steps: [Step], offers: [List<Int>]) -> Bool {
  @offers.size == steps.size
    and @options == path_of(steps)
    and every at, step in steps { offers.get(@offers[at]) == step.weights.values }
}

spec fn ForkEntry.describes(self, node: Node, offers: [List<Int>]) -> Bool {
  node.is_fork()
    and 0 <= @offer < offers.size
    and offers[@offer] == node.offer()
    and big_endian(@scale) * node.offer().sum() == node.left().bottom
    and lists_the_explored(@explored, node)
}

spec fn lists_the_explored(options: [Int], node: Node) -> Bool {
  (every option in options { 0 <= option < node.offer().size })
    and (every at in 0..options.size {
      every earlier in 0..at { options[earlier] != options[at] }
    })
    and every option in 0..node.offer().size {
      options.has(option) or node.child_at(option) is :unexplored
    }
}

spec fn Entry.children_in(self, node: Node) -> [Node] {
  if node is :banned(ban) { return [ban.under] }
  if self is :fork(fork) { fork.explored.map(option => node.child_at(option)) } else { [] }
}

spec fn are_alike(nodes: [Node], others: [Node]) -> Bool {
  nodes.size == others.size and every at, node in nodes { stands_for(node, others[at]) }
}

// A ban is never right under another, so a load has to know which nodes are bans.
spec fn stands_for(made: Node, node: Node) -> Bool {
  made.is_like(node) and (made is :banned(_)) == (node is :banned(_))
}

spec fn values_of(offers: [Frozen<Weights>]) -> [List<Int>] {
  offers.map(weights => weights.values)
}

proof fn one_more_entry(
  entries: [Entry],
  entry: Entry,
  offers: [List<Int>],
  more: [List<Int>],
  before: Layout,
  after: Layout,
) {
  require describe_the_first(entries, offers, before), offers.is_prefix_of(more)
  require entries.size < before.nodes.size, entry.describes(before.nodes[entries.size], more)
  require identical(after.nodes, before.nodes + entry.children_in(before.nodes[entries.size]))
  require after.starts == before.starts + [after.nodes.size]
  claim describe_the_first(entries + [entry], more, after)

  prove every at, earlier in entries { earlier.describes(after.nodes[at], more) }
}

proof fn an_entry_fixes_its_steps(entry: TrailEntry, a: [Step], b: [Step], offers: [List<Int>]) {
  require entry.describes(a, offers), entry.describes(b, offers)
  claim a == b

  prove every at, step in a { step == b[at] } by {
    step.weights.total.equals_by_value(b[at].weights.total)
  }
}

proof fn an_entry_fixes_its_fork(entry: ForkEntry, a: Node, b: Node, offers: [List<Int>]) {
  require entry.describes(a, offers), entry.describes(b, offers)
  require every option in entry.explored { a.child_at(option).is_like(b.child_at(option)) }
  claim a.is_like(b)

  forks_are_alike(a, b)
}
