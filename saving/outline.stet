// A tree as flat lists, so that no path is too long to write or read. It leaves out every
// probability, so they're worked out again and can't be forged.
part outline_laws

import big { Nat }
import ../numbers/weights { Weights }
import ../tree/node {
  Ban, Folded, Node, liftable_tickets_are_whole, bans_are_alike, child_in, forks_are_alike,
  tickets_are_whole,
}
import ../tree/trail { Step, Trail, path_of }

pub data Outline {
  offers: List<List<Int>>,  // Each list of weights, once. An entry names one by its position.
  entries: List<Entry>,     // The root, and then the children of each entry in turn.
}

pub type Entry =
  | unexplored
  | closed
  | trail(TrailEntry)
  | fork(ForkEntry)
  // The first version had neither of these, and saved a ban as if it were a draw.
  | banned  // Its one child is the node that's under the ban.
  | banned_trail(TrailEntry)

// These have an item for each step.
pub data TrailEntry { offers: List<Int>, options: List<Int> }

// Only the options in `explored` have entries for their children.
pub data ForkEntry { offer: Int, scale: List<u8>, explored: List<Int> }

fn Entry.child_count(self) -> Size {
  match self {
    :fork(fork) => fork.explored.size
    :banned => 1
    :unexplored | :closed | :trail(_) | :banned_trail(_) => 0
  }
}

pub fn Outline.of(root: Node) -> Outline {
  claim result.is_of(root)

  var offers = Offers {}, entries = List<Entry>(), nodes: List<Node> = [root]
  spec var layout = Layout { nodes, starts: [1] }
  while entries.size < nodes.size {
    invariant identical(layout.nodes, nodes) and entries.size <= nodes.size
    invariant nodes.size > 0 and identical(nodes[0], root)

    // The nodes that have no entries yet are a queue.
    invariant describe_the_first(entries, offers.list, layout)

    spec (earlier_offers, earlier) = (offers.list, layout)
    (entry, children) = entry_of(nodes[entries.size], edit offers)
    nodes.append(children)
    spec layout = Layout { nodes, starts: layout.starts + [nodes.size] }
    proof one_more_entry(entries, entry, earlier_offers, offers.list, earlier, layout)
    entries.push(entry)
  }

  Outline { offers: offers.list, entries }
}

// Returns a node's entry, and the children that need entries of their own.
fn entry_of(node: Node, edit offers: Offers) -> (Entry, List<Node>) {
  claim result.0.describes(node, offers.list) and identical(result.1, result.0.children_in(node))
  claim (old offers.list).is_prefix_of(offers.list)

  match node {
    :unexplored => (:unexplored, [])
    :closed => (:closed, [])
    :banned(ban) => (:banned, [ban.under])
    :trail(trail) => {
      entry = TrailEntry.of(trail.steps(), edit offers)
      (if trail.is_banned { :banned_trail(entry) } else { :trail(entry) }, [])
    }
    :fork(fork) => {
      explored = fork.explored()
      offer = offers.position_of(fork.weights)
      children = explored.map(option => copy fork.child(option))
      (:fork(ForkEntry { offer, scale: fork.odds.scale.bytes(), explored }), children)
    }
    :folded(folded) => {
      offer = offers.position_of(folded.weights)
      entry = ForkEntry { offer, scale: folded.scale.bytes(), explored: folded.explored.keys() }
      (:fork(entry), folded.explored.values())
    }
  }
}

fn TrailEntry.of(steps: [Step], edit offers: Offers) -> TrailEntry {
  claim result.describes(steps, offers.list) and (old offers.list).is_prefix_of(offers.list)

  var positions = List<Int>()
  for at, step in steps {
    invariant positions.size == at and (old offers.list).is_prefix_of(offers.list)

    positions.push(offers.position_of(step.weights))
  }

  TrailEntry { offers: positions, options: steps.map(step => step.option) }
}

// Weights are matched by value, so a save doesn't depend on which of them share memory.
type Offers { list: List<List<Int>> = [], positions: Map<List<Int>, Int> = Map() }
  claim every weights, position in @positions { @list.get(position) == weights }
  claim are_valid(@list)

// Adds the weights if they're new.
fn Offers.position_of(edit self, weights: Weights) -> Int {
  claim 0 <= result < @list.size
    and @list[result] == weights.values
    and (old @list).is_prefix_of(@list)

  if @positions.get(weights.values) is some(position) { return position }
  @positions[weights.values] = @list.size
  @list.push(weights.values)
  @list.size - 1
}

// Returns the tree's root, or none if this isn't the outline of a tree.
pub fn Outline.to_tree(self) -> Node? {
  claim every root: Node {
    if @is_of(root) { result is some(tree) and tree.is_like(root) }
  }

  var offers = List<Frozen<Weights>>()
  for at, values in @offers {
    invariant values_of(offers) == @offers[..at]

    offers.push(Frozen.of(try Weights.of(values)))
  }

  // Going backward makes each child before its parent. The nodes from `end` on have their parents.
  var nodes = List.filled(@entries.size, Node.unexplored), end = @entries.size
  for at, entry in reverse @entries {
    invariant every layout: Layout {
      if @describes(layout) {
        end == layout.starts[at]
          and every made in at..nodes.size { stands_for(nodes[made], layout.nodes[made]) }
      }
    }

    start = end - entry.child_count()
    if start <= at { return none }
    nodes[at] = try entry.to_node(offers, nodes[start..end])
    end = start
  }

  if end == 1 { nodes[0] } else { none }
}

fn Entry.to_node(self, offers: [Frozen<Weights>], children: [Node]) -> Node? {
  require children.size == @child_count()
  claim every node: Node {
    if @describes(node, values_of(offers)) and are_alike(children, @children_in(node)) {
      result is some(made) and stands_for(made, node)
    }
  } by {
    if result is some(:banned(made)) and node is :banned(ban) { bans_are_alike(made, ban) }
  }

  match self {
    :unexplored => Node.unexplored
    :closed => Node.closed
    :trail(trail) => Node.trail(Frozen.of(try trail.to_trail(offers, is_banned: false)))
    :banned_trail(trail) => Node.trail(Frozen.of(try trail.to_trail(offers, is_banned: true)))
    :banned => if children[0] is :banned(_) {
      none
    } else {
      Node.banned(Frozen.of(Ban(children[0])))
    }
    :fork(fork) => Node.folded(Frozen.of(try fork.to_folded(offers, children)))
  }
}

fn TrailEntry.to_trail(self, offers: [Frozen<Weights>], is_banned: Bool) -> Trail? {
  claim every trail: Trail {
    if @describes(trail.steps(), values_of(offers)) {
      result is some(made) and made.steps() == trail.steps() and made.is_banned == is_banned
    }
  } by {
    if result is some(made) {
      an_entry_fixes_its_steps(self, made.steps(), trail.steps(), values_of(offers))
    }
  }

  if @offers.size != @options.size { return none }
  var steps = List<Step>()
  for at, option in @options {
    invariant steps.size == at
    invariant every done, step in steps {
      step.option == @options[done] and offers.get(@offers[done]) == step.weights
    }

    weights = try offers.get(@offers[at])
    if not weights.allows(option) { return none }
    steps.push(Step(weights, option))
  }

  Trail(steps, is_banned)
}

fn ForkEntry.to_folded(self, offers: [Frozen<Weights>], children: [Node]) -> Folded? {
  require children.size == @explored.size
  claim every node: Node {
    if @describes(node, values_of(offers))
        and are_alike(children, Entry.fork(self).children_in(node)) {
      result is some(made) and Node.folded(Frozen.of(made)).is_like(node)
    }
  } by {
    if result is some(made) {
      an_entry_fixes_its_fork(self, :folded(Frozen.of(made)), node, values_of(offers))
    }
  }

  scale = Nat.from_bytes(@scale)
  if scale.is_zero() { return none }
  var folded = Folded(try offers.get(@offer), scale)
  for at, option in @explored {
    invariant folded.weights == offers[@offer] and folded.scale.value() == big_endian(@scale)
    invariant every other: Int { folded.explored.has(other) == @explored[..at].has(other) }
    invariant every done in 0..at {
      identical(child_in(folded.explored, @explored[done]), children[done])
    }

    spec left = children[at].left()
    prove every node: Node {
      if @describes(node, values_of(offers)) and children[at].is_like(node.child_at(option)) {
        folded.scale.value() * node.offer()[option] * left.top % left.bottom == 0
      }
    } by {
      tickets_are_whole(node, folded.scale.value(), option, left)
    }

    spec liftable = children[at].liftable_ratio()
    prove every node: Node {
      if @describes(node, values_of(offers)) and children[at].is_like(node.child_at(option)) {
        folded.scale.value() * node.offer()[option] * liftable.top % liftable.bottom == 0
      }
    } by {
      liftable_tickets_are_whole(node, folded.scale.value(), option, liftable)
    }

    if not folded.add(option, children[at]) { return none }
  }

  folded
}
