// A tree as flat lists, so that no path is too long to write or read. It leaves out every
// probability, so they're worked out again and can't be forged.
import big { Nat }
import ../numbers/weights { Weights }
import ../tree/node { Folded, Node }
import ../tree/trail { Step, Trail }

pub data Outline {
  offers: List<List<Int>>,  // Each list of weights, once. An entry names one by its position.
  entries: List<Entry>,     // The root, and then the children of each entry in turn.
}

pub type Entry = unexplored | closed | trail(TrailEntry) | fork(ForkEntry)

// These have an item for each step.
pub data TrailEntry { offers: List<Int>, options: List<Int> }

// Only the options in `explored` have entries for their children.
pub data ForkEntry { offer: Int, scale: List<u8>, explored: List<Int> }

fn Entry.child_count(self) -> Size {
  if self is :fork(fork) { fork.explored.size } else { 0 }
}

pub fn Outline.of(root: Node) -> Outline {
  var offers = Offers {}, entries = List<Entry>(), nodes: List<Node> = [root]
  while entries.size < nodes.size {
    (entry, children) = entry_of(nodes[entries.size], edit offers)
    entries.push(entry)
    nodes.append(children)
  }

  Outline { offers: offers.list, entries }
}

// Returns a node's entry, and the children that need entries of their own.
fn entry_of(node: Node, edit offers: Offers) -> (Entry, List<Node>) {
  match node {
    :unexplored => (:unexplored, [])
    :closed => (:closed, [])
    :trail(trail) => (:trail(TrailEntry.of(trail.steps(), edit offers)), [])
    :fork(fork) => {
      var explored = List<Int>()
      for option, child in fork.children {
        if child is not :unexplored { explored.push(option) }
      }

      offer = offers.position_of(fork.weights.values)
      children = explored.map(option => fork.children[option])
      (:fork(ForkEntry { offer, scale: fork.scale().bytes(), explored }), children)
    }
    :folded(folded) => {
      offer = offers.position_of(folded.weights.values)
      entry = ForkEntry { offer, scale: folded.scale.bytes(), explored: folded.explored.keys() }
      (:fork(entry), folded.explored.values())
    }
  }
}

fn TrailEntry.of(steps: [Step], edit offers: Offers) -> TrailEntry {
  var positions = List<Int>()
  for step in steps { positions.push(offers.position_of(step.weights.values)) }
  TrailEntry { offers: positions, options: steps.map(step => step.option) }
}

// Weights are matched by value, so a save doesn't depend on which of them share memory.
type Offers { list: List<List<Int>> = [], positions: Map<List<Int>, Int> = Map() }

// Adds the weights if they're new.
fn Offers.position_of(edit self, weights: [Int]) -> Int {
  if @positions.get(weights) is some(position) { return position }
  @positions[weights] = @list.size
  @list.push(weights)
  @list.size - 1
}

// Returns the tree's root, or none if this isn't the outline of a tree.
pub fn Outline.to_tree(self) -> Node? {
  var offers = List<Frozen<Weights>>()
  for values in @offers { offers.push(Frozen.of(try Weights.of(values))) }

  // Going backward makes each child before its parent. The nodes from `end` on have their parents.
  var nodes = List.filled(@entries.size, Node.unexplored), end = @entries.size
  for at, entry in reverse @entries {
    start = end - entry.child_count()
    if start <= at { return none }
    nodes[at] = try entry.to_node(offers, nodes[start..end])
    end = start
  }

  if end == 1 { nodes[0] } else { none }
}

fn Entry.to_node(self, offers: [Frozen<Weights>], children: [Node]) -> Node? {
  require children.size == @child_count()

  match self {
    :unexplored => Node.unexplored
    :closed => Node.closed
    :trail(trail) => Node.trail(Frozen.of(try trail.to_trail(offers)))
    :fork(fork) => Node.folded(Frozen.of(try fork.to_folded(offers, children)))
  }
}

fn TrailEntry.to_trail(self, offers: [Frozen<Weights>]) -> Trail? {
  if @offers.size != @options.size { return none }
  var steps = List<Step>()
  for at, option in @options {
    weights = try offers.get(@offers[at])
    if not weights.allows(option) { return none }
    steps.push(Step(weights, option))
  }

  Trail(steps)
}

fn ForkEntry.to_folded(self, offers: [Frozen<Weights>], children: [Node]) -> Folded? {
  require children.size == @explored.size

  scale = Nat.from_bytes(@scale)
  if scale.is_zero() { return none }
  var folded = Folded(try offers.get(@offer), scale)
  for at, option in @explored {
    if not folded.add(option, children[at]) { return none }
  }

  folded
}
