// Lifting a prefix takes away the bans that start with it, and puts back what they had closed. Like
// a closing, the change is carried up to the root a fork at a time.
import big { Nat }
import ../numbers/fraction { Fraction }
import ./node { Ban, Folded, Fork, Node }
import ./trail { Step }

// Returns the tree without the bans that start with `prefix`, or none if nothing would come back.
pub fn lifted(root: Node, prefix: [Int]) -> Node? {
  place = try Place.of_bans(root, prefix, only_longer: false)
  var node = without_bans(place.node)
  for at, parent in reverse place.above { node = parent.unfolded().with_lifted(prefix[at], node) }
  node
}

// Returns the tree with a ban of a prefix that has no path left. That closes nothing, but it keeps
// the longer bans inside it from being lifted. So this returns none if there are none of those.
pub fn with_outer_ban(root: Node, prefix: [Int]) -> Node? {
  var place = try Place.of_bans(root, prefix, only_longer: true)
  for option in prefix[place.above.size..] {
    fork = place.node.unfolded()
    place.above.push(:fork(fork))
    place.node = fork.children[option]
  }

  // A loss of 0 splits no tickets, so the same bits still give the same draws.
  var node = Node.banned(Frozen.of(Ban(place.node)))
  for at, parent in reverse place.above {
    fork = parent.unfolded().with_child(prefix[at], node, Fraction(0), is_ban: true)
    node = :fork(Frozen.of(fork))
  }

  node
}

// The node at the end of a prefix or the trail that it ends in, and the forks that lead there.
data Place { above: List<Node>, node: Node }

// Returns none if no ban starts with the prefix, or if it's inside a shorter ban. With
// `only_longer`, it does if the prefix itself is banned too. It unfolds nothing, so that's quick.
fn Place.of_bans(root: Node, prefix: [Int], only_longer: Bool) -> Place? {
  var above = List<Node>(), node = root
  for at, option in prefix {
    if node is :trail(trail) and trail.starts_with(prefix[at..]) { break }
    child = try node.child(option)
    above.push(node)
    node = child
  }

  is_same_ban =
    node is :banned(_) or (node is :trail(trail) and above.size + trail.steps().size == prefix.size)
  if not node.has_bans() or (only_longer and is_same_ban) { return none }
  Place { above, node }
}

data Branch { fork: Frozen<Fork>, option: Int }

// Lifts every ban at or below a node. It keeps its own stack, since a path may be of any length.
fn without_bans(start: Node) -> Node {
  var above = List<Branch>(), node = start
  loop {
    if not node.has_bans() {
      branch = above.pop() else return node
      node = branch.fork.with_lifted(branch.option, node)
    } else if node is :banned(ban) {
      node = ban.under
    } else if node is :trail(trail) {
      node = knowing(trail.steps())
    } else {
      fork = node.unfolded()
      option = fork.first_with_bans() else panic("a fork's bans are in its children")
      above.push(Branch { fork, option })
      node = fork.children[option]
    }
  }
}

// Returns a node that has lost nothing, but knows the weights of these steps. Its forks are folded,
// so that they take little more memory than the steps did.
fn knowing(steps: [Step]) -> Node {
  var node = Node.unexplored
  for step in reverse steps {
    var folded = Folded(step.weights, Nat.from_u64(1))
    if not folded.add(step.option, node) { panic("a child that has lost nothing splits no ticket") }
    node = :folded(Frozen.of(folded))
  }

  node
}
