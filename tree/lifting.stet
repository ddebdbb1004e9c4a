// Lifting a prefix takes away the bans that start with it, and puts back what they had closed. Like
// a closing, the change is carried up to the root a fork at a time.
part lifting_laws

import big { Nat }
import ../numbers/fraction { Fraction }
import ../numbers/ratio {
  equal_parts_compare_alike, equal_signs, equal_sums, equals_is_transitive, over,
}
import ./choice { Choice, branches_off, is_possible, options_of }
import ./node {
  Ban, Folded, Fork, Node, lifts_only_undo_bans, likeness_is_transitive, prefixes_are_open,
  runs_are_open, shortest_lift,
}
import ./trail { Step, choices_of, path_of }

// Returns the tree without the bans that start with `prefix`, or none if nothing would come back.
pub fn lifted(root: Node, prefix: [Int]) -> Node? {
  claim if result is some(after) {
    has_regained(after, root, prefix)
  } else {
    root.has_lifted(root, prefix)
  }

  place = try Place.of_bans(root, prefix, only_longer: false)
  var node = without_bans(place.node)
  proof lifting_all_lifts_the_prefix(node, place.node, prefix[place.above.size..])
  for at, parent in reverse place.above {
    // The node at this depth has had the rest of the prefix lifted.
    invariant has_regained(node, place.node_at(at), prefix[at..])

    fork = parent.unfolded()
    spec child = node
    proof regains_from_a_like_node(
      node,
      place.node_at(at + 1),
      fork.child_list[prefix[at]],
      prefix[at + 1..],
    )
    node = fork.with_lifted(prefix[at], node)
    proof a_lift_goes_up(node, fork, child, prefix[at..])
    proof regains_from_a_like_node(node, :fork(fork), parent, prefix[at..])
  }

  node
}

// Returns the tree with a ban of a prefix that has no path left. That closes nothing, but it keeps
// the longer bans inside it from being lifted. So this returns none if there are none of those.
pub fn with_outer_ban(root: Node, prefix: [Int]) -> Node? {
  claim if result is some(after) { has_outer_ban(after, root, prefix) }
  claim if result is none and not root.is_open(prefix) { root.has_banned(root, prefix) } by {
    a_closed_prefix_is_already_banned(root, prefix)
  }

  var place = try Place.of_bans(root, prefix, only_longer: true)
  for at in place.above.size..prefix.size {
    invariant place.above.size == at and place.follows(root, prefix)

    (fork, option) = (place.node.unfolded(), prefix[at])
    if not fork.weights.allows(option) { panic("the trail takes this option") }
    proof follows_further(place, root, prefix, fork)
    place.above.push(:fork(fork))
    place.node = fork.child(option)
  }

  spec way = place
  var node = banned(place.node)
  for at, parent in reverse place.above {
    invariant has_outer_ban(node, way.node_at(at), prefix[at..])

    fork = parent.unfolded()
    prove identical(fork.child_list[prefix[at]], parent.child_at(prefix[at]))
    spec child = node
    proof bans_in_a_like_node(
      node,
      way.node_at(at + 1),
      fork.child_list[prefix[at]],
      prefix[at + 1..],
    )
    node = with_like_child(fork, prefix[at], node)
    proof a_ban_goes_up(node, fork, child, prefix[at..])
    proof bans_in_a_like_node(node, :fork(fork), parent, prefix[at..])
  }

  node
}

// Puts a ban over a node that has no path left.
fn banned(take under: Node) -> Node {
  require under.is_exhausted() and under is not :banned(_)
  claim has_outer_ban(result, old under, [])

  prove every run: List<Choice> { not under.can_draw(run) } by { runs_are_open(under, run) }
  spec before = under
  ban = Frozen.of(Ban(under))
  proof equals_is_transitive(ban.liftable.ratio(), before.total(), before.liftable_ratio())
  :banned(ban)
}

// Replaces a child by one that has the same paths left.
fn with_like_child(fork: Frozen<Fork>, option: Int, take child: Node) -> Node {
  proved require fork.weights.allows(option) and child.is_as_open_as(fork.child_list[option])
  claim result.is_as_open_as(:fork(fork)) and result.replaces(fork, option, old child)

  // A loss of 0 splits no tickets, so the same bits still give the same draws.
  changed = Frozen.of(fork.with_child(option, child, Fraction(0), is_ban: true))
  proof equal_signs(changed.odds.left(), fork.odds.left())
  :fork(changed)
}

// The node at the end of a prefix or the trail that it ends in, and the forks that lead there.
data Place { above: List<Node>, node: Node }

// Returns none if no ban starts with the prefix, or if it's inside a shorter ban. With
// `only_longer`, it does if the prefix itself is banned too. It unfolds nothing, so that's quick.
fn Place.of_bans(root: Node, prefix: [Int], only_longer: Bool) -> Place? {
  claim if result is some(place) {
    place.follows(root, prefix)
      and place.node.liftable_ratio().top > 0
      and has_all_bans_under(place.node, prefix[place.above.size..])
  } else {
    has_nothing_to_lift(root, prefix, only_longer)
  }

  var above = List<Node>(), node = root
  above.reserve(prefix.size)
  for at, option in prefix {
    invariant above.size == at and Place { above, node }.follows(root, prefix)
    invariant if has_nothing_to_lift(node, prefix[at..], only_longer) {
      has_nothing_to_lift(root, prefix, only_longer)
    }

    if node is :trail(trail) and trail.starts_with(prefix[at..]) { break }
    proof a_fork_has_nothing_to_lift(node, prefix[at..], only_longer)
    child = try node.child(option)
    above.push(replace(edit node, child))
  }

  is_same_ban =
    node is :banned(_) or (node is :trail(trail) and above.size + trail.steps().size == prefix.size)
  spec rest = prefix[above.size..]
  proof no_bans_leave_nothing_to_lift(node, rest, only_longer)
  if not node.has_bans() or (only_longer and is_same_ban) { return none }
  Place { above, node }
}

data Branch { fork: Frozen<Fork>, option: Int }

// Lifts every ban at or below a node. It keeps its own stack, since a path may be of any length.
fn without_bans(start: Node) -> Node {
  claim lift_alike(result, start) and result.liftable_ratio().top == 0

  var above = List<Branch>(), node = start
  var lifted_options: Size = 0  // How many of the node's first options are known to have no bans.
  loop {
    // Each fork on the stack would be the same as the one that it replaces, once all was lifted.
    invariant leads_down(above, node, start)

    spec before = node
    if not node.has_bans() {
      branch = above.pop() else return node
      prove leads_down(above, :fork(branch.fork), start)
      node = branch.fork.with_lifted(branch.option, node)
      lifted_options = branch.option + 1
      proof a_fork_lifts_like_its_child(node, branch.fork, branch.option, before)
      proof still_leads_down(above, :fork(branch.fork), node, start)
    } else if node is :banned(ban) {
      node = ban.under
      prove lift_alike(node, before)
    } else if node is :trail(trail) {
      node = knowing(trail.steps())
      prove lift_alike(node, before)
    } else {
      fork = node.unfolded()
      proof like_nodes_lift_alike(:fork(fork), node)
      option = fork.first_with_bans(lifted_options) else panic("a fork's bans are in its children")
      proof leads_further(above, Branch { fork, option }, start)
      above.push(Branch { fork, option })
      node = fork.child(option)
      lifted_options = 0
    }
  }
}

// Returns a node that has lost nothing, but knows the weights of these steps. Its forks are folded,
// so that they take little more memory than the steps did.
fn knowing(steps: [Step]) -> Node {
  claim result.left().equals(over(1, 1)) and result.liftable_ratio().top == 0
  claim only_knows(result, choices_of(steps))

  var node = Node.unexplored
  for at, step in reverse steps {
    invariant node.left().equals(over(1, 1)) and node.liftable_ratio().top == 0

    // It knows the weights of the steps from here on, and of no others.
    invariant only_knows(node, choices_of(steps[at..]))

    spec child = node
    var folded = Folded(step.weights, Nat.from_u64(1))
    if not folded.add(step.option, node) { panic("a child that has lost nothing splits no ticket") }
    node = :folded(Frozen.of(folded))
    proof knows_one_more(node, child, step.choice(), choices_of(steps[at + 1..]))
  }

  node
}
