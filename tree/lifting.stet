// Lifting a prefix takes away the bans that start with it, and puts back what they had closed. Like
// a closing, the change is carried up to the root a fork at a time.
part lifting_laws

import big { Nat }
import ../numbers/fraction { difference }
import ../numbers/ratio {
  equal_parts_compare_alike, equal_products, equal_signs, equal_sums, equals_is_transitive, over,
  parts_trade, rearrange, shares_add, shares_subtract,
}
import ./choice { Choice, a_prefix_has_a_first_option, branches_off, is_possible, options_of }
import ./node { Folded, Fork, Node, lifts_only_undo_bans, shortest_lift }
import ./place { Place, has_all_bans_under }
import ./trail { Step, choices_of, path_of }

// Returns the tree without the bans that start with `prefix`, or none if nothing would come back.
pub fn lifted(root: Node, prefix: [Int]) -> Node? {
  claim if result is some(after) {
    has_regained(after, root, prefix)
  } else {
    root.has_lifted(root, prefix)
  }

  place = try Place.of_bans(root, prefix)
  var node = without_bans(place.node)
  proof lifting_all_lifts_the_prefix(node, place.node, prefix[place.above.size..])
  for at, parent in reverse place.above {
    // The node at this depth has had the rest of the prefix lifted.
    invariant has_regained(node, place.node_at(at), prefix[at..])

    fork = parent.unfolded()
    spec child = node
    proof regains_from_a_like_node(
      node,
      place.node_at(at + 1),
      fork.child_list[prefix[at]],
      prefix[at + 1..],
    )
    node = with_lifted(fork, prefix[at], node)
    proof a_lift_goes_up(node, fork, child, prefix[at..])
    proof regains_from_a_like_node(node, :fork(fork), parent, prefix[at..])
  }

  node
}

data Branch { fork: Frozen<Fork>, option: Int }

// Lifts every ban at or below a node. It keeps its own stack, since a path may be of any length.
fn without_bans(start: Node) -> Node {
  claim lift_alike(result, start) and result.liftable_ratio().top == 0

  var above = List<Branch>(), node = start
  var lifted_options: Size = 0  // How many of the node's first options are known to have no bans.
  loop {
    // Each fork on the stack would be the same as the one that it replaces, once all was lifted.
    invariant leads_down(above, node, start)

    spec before = node
    if not node.has_bans() {
      branch = above.pop() else return node
      prove leads_down(above, :fork(branch.fork), start)
      node = with_lifted(branch.fork, branch.option, node)
      lifted_options = branch.option + 1
      proof a_fork_lifts_like_its_child(node, branch.fork, branch.option, before)
      proof still_leads_down(above, :fork(branch.fork), node, start)
    } else if node is :banned(ban) {
      node = ban.under
      prove lift_alike(node, before)
    } else if node is :trail(trail) {
      node = knowing(trail.steps())
      prove lift_alike(node, before)
    } else {
      fork = node.unfolded()
      proof like_nodes_lift_alike(:fork(fork), node)
      option = first_with_bans(fork, lifted_options) else panic("a fork's bans are in its children")
      proof leads_further(above, Branch { fork, option }, start)
      above.push(Branch { fork, option })
      node = fork.child(option)
      lifted_options = 0
    }
  }
}

// Returns the first option from `start` on that has something to lift.
fn first_with_bans(fork: Fork, start: Size) -> Int? {
  claim if result is some(option) { fork.weights.allows(option) }

  for option in start..fork.weights.values.size {
    if fork.weights.allows(option) and fork.child(option).has_bans() { return option }
  }

  none
}

// Replaces a child by what a lift has made of it.
fn with_lifted(fork: Fork, option: Int, take child: Node) -> Node {
  require 0 <= option < fork.weights.values.size
  proved require child.has_the_total_of(fork.child_list[option])

  spec before = fork.child_list[option]
  spec after = old child
  claim result.has_the_total_of(:fork(Frozen.of(fork)))
  claim if fork.weights.allows(option) { result.replaces(fork, option, after) }
  claim if fork.weights.allows(option)
      and after.liftable_ratio().is_below(before.liftable_ratio()) {
    result.liftable_ratio().is_below(fork.odds.liftable_ratio())
  }

  below = difference(fork.child(option).liftable(), child.liftable())
  gained = fork.weights.probability(option).mul(below)
  odds = fork.odds.after(:lift, option, gained)

  spec (share, moved) = (fork.weights.share(option), gained.ratio())
  proof parts_trade(
    before.left(),
    before.liftable_ratio(),
    after.left(),
    after.liftable_ratio(),
    below.ratio(),
  )
  proof equal_products(share, below.ratio(), after.left().minus(before.left()))
  proof shares_add(
    share,
    before.left(),
    after.left(),
    fork.odds.left_in(option),
    moved,
    odds.left_in(option),
  )
  proof equal_products(share, below.ratio(), before.liftable_ratio().minus(after.liftable_ratio()))
  proof shares_subtract(
    share,
    before.liftable_ratio(),
    after.liftable_ratio(),
    fork.odds.liftable_in(option),
    moved,
    odds.liftable_in(option),
  )
  proof rearrange(fork.odds.left(), moved, odds.left())
  proof rearrange(fork.odds.liftable_ratio(), moved, odds.liftable_ratio())
  proof parts_trade(
    fork.odds.left(),
    fork.odds.liftable_ratio(),
    odds.left(),
    odds.liftable_ratio(),
    moved,
  )
  proof equal_signs(below.ratio(), before.liftable_ratio().minus(after.liftable_ratio()))
  proof equal_signs(moved, fork.odds.liftable_ratio().minus(odds.liftable_ratio()))

  :fork(Frozen.of(fork.replacing(option, child, odds)))
}

// Returns a node that has lost nothing, but knows the weights of these steps. Its forks are folded,
// so that they take little more memory than the steps did.
fn knowing(steps: [Step]) -> Node {
  claim result.left().equals(over(1, 1)) and result.liftable_ratio().top == 0
  claim only_knows(result, choices_of(steps))

  var node = Node.unexplored
  for at, step in reverse steps {
    invariant node.left().equals(over(1, 1)) and node.liftable_ratio().top == 0

    // It knows the weights of the steps from here on, and of no others.
    invariant only_knows(node, choices_of(steps[at..]))

    spec child = node
    var folded = Folded(step.weights, Nat.from_u64(1))
    if not folded.add(step.option, node) { panic("a child that has lost nothing splits no ticket") }
    node = :folded(Frozen.of(folded))
    proof knows_one_more(node, child, step.choice(), choices_of(steps[at + 1..]))
  }

  node
}
