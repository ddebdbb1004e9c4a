// A ban of a prefix that has no path left. It closes nothing, but it keeps the longer bans inside
// it from being lifted by themselves. Every other ban is a closing (closing.stet).
part outer_ban_laws

import ../numbers/fraction { Fraction }
import ../numbers/ratio { equal_signs, equals_is_transitive }
import ./choice { Choice, a_prefix_has_a_first_option, options_of }
import ./node { Ban, Fork, Node, likeness_is_transitive, prefixes_are_open, runs_are_open }
import ./place { Place, follows_further, has_nothing_to_lift }

// Returns the tree with such a ban, or none if there's no longer ban that a lift could reach.
pub fn with_outer_ban(root: Node, prefix: [Int]) -> Node? {
  claim if result is some(after) { has_outer_ban(after, root, prefix) }
  claim if result is none and not root.is_open(prefix) { root.has_banned(root, prefix) } by {
    a_closed_prefix_is_already_banned(root, prefix)
  }

  var place = try Place.of_bans(root, prefix)
  if is_ban_of(place, prefix) {
    proof a_ban_hides_the_longer_ones(place, root, prefix)
    return none
  }

  for at in place.above.size..prefix.size {
    invariant place.above.size == at and place.follows(root, prefix)

    (fork, option) = (place.node.unfolded(), prefix[at])
    if not fork.weights.allows(option) { panic("the trail takes this option") }
    proof follows_further(place, root, prefix, fork)
    place.above.push(:fork(fork))
    place.node = fork.child(option)
  }

  spec way = place
  var node = ban_over(place.node)
  for at, parent in reverse place.above {
    invariant has_outer_ban(node, way.node_at(at), prefix[at..])

    fork = parent.unfolded()
    prove identical(fork.child_list[prefix[at]], parent.child_at(prefix[at]))
    spec child = node
    proof bans_in_a_like_node(
      node,
      way.node_at(at + 1),
      fork.child_list[prefix[at]],
      prefix[at + 1..],
    )
    node = with_like_child(fork, prefix[at], node)
    proof a_ban_goes_up(node, fork, child, prefix[at..])
    proof bans_in_a_like_node(node, :fork(fork), parent, prefix[at..])
  }

  node
}

// Whether the ban that was found under a prefix is of the prefix itself.
fn is_ban_of(place: Place, prefix: [Int]) -> Bool {
  place.node is :banned(_)
    or (place.node is :trail(trail) and place.above.size + trail.steps().size == prefix.size)
}

// Puts a ban over a node that has no path left.
fn ban_over(take under: Node) -> Node {
  require under.is_exhausted() and under is not :banned(_)
  claim has_outer_ban(result, old under, [])

  prove every run: List<Choice> { not under.can_draw(run) } by { runs_are_open(under, run) }
  spec before = under
  ban = Frozen.of(Ban(under))
  proof equals_is_transitive(ban.liftable.ratio(), before.total(), before.liftable_ratio())
  :banned(ban)
}

// Replaces a child by one that has the same paths left.
fn with_like_child(fork: Frozen<Fork>, option: Int, take child: Node) -> Node {
  proved require fork.weights.allows(option) and child.is_as_open_as(fork.child_list[option])
  claim result.is_as_open_as(:fork(fork)) and result.replaces(fork, option, old child)

  // A loss of 0 splits no tickets, so the same bits still give the same draws.
  changed = Frozen.of(fork.with_child(option, child, Fraction(0), is_ban: true))
  proof equal_signs(changed.odds.left(), fork.odds.left())
  :fork(changed)
}
