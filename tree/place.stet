// Finds the bans that start with a prefix. It unfolds nothing, so it's quick if there are none.
part place_laws

import ./choice { Choice, a_prefix_has_a_first_option, options_of }
import ./node { Fork, Node, lifts_only_undo_bans, likeness_is_transitive }
import ./trail { path_of }

// The node at the end of a prefix or the trail that it ends in, and the forks that lead there.
pub data Place { above: List<Node>, node: Node }

// Returns none if no ban starts with the prefix, or if it's inside a shorter ban.
pub fn Place.of_bans(root: Node, prefix: [Int]) -> Place? {
  claim if result is some(place) {
    place.follows(root, prefix)
      and place.node.liftable_ratio().top > 0
      and has_all_bans_under(place.node, prefix[place.above.size..])
  } else {
    has_nothing_to_lift(root, prefix)
  }

  var above = List<Node>(), node = root
  above.reserve(prefix.size)
  for at, option in prefix {
    invariant above.size == at and Place { above, node }.follows(root, prefix)
    invariant if has_nothing_to_lift(node, prefix[at..]) { has_nothing_to_lift(root, prefix) }

    if node is :trail(trail) and trail.starts_with(prefix[at..]) { break }
    proof a_fork_has_nothing_to_lift(node, prefix[at..])
    child = try node.child(option)
    above.push(replace(edit node, child))
  }

  proof no_bans_leave_nothing_to_lift(node, prefix[above.size..])
  if not node.has_bans() { return none }
  Place { above, node }
}
