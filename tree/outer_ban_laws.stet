// What an outer ban does to a tree. Nothing here is compiled.
part of outer_ban

// Whether `after` comes from a ban of `prefix` that closed nothing.
pub spec fn has_outer_ban(after: Node, before: Node, prefix: [Int]) -> Bool {
  after.is_as_open_as(before) and after.has_banned(before, prefix)
}

// Whether no lift of something longer than `prefix` would bring back a run that starts with it.
spec fn has_no_longer_bans(node: Node, prefix: [Int]) -> Bool {
  opaque

  every run: List<Choice> {
    every depth: Size {
      if prefix.is_prefix_of(options_of(run)) and depth > prefix.size {
        node.can_draw_once_lifted(run, depth) == node.can_draw(run)
      }
    }
  }
}

proof fn a_ban_hides_the_longer_ones(place: Place, root: Node, prefix: [Int]) {
  require place.follows(root, prefix), is_ban_of(place, prefix)
  claim has_no_longer_bans(root, prefix)

  no_longer_bans_appear_above(place, root, prefix, 0)
}

proof fn no_longer_bans_appear_above(place: Place, root: Node, prefix: [Int], at: Int) {
  require place.follows(root, prefix), 0 <= at <= place.above.size
  require has_no_longer_bans(place.node, prefix[place.above.size..])
  decreases place.above.size - at
  claim has_no_longer_bans(place.node_at(at), prefix[at..])

  if at < place.above.size {
    no_longer_bans_appear_above(place, root, prefix, at + 1)
    prove has_no_longer_bans(place.above[at].child_at(prefix[at]), prefix[at + 1..])
    a_prefix_has_a_first_option(prefix[at..])
  }
}

proof fn bans_in_a_like_node(after: Node, before: Node, like: Node, prefix: [Int]) {
  require has_outer_ban(after, before, prefix), before.is_like(like)
  claim has_outer_ban(after, like, prefix)

  likeness_is_transitive(after, before, like)
}

proof fn a_ban_goes_up(after: Node, fork: Frozen<Fork>, child: Node, prefix: [Int]) {
  require prefix.size > 0, after.replaces(fork, prefix[0], child)
  require child.has_banned(fork.child_list[prefix[0]], prefix[1..])
  claim after.has_banned(:fork(fork), prefix)

  a_prefix_has_a_first_option(prefix)
}

proof fn a_closed_prefix_is_already_banned(root: Node, prefix: [Int]) {
  claim if (has_nothing_to_lift(root, prefix) or has_no_longer_bans(root, prefix))
      and not root.is_open(prefix) {
    root.has_banned(root, prefix)
  }

  prove every run: List<Choice> {
    if root.can_draw(run) and prefix.is_prefix_of(options_of(run)) { root.is_open(prefix) }
  } by {
    runs_are_open(root, run)
    prefixes_are_open(root, prefix, options_of(run))
  }
}
