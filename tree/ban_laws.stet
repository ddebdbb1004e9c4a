// Which runs a lift would bring back. Nothing here is compiled.
part of node

// Whether a run could be drawn once the prefix of its first `depth` options was lifted. With a
// depth of 0, it's whether it could be drawn if there were no bans.
pub spec fn Node.can_draw_once_lifted(self, run: [Choice], depth: Int) -> Bool {
  decreases (run.size, if self is :banned(_) { 1 } else { 0 })

  match self {
    :unexplored => is_possible(run)
    :closed => false
    :banned(ban) => depth <= 0 and ban.under.can_draw_once_lifted(run, 0)
    :trail(trail) => is_possible(run)
      and (branches_off(run, choices_of(trail.steps()))
        or (trail.is_banned
          and depth <= trail.steps().size
          and choices_of(trail.steps()).is_prefix_of(run)))
    :fork(_) | :folded(_) => run.size > 0
      and run[0].weights == @offer()
      and @allows(run[0].option)
      and @child_at(run[0].option).can_draw_once_lifted(run[1..], max(depth - 1, 0))
  }
}

// Whether any lift would leave the same runs in both.
pub spec fn Node.has_the_bans_of(self, other: Node) -> Bool {
  opaque

  every run: List<Choice> {
    every depth: Size {
      @can_draw_once_lifted(run, depth) == other.can_draw_once_lifted(run, depth)
    }
  }
}

// Whether this is `before` with a ban of `prefix`. Only a lift of that or of a shorter one brings
// its runs back, and no other run is affected.
pub spec fn Node.has_banned(self, before: Node, prefix: [Int]) -> Bool {
  opaque

  every run: List<Choice> {
    every depth: Size {
      @can_draw_once_lifted(run, depth)
        == (before.can_draw_once_lifted(run, depth)
          and (depth <= prefix.size or not prefix.is_prefix_of(options_of(run))))
    }
  }
}

// Whether this is `before` without the bans that start with `prefix`, and with all of its others.
pub spec fn Node.has_lifted(self, before: Node, prefix: [Int]) -> Bool {
  opaque

  every run: List<Choice> {
    every depth: Size {
      @can_draw_once_lifted(run, depth)
        == before.can_draw_once_lifted(run, shortest_lift(run, depth, prefix))
    }
  }
}

// Two lifts along a run do the same as the shorter one.
pub spec fn shortest_lift(run: [Choice], depth: Int, prefix: [Int]) -> Int {
  if prefix.is_prefix_of(options_of(run)) { min(depth, prefix.size) } else { depth }
}

// Whether no lift would leave it a run that the same lift wouldn't leave in `before`.
pub spec fn Node.has_no_more_than(self, before: Node) -> Bool {
  opaque

  every run: List<Choice> {
    every depth: Size {
      if @can_draw_once_lifted(run, depth) { before.can_draw_once_lifted(run, depth) }
    }
  }
}

// Whether no run starts with `prefix`, even after a lift of something longer.
pub spec fn Node.keeps_out(self, prefix: [Int]) -> Bool {
  opaque

  every run: List<Choice> {
    if prefix.is_prefix_of(options_of(run)) { not @can_draw_once_lifted(run, prefix.size + 1) }
  }
}

// A lift takes no run away, and brings none back unless there's a ban for it to lift.
pub proof fn lifts_only_undo_bans(node: Node, run: [Choice], depth: Int) {
  decreases (run.size, if node is :banned(_) { 1 } else { 0 })
  claim if node.can_draw(run) { node.can_draw_once_lifted(run, depth) }
  claim if node.liftable_ratio().top == 0 or depth > run.size {
    node.can_draw_once_lifted(run, depth) == node.can_draw(run)
  }

  if node is :banned(ban) and node.liftable_ratio().top == 0 {
    lifts_only_undo_bans(ban.under, run, 0)
    runs_are_open(ban.under, run)
  }

  if run.size > 0 and node.allows(run[0].option) {
    lifts_only_undo_bans(node.child_at(run[0].option), run[1..], max(depth - 1, 0))
    a_fork_is_liftable_if_its_child_is(node, run[0].option)
  }
}

proof fn a_fork_is_liftable_if_its_child_is(node: Node, option: Int) {
  require node.allows(option)
  claim if node.child_at(option).liftable_ratio().top > 0 { node.liftable_ratio().top > 0 }

  counts = node.liftable_counts()
  prove every other in 0..counts.size {
    counts[other] >= 0
      and (counts[other] > 0)
        == (node.offer()[other] > 0 and node.child_at(other).liftable_ratio().top > 0)
  } by {
    share = over(node.offer()[other], node.offer().sum())
    liftable_tickets_are_shares(node, other)
    equal_signs(
      over(counts[other], node.left().bottom),
      share.times(node.child_at(other).liftable_ratio()),
    )
  }
}

proof fn forks_have_the_same_bans(a: Node, b: Node) {
  require a.is_fork(), b.is_fork(), a.offer() == b.offer()
  require every option in 0..a.offer().size {
    a.child_at(option).has_the_bans_of(b.child_at(option))
  }

  claim a.has_the_bans_of(b)
}

// Whether this is a fork with one of its children replaced.
pub spec fn Node.replaces(self, before: Fork, option: Int, child: Node) -> Bool {
  before.weights.allows(option)
    and self is :fork(fork)
    and fork.weights == before.weights
    and identical(fork.child_list, before.child_list.with_item_at(option, child))
}

pub proof fn a_ban_keeps_out_its_prefix(after: Node, before: Node, prefix: [Int]) {
  require prefix.size <= Size.max_items()
  claim if after.has_banned(before, prefix) {
    after.has_no_more_than(before) and after.keeps_out(prefix)
  }
}
