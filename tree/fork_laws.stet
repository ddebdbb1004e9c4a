// What's true of a fork, whether or not it's folded. Nothing here is compiled.
part of node

pub spec fn Node.is_fork(self) -> Bool { self is :fork(_) | :folded(_) }

// A fork's weights.
pub spec fn Node.offer(self) -> [Int] {
  match self {
    :fork(fork) => fork.weights.values
    :folded(folded) => folded.weights.values
    else => []
  }
}

pub spec fn Node.child_at(self, option: Int) -> Node {
  match self {
    :fork(fork) => fork.child_list.get(option) else Node.unexplored
    :folded(folded) => child_in(folded.explored, option)
    else => :unexplored
  }
}

pub spec fn Node.allows(self, option: Int) -> Bool { (@offer().get(option) else 0) > 0 }

// Whether this fork has the very same weights and children as a node.
pub spec fn Fork.is_unfolded(self, node: Node) -> Bool {
  @weights.values == node.offer()
    and every option, child in @child_list { identical(child, node.child_at(option)) }
}

spec fn Node.ticket_counts(self) -> [Int] {
  claim result.size == @offer().size
  claim if @is_fork() { result.sum() == @left().top }

  match self {
    :fork(fork) => fork.odds.counts()
    :folded(folded) => folded.tickets.counts
    else => []
  }
}

proof fn tickets_are_shares(node: Node, option: Int) {
  require 0 <= option < node.offer().size
  claim over(node.ticket_counts()[option], node.left().bottom)
    .equals(over(node.offer()[option], node.offer().sum()).times(node.child_at(option).left()))

  if node is :folded(folded) {
    scaled_tickets_are_shares(
      folded.tickets.counts[option],
      folded.scale.value(),
      folded.weights.share(option),
      child_in(folded.explored, option).left(),
    )
  }
}

spec fn Node.liftable_counts(self) -> [Int] {
  claim result.size == @offer().size
  claim if @is_fork() { over(result.sum(), @left().bottom) == @liftable_ratio() }

  match self {
    :fork(fork) => fork.odds.liftable_counts()
    :folded(folded) => folded.liftable_tickets.counts
    else => []
  }
}

proof fn liftable_tickets_are_shares(node: Node, option: Int) {
  require 0 <= option < node.offer().size
  claim over(node.liftable_counts()[option], node.left().bottom).equals(
    over(node.offer()[option], node.offer().sum()).times(node.child_at(option).liftable_ratio())
  )

  if node is :folded(folded) {
    scaled_tickets_are_shares(
      folded.liftable_tickets.counts[option],
      folded.scale.value(),
      folded.weights.share(option),
      child_in(folded.explored, option).liftable_ratio(),
    )
  }
}

proof fn scaled_tickets_are_shares(count: Int, scale: Int, share: Ratio, left: Ratio) {
  require scale > 0, share.bottom > 0, left.bottom > 0
  claim is_left_of(count, scale * share.top, left)
    == over(count, scale * share.bottom).equals(share.times(left))
}

proof fn a_child_keeps_its_fork_open(node: Node, option: Int) {
  require 0 <= option < node.offer().size, node.offer()[option] > 0
  require node.child_at(option).left().top > 0
  claim node.left().top > 0

  (counts, share) = (node.ticket_counts(), over(node.offer()[option], node.offer().sum()))

  // The option holds a ticket, and no other takes any away from the total.
  prove counts[option] > 0 by {
    tickets_are_shares(node, option)

    // This step is kept only for importers, whose proofs may need it.
    equal_signs(over(counts[option], node.left().bottom), share.times(node.child_at(option).left()))
  }
}

// A fork's tickets follow from its weights, its denominator and its children.
pub proof fn forks_are_alike(a: Node, b: Node) {
  require a.is_fork(), b.is_fork(), a.offer() == b.offer(), a.left().bottom == b.left().bottom
  require every option in 0..a.offer().size { a.child_at(option).is_like(b.child_at(option)) }
  claim a.is_like(b)

  prove every option in 0..a.offer().size {
    a.ticket_counts()[option] == b.ticket_counts()[option]
  } by {
    tickets_are_shares(a, option)
    tickets_are_shares(b, option)
    equal_shares_are_equal_counts(
      over(a.ticket_counts()[option], a.left().bottom),
      over(b.ticket_counts()[option], b.left().bottom),
      over(a.offer()[option], a.offer().sum()),
      a.child_at(option).left(),
      b.child_at(option).left(),
    )
  }

  prove a.ticket_counts() == b.ticket_counts()
  prove a.left() == b.left()

  forks_are_equally_liftable(a, b)
  forks_have_the_same_bans(a, b)
  prove every path: List<Int> { a.is_open(path) == b.is_open(path) }

  prove every run: List<Choice> { a.can_draw(run) == b.can_draw(run) } by {
    if run.size > 0 and 0 <= run[0].option < a.offer().size {
      prove a.child_at(run[0].option).has_the_runs_of(b.child_at(run[0].option))
    }
  }
}

proof fn forks_are_equally_liftable(a: Node, b: Node) {
  require a.is_fork(), b.is_fork(), a.offer() == b.offer(), a.left().bottom == b.left().bottom
  require every option in 0..a.offer().size {
    a.child_at(option).liftable_ratio().equals(b.child_at(option).liftable_ratio())
  }

  claim a.liftable_ratio() == b.liftable_ratio()

  prove every option in 0..a.offer().size {
    a.liftable_counts()[option] == b.liftable_counts()[option]
  } by {
    liftable_tickets_are_shares(a, option)
    liftable_tickets_are_shares(b, option)
    equal_shares_are_equal_counts(
      over(a.liftable_counts()[option], a.left().bottom),
      over(b.liftable_counts()[option], b.left().bottom),
      over(a.offer()[option], a.offer().sum()),
      a.child_at(option).liftable_ratio(),
      b.child_at(option).liftable_ratio(),
    )
  }

  prove a.liftable_counts() == b.liftable_counts()
}

proof fn equal_shares_are_equal_counts(a: Ratio, b: Ratio, share: Ratio, of_a: Ratio, of_b: Ratio) {
  require a.equals(share.times(of_a)), b.equals(share.times(of_b))
  require of_a.equals(of_b), a.bottom == b.bottom
  claim a.top == b.top

  equals_is_transitive(a, share.times(of_a), share.times(of_b))
}

// So a fork's scale leaves each of its children a whole number of tickets.
pub proof fn tickets_are_whole(node: Node, scale: Int, option: Int, left: Ratio) {
  require 0 <= option < node.offer().size, scale * node.offer().sum() == node.left().bottom
  require left.equals(node.child_at(option).left())
  claim scale * node.offer()[option] * left.top % left.bottom == 0

  (count, share) = (node.ticket_counts()[option], over(node.offer()[option], node.offer().sum()))
  was_left = node.child_at(option).left()
  tickets_are_shares(node, option)
  equal_products(share, was_left, left)
  scaled_tickets_are_shares(count, scale, share, left)
}

// And a whole number of liftable ones.
pub proof fn liftable_tickets_are_whole(node: Node, scale: Int, option: Int, liftable: Ratio) {
  require 0 <= option < node.offer().size, scale * node.offer().sum() == node.left().bottom
  require liftable.equals(node.child_at(option).liftable_ratio())
  claim scale * node.offer()[option] * liftable.top % liftable.bottom == 0

  share = over(node.offer()[option], node.offer().sum())
  liftable_tickets_are_shares(node, option)
  equal_products(share, node.child_at(option).liftable_ratio(), liftable)
  scaled_tickets_are_shares(node.liftable_counts()[option], scale, share, liftable)
}
