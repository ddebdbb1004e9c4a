// Closing a prefix removes every path that starts with it, whether a run finished there or it was
// banned. The change starts at the prefix's end, and is carried up to the root a fork at a time.
import ../numbers/fraction { Fraction }
import ../numbers/ratio { equal_products, equals_is_transitive, over, rearrange }
import ../numbers/weights { Weights }
import ./choice { Choice, branches_off, is_possible, options_of }
import ./node { Ban, Fork, Node, liftable_part, is_open_beside }
import ./trail { Step, Trail, chance_of, choices_of, path_of, steps_match_their_choices }

// A node after a prefix below it was closed, and the share of its probability that this took.
pub data Closing { node: Node, lost: Fraction, is_ban: Bool = false }

// Whether this comes from closing a prefix in `before`. The prefix was open, the paths that start
// with it are gone, no other has come back or gone, and `lost` is just what was lost.
pub spec fn Closing.closes(self, before: Node, choices: [Choice]) -> Bool {
  prefix = options_of(choices)

  // A proof's lists have no limits. This `every` keeps to those that `is_like` speaks of.
  (every path: List<Int> { path != prefix or before.is_open(path) })
    and @node.has_dropped(before, prefix)
    and @node.has_kept(before, choices)
    and @node.left().equals(before.left().minus(@lost.ratio()))
    and @keeps_the_bans(before, choices)
    and @tracks_what_is_liftable(before)
}

// Whether what it closed can come back just if it's a ban, and then only by a lift of its own
// prefix or a shorter one. Lifts do the same as before to every other run.
pub spec fn Closing.keeps_the_bans(self, before: Node, choices: [Choice]) -> Bool {
  opaque

  every run: List<Choice> {
    every depth: Size {
      @node.can_draw_once_lifted(run, depth)
        == (before.can_draw_once_lifted(run, depth)
          and (branches_off(run, choices)
            or (@is_ban and depth <= choices.size and choices.is_prefix_of(run))))
    }
  }
}

// Whether the loss was added to what's liftable if this is a ban, and otherwise that's unchanged.
pub spec fn Closing.tracks_what_is_liftable(self, before: Node) -> Bool {
  opaque

  @node.liftable_ratio().equals(before.liftable_ratio().plus(liftable_part(@lost.ratio(), @is_ban)))
}

// Bans a fork, with all that's left in it.
pub fn Closing.of_fork(fork: Frozen<Fork>) -> Closing {
  require not fork.odds.total.is_zero()
  claim result.closes(:fork(fork), []) and result.lost.ratio() == fork.odds.left()
  claim result.is_ban

  Closing { node: :banned(Frozen.of(Ban(:fork(fork)))), lost: fork.odds.remaining(), is_ban: true }
}

// Closes the end of some steps that start at an unexplored node.
pub fn Closing.of_new_steps(steps: [Step], is_ban: Bool = false) -> Closing {
  claim result.closes(:unexplored, choices_of(steps)) and result.lost.ratio() == chance_of(steps)
  claim result.is_ban == is_ban

  trail = Frozen.of(Trail(steps, is_ban))
  proof steps_match_their_choices(steps)
  prove every path: List<Int> {
    if path_of(steps).is_prefix_of(path) { not is_open_beside(steps, path) }
  } by {
    trail_closes_its_path(steps, path)
  }

  Closing { node: Node.trail(trail).pruned(), lost: trail.probability, is_ban }
}

// Closes an option whose weight is 0, after some steps that start at an unexplored node. Nothing is
// lost, but the weights are kept, so that a later run can't give that option one.
pub fn Closing.of_weightless(steps: [Step], weights: Frozen<Weights>, option: Int) -> Closing {
  require not weights.allows(option)

  spec last = Choice { weights: weights.values, option }
  claim result.closes(:unexplored, choices_of(steps) + [last]) and result.lost.is_zero()
  claim not result.is_ban

  end = Frozen.of(Fork.untouched(weights))
  proof an_untouched_fork_closes_what_has_no_weight(end, option)
  var node = Node.fork(end)
  for at, step in reverse steps {
    invariant Closing { node, lost: Fraction(0) }.closes(
      :unexplored,
      choices_of(steps[at..]) + [last],
    )

    fork = Frozen.of(Fork.untouched(step.weights))
    spec below = choices_of(steps[at + 1..]) + [last]
    closing = Closing { node, lost: Fraction(0) }.up_to(fork, step.option, proof_only(below))

    // This step is kept only for importers, whose proofs may need it.
    prove choices_of(steps[at..]) + [last] == [step.choice()] + below
    proof closes_what_was_unexplored(closing, fork, [step.choice()] + below)
    node = closing.node
  }

  Closing { node, lost: Fraction(0) }
}

// Carries the change from a fork's child up to the fork.
internal fn Closing.up_to(
  take self,
  fork: Frozen<Fork>,
  option: Int,
  below: ProofOnly<List<Choice>>,
) -> Closing {
  proved require fork.weights.allows(option) and fork.odds.left().top > 0
  proved require @closes(fork.child_list[option], below)

  spec choices = [Choice { weights: fork.weights.values, option }] + below
  claim result.closes(:fork(fork), choices) and result.is_ban == (old self).is_ban
  claim result.lost.ratio() == fork.weights.share(option).times((old self).lost.ratio())

  spec child = @node
  lost = fork.weights.probability(option).mul(@lost)
  proof equal_products(
    fork.weights.share(option),
    @lost.ratio(),
    fork.child_list[option].left().minus(child.left()),
  )
  spec (had, added) =
    (fork.child_list[option].liftable_ratio(), liftable_part(@lost.ratio(), @is_ban))
  proof rearrange(had, added, child.liftable_ratio())
  proof equal_products(fork.weights.share(option), added, child.liftable_ratio().minus(had))
  changed = Frozen.of(fork.with_child(option, take @node, lost, @is_ban))
  prove options_of(choices) == [option] + options_of(below)
  prove Node.fork(changed).has_dropped(:fork(fork), [option] + options_of(below))
  proof a_fork_keeps_its_other_runs(fork, changed, option, below)

  spec unpruned = Closing { node: :fork(changed), lost, is_ban: (old self).is_ban }
  prove unpruned.tracks_what_is_liftable(:fork(fork))
  proof a_fork_keeps_its_other_bans(unpruned, fork, option, old self, below)
  node = Node.fork(changed).pruned()
  proof a_like_node_closes_alike(unpruned, node, :fork(fork), choices)
  Closing { node, lost, is_ban: @is_ban }
}

proof fn a_like_node_closes_alike(closing: Closing, like: Node, before: Node, choices: [Choice]) {
  require closing.closes(before, choices), like.is_like(closing.node)
  claim Closing { ..closing, node: like }.closes(before, choices)

  (lost, node) = (closing.lost.ratio(), closing.node)
  equals_is_transitive(like.left(), node.left(), before.left().minus(lost))
  equals_is_transitive(
    like.liftable_ratio(),
    node.liftable_ratio(),
    before.liftable_ratio().plus(liftable_part(lost, closing.is_ban)),
  )
}

// Whatever a closing closes stays closed after a lift of anything longer.
pub proof fn a_closing_keeps_out_its_prefix(
  closing: Closing,
  before: Node,
  choices: [Choice],
  prefix: [Int],
) {
  require prefix.size <= Size.max_items()
  claim if closing.keeps_the_bans(before, choices) { closing.node.has_no_more_than(before) }
  claim if closing.keeps_the_bans(before, choices) and options_of(choices).is_prefix_of(prefix) {
    closing.node.keeps_out(prefix)
  }

  prove every run: List<Choice> {
    if branches_off(run, choices) { not options_of(choices).is_prefix_of(options_of(run)) }
  }
}

proof fn trail_closes_its_path(steps: [Step], path: [Int]) {
  claim if path_of(steps).is_prefix_of(path) { not is_open_beside(steps, path) }

  if steps.size > 0 and path.size > 0 { trail_closes_its_path(steps[1..], path[1..]) }
}

proof fn a_fork_keeps_its_other_runs(
  before: Frozen<Fork>,
  after: Frozen<Fork>,
  option: Int,
  below: [Choice],
) {
  require after.weights == before.weights, before.weights.allows(option)
  require identical(
    after.child_list,
    before.child_list.with_item_at(option, after.child_list[option]),
  )
  require after.child_list[option].has_kept(before.child_list[option], below)

  spec choices = [Choice { weights: before.weights.values, option }] + below
  claim Node.fork(after).has_kept(:fork(before), choices)
}

proof fn a_fork_keeps_its_other_bans(
  above: Closing,
  fork: Frozen<Fork>,
  option: Int,
  closing: Closing,
  below: [Choice],
) {
  require above.node.replaces(fork, option, closing.node), above.is_ban == closing.is_ban
  require closing.keeps_the_bans(fork.child_list[option], below)

  spec first = Choice { weights: fork.weights.values, option }
  claim above.keeps_the_bans(:fork(fork), [first] + below)

  prove every run: List<Choice> {
    ([first] + below).is_prefix_of(run) == (run.first() == first and below.is_prefix_of(run[1..]))
  }
}

spec fn is_untouched(fork: Fork) -> Bool {
  fork.odds.left().equals(over(1, 1))
    and fork.odds.liftable_total.is_zero()
    and every child in fork.child_list { child is :unexplored }
}

proof fn an_untouched_fork_closes_what_has_no_weight(fork: Frozen<Fork>, option: Int) {
  require is_untouched(fork), not fork.weights.allows(option)

  spec last = Choice { weights: fork.weights.values, option }
  claim Closing { node: :fork(fork), lost: Fraction(0) }.closes(:unexplored, [last])
}

proof fn closes_what_was_unexplored(closing: Closing, fork: Frozen<Fork>, choices: [Choice]) {
  require is_untouched(fork), choices.size > 0, choices[0].weights == fork.weights.values
  require closing.closes(:fork(fork), choices), closing.lost.is_zero(), not closing.is_ban
  claim Closing { node: closing.node, lost: Fraction(0) }.closes(:unexplored, choices)

  prove every run: List<Choice> {
    if branches_off(run, choices) {
      Node.fork(fork).can_draw(run) == Node.unexplored.can_draw(run)
    }
  }

  prove every run: List<Choice> {
    every depth: Size {
      if branches_off(run, choices) {
        Node.fork(fork).can_draw_once_lifted(run, depth) == is_possible(run)
      }
    }
  }

  prove Closing { node: closing.node, lost: Fraction(0) }.keeps_the_bans(:unexplored, choices)
  prove closing.node.has_dropped(:unexplored, options_of(choices))
  prove closing.node.left().equals(over(1, 1))
}
