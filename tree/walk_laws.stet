// What follows from a Walk's claims. Nothing here is compiled.
part of walk

// Whether this walk is `before` with one more step.
pub spec fn Walk.has_stepped(self, before: Walk, offered: [Int], option: Int) -> Bool {
  identical(@root, before.root)
    and @steps.last() is some(step)
    and @steps == before.steps + [step]
    and step.weights.values == offered
    and step.option == option
}

// Whether this walk is `before`, apart from what it has added to its catalog.
pub spec fn Walk.has_stayed(self, before: Walk) -> Bool {
  identical(@root, before.root)
    and identical(@steps, before.steps)
    and identical(@passed, before.passed)
    and identical(@ahead, before.ahead)
}

// The chance that fair raffles take the walk's steps from `depth` on. At a fork that's the option's
// part of the tickets, and beyond the forks it's its part of the weights.
pub spec fn Walk.chance_now(self, depth: Int) -> Ratio {
  decreases @passed.size - depth
  claim result.bottom > 0

  if not 0 <= depth < @passed.size { return chance_of(@steps[@passed.size..]) }
  odds = @passed[depth].odds
  over(odds.left_in(@steps[depth].option).top, odds.left().top).times(@chance_now(depth + 1))
}

// The tickets that an option holds in the walk's next choice.
pub spec fn Walk.tickets_for(self, offered: [Int], option: Int) -> Tickets {
  if @ahead is some(fork) { fork.odds.tickets_of(option) } else { dealt(offered, option) }
}

spec fn Walk.chance_of_next(self, step: Step) -> Ratio {
  @tickets_for(step.weights.values, step.option).chance()
}

proof fn a_step_multiplies_the_chance(before: Walk, after: Walk, step: Step, depth: Int) {
  require after.steps == before.steps + [step], 0 <= depth <= before.passed.size
  require identical(
    after.passed,
    before.passed + if before.ahead is some(fork) { [fork] } else { [] },
  )
  decreases before.passed.size - depth
  claim after.chance_now(depth) == before.chance_now(depth).times(before.chance_of_next(step))

  if depth < before.passed.size {
    a_step_multiplies_the_chance(before, after, step, depth + 1)
  } else if before.ahead is none {
    a_step_multiplies_the_product(before.steps[depth..], step)
  }
}

proof fn a_step_multiplies_the_product(steps: [Step], step: Step) {
  claim chance_of(steps + [step]) == chance_of(steps).times(step.weights.share(step.option))

  if steps.size > 0 {
    prove (steps + [step])[1..] == steps[1..] + [step]
    a_step_multiplies_the_product(steps[1..], step)
  }
}

// The chance of drawing a path is its original probability, divided by all that remains. The
// divisor is the same for every path, so they keep their odds against each other.
pub proof fn odds_are_kept(walk: Walk) {
  require walk.ahead is none
  claim walk.chance_now(0).times(walk.root.left()).equals(chance_of(walk.steps))

  start = node_at(walk.passed, walk.ahead, 0).left()
  odds_are_kept_from(walk, 0)
  equal_products(walk.chance_now(0), walk.root.left(), start)
}

proof fn odds_are_kept_from(walk: Walk, depth: Int) {
  require walk.ahead is none, 0 <= depth <= walk.passed.size
  decreases walk.passed.size - depth
  claim walk.chance_now(depth)
    .times(node_at(walk.passed, none, depth).left())
    .equals(chance_of(walk.steps[depth..]))

  if depth < walk.passed.size {
    (fork, option) = (walk.passed[depth], walk.steps[depth].option)
    (share, held) = (fork.weights.share(option), fork.odds.left_in(option))
    (child, next) = (fork.child_list[option].left(), node_at(walk.passed, none, depth + 1).left())
    odds_are_kept_from(walk, depth + 1)
    equal_products(share, child, next)
    tickets_cancel(
      held,
      fork.odds.left(),
      share,
      next,
      walk.chance_now(depth + 1),
      chance_of(walk.steps[depth + 1..]),
    )
  }
}

// The algebra of one fork. `held` of its `total` is in the option, which leads to `next`. From
// there on, the path has the chance `now`, and had the chance `original`.
proof fn tickets_cancel(
  held: Ratio,
  total: Ratio,
  share: Ratio,
  next: Ratio,
  now: Ratio,
  original: Ratio,
) {
  require total.top > 0, held.bottom == total.bottom, share.bottom > 0, now.bottom > 0
  require held.equals(share.times(next)), now.times(next).equals(original)
  claim over(held.top, total.top).times(now).times(total).equals(share.times(original))

  // The total cancels out, which leaves `now` times `held`.
  equals_is_transitive(now.times(held), share.times(now.times(next)), share.times(original))
}

// A proof's lists have no limits, but `is_like` only speaks of those that code could hold. The
// lemmas below state those limits, since a program that imports the package can't prove them
// otherwise.

// A run that can be drawn is never turned away. A walk that has followed it so far expects its next
// weights and has tickets for its next option, or else may end where it does.
pub proof fn runs_can_be_followed(walk: Walk, run: List<Choice>) {
  require run.size <= Size.max_items()
  require walk.root.can_draw(run), choices_of(walk.steps).is_prefix_of(run)
  claim if run.get(walk.steps.size) is some(next) {
    walk.can_follow(next)
  } else {
    walk.ahead is none
  }

  depth = walk.steps.size
  runs_go_on(walk, run, depth)
  if walk.ahead is some(fork) {
    runs_are_open(fork.child_list[run[depth].option], run[depth + 1..])
    prove fork.has_left(run[depth].option)
  }
}

proof fn runs_go_on(walk: Walk, run: List<Choice>, depth: Int) {
  require run.size <= Size.max_items()
  require 0 <= depth <= walk.steps.size, depth <= run.size
  require walk.root.can_draw(run), every at in 0..depth { run[at].option == walk.steps[at].option }
  claim node_at(walk.passed, walk.ahead, depth).can_draw(run[depth..])

  if depth > 0 { runs_go_on(walk, run, depth - 1) }
}

// And a walk can only end as one of those runs.
pub proof fn a_finished_walk_can_be_drawn(walk: Walk, run: List<Choice>, depth: Int) {
  require run.size <= Size.max_items()
  require 0 <= depth <= walk.steps.size
  decreases walk.steps.size - depth
  claim if walk.ahead is none and run == choices_of(walk.steps) {
    node_at(walk.passed, none, depth).can_draw(run[depth..])
  }

  if depth < walk.steps.size and walk.ahead is none and run == choices_of(walk.steps) {
    a_finished_walk_can_be_drawn(walk, run, depth + 1)
    if depth < walk.passed.size {
      child = walk.passed[depth].child_list[walk.steps[depth].option]
      prove child.can_draw(run[depth + 1..])
    }
  }
}

// If the tree knew the weights of all of a walk's steps, each of its runs either starts with those
// steps or branches off from them.
pub proof fn runs_follow_or_branch_off(walk: Walk, run: List<Choice>, depth: Int) {
  require run.size <= Size.max_items()
  require 0 <= depth <= walk.steps.size
  decreases walk.steps.size - depth
  claim if walk.has_only_known_steps() and node_at(walk.passed, walk.ahead, depth).can_draw(run) {
    branches_off(run, choices_of(walk.steps[depth..]))
      == not path_of(walk.steps[depth..]).is_prefix_of(options_of(run))
  }

  if depth < walk.passed.size and run.size > 0 {
    runs_follow_or_branch_off(walk, run[1..], depth + 1)
    prove node_at(walk.passed, walk.ahead, depth + 1)
      .has_the_runs_of(walk.passed[depth].child_list[walk.steps[depth].option])
    prove choices_of(walk.steps[depth..])[1..] == choices_of(walk.steps[depth + 1..])
    prove path_of(walk.steps[depth..])
      == [walk.steps[depth].option] + path_of(walk.steps[depth + 1..])
    prove options_of(run) == [run[0].option] + options_of(run[1..])
  }
}

// The same goes for the runs that a lift would bring back.
proof fn lifted_runs_follow_or_branch_off(walk: Walk, run: List<Choice>, lifted: Int, depth: Int) {
  require run.size <= Size.max_items(), 0 <= lifted <= Size.largest()
  require 0 <= depth <= walk.steps.size, walk.has_only_known_steps()
  decreases walk.steps.size - depth

  spec choices = choices_of(walk.steps[depth..])
  claim if node_at(walk.passed, walk.ahead, depth).can_draw_once_lifted(run, lifted) {
    branches_off(run, choices) or choices.is_prefix_of(run)
  }

  if depth < walk.passed.size and run.size > 0 {
    lifted_runs_follow_or_branch_off(walk, run[1..], max(lifted - 1, 0), depth + 1)
    prove choices == [walk.steps[depth].choice()] + choices_of(walk.steps[depth + 1..])
  }
}

// So banning such a walk's choices is just the same as banning its options.
pub proof fn a_known_walk_bans_its_path(walk: Walk, closing: Closing) {
  require walk.has_only_known_steps(), closing.is_ban
  require closing.keeps_the_bans(walk.root, choices_of(walk.steps))
  claim closing.node.has_banned(walk.root, path_of(walk.steps))

  choices = choices_of(walk.steps)
  prove options_of(choices) == path_of(walk.steps)
  prove every run: List<Choice> {
    every depth: Size {
      if walk.root.can_draw_once_lifted(run, depth) {
        branches_off(run, choices) == not path_of(walk.steps).is_prefix_of(options_of(run))
          and (branches_off(run, choices) or choices.is_prefix_of(run))
      }
    }
  } by {
    lifted_runs_follow_or_branch_off(walk, run, depth, 0)
    branching_off_is_agreeing(run, choices)
  }
}

pub spec fn Walk.has_only_known_steps(self) -> Bool { @passed.size == @steps.size }

proof fn closes_a_like_node(closing: Closing, node: Node, like: Node, choices: [Choice]) {
  require closing.closes(node, choices), node.is_like(like)
  claim closing.closes(like, choices)

  lost = closing.lost.ratio()
  equal_differences(node.left(), lost, like.left(), lost)

  added = liftable_part(lost, closing.is_ban)
  equals_is_transitive(
    closing.node.liftable_ratio(),
    node.liftable_ratio().plus(added),
    like.liftable_ratio().plus(added),
  )
}
