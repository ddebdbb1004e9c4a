// One run's way down the tree. It passes through forks that earlier runs left, and then goes on
// into unexplored choices. The tree only learns of it when it's closed.
part walk_laws

import ../numbers/bits { Bits }
import ../numbers/ratio { Ratio, equal_differences, equal_products, equals_is_transitive, over }
import ../numbers/fraction { Fraction }
import ../numbers/raffle { Tickets, dealt, has_won }
import ../numbers/weights { Weights }
import ./catalog { Catalog }
import ./choice { Choice, branches_off, branching_off_is_agreeing, options_of }
import ./closing { Closing }
import ./node { Fork, Node, liftable_part, node_of, runs_are_open }
import ./problem { Mismatch, Offer, Problem }
import ./trail { Step, chance_of, choices_of, path_of }

pub type Walk {
  pub readonly root: ProofOnly<Node>,
  pub readonly steps: List<Step>,
  passed: List<Frozen<Fork>>,  // The fork at each of the first steps.
  pub readonly ahead: Frozen<Fork>?,  // This is none once the walk is somewhere unexplored.
  catalog: Catalog,  // The walk's own copy, to which it adds the offers that are new.
}
  claim @passed.size <= @steps.size and (@ahead is none or @passed.size == @steps.size)
  // A walk never gets to a place where no path remains.
  claim node_of(@ahead).left().top > 0 and every fork in @passed { fork.odds.left().top > 0 }
  // It starts at the root, and each step leads from a fork to its child.
  claim node_at(@passed, @ahead, 0).is_like(@root)
  claim every at, fork in @passed { leads_to(fork, @steps[at], node_at(@passed, @ahead, at + 1)) }

spec fn node_at(passed: [Frozen<Fork>], ahead: Frozen<Fork>?, depth: Int) -> Node {
  if 0 <= depth < passed.size { :fork(passed[depth]) } else { node_of(ahead) }
}

spec fn leads_to(fork: Fork, step: Step, next: Node) -> Bool {
  step.weights == fork.weights and next.is_like(fork.child_list[step.option])
}

// Returns none if no path remains.
pub fn Walk.from(root: Node, take catalog: Catalog) -> Walk? {
  claim (result is none) == (root.left().top == 0)
  claim if result is some(walk) { identical(walk.root, root) and walk.steps.is_empty() }

  if root.is_exhausted() { return none }
  Walk { root: proof_only(root), steps: [], passed: [], ahead: root.next_fork(), catalog }
}

pub fn Walk.into_catalog(take self) -> Catalog { take @catalog }

pub fn Walk.path(self) -> List<Int> {
  claim result == path_of(@steps)

  @steps.map(step => step.option)
}

// Whether these weights may be offered for the next choice.
pub spec fn Walk.accepts(self, offered: [Int]) -> Bool {
  if @ahead is some(fork) { return offered == fork.weights.values }
  offered.all(weight => weight >= 0) and offered.sum() > 0
}

// Whether it accepts a choice's weights, and the option has some chance.
pub spec fn Walk.can_follow(self, next: Choice) -> Bool {
  @accepts(next.weights) and @tickets_for(next.weights, next.option).count > 0
}

// Checks the weights that are offered for the next choice.
fn Walk.accept(edit self, offered: [Int]) -> Frozen<Weights> fails Problem {
  claim @has_stayed(old self)
  claim if succeeds { result.values == offered }
  claim if @ahead is some(fork) {
    if offered == fork.weights.values {
      succeeds and result == fork.weights
    } else {
      fails :different_weights(_)
    }
  } else {
    succeeds == (offered.all(weight => weight >= 0) and offered.sum() > 0)
  }

  if @known_weights(offered) is some(weights) { return weights }

  // A loop often makes the same offer many times, and its steps can share one copy.
  if @steps.last() is some(last) and offered == last.weights.values { return last.weights }
  @catalog.weights_of(offered) else fail :bad_weights(Offer { after: @path(), weights: offered })
}

// Returns the next choice's weights if the tree has them, and fails if others are offered.
inline fn Walk.known_weights(self, offered: [Int]) -> Frozen<Weights>? fails Problem {
  fork = try @ahead
  expected = fork.weights.values
  if offered != expected {
    fail :different_weights(Mismatch { after: @path(), expected, offered })
  }

  fork.weights
}

// Takes a random option, with odds in proportion to the probability that remains in each.
pub fn Walk.choose(edit self, offered: [Int], edit bits: any Bits) -> Int fails Problem {
  claim if succeeds { @has_stepped(old self, offered, result) } else { @has_stayed(old self) }
  claim succeeds == (old self).accepts(offered)

  // The option is the one that holds the random number, and `chance_now` counts just that chance.
  claim if succeeds { has_won((old self).tickets_for(offered, result)) }
  claim if succeeds {
    @chance_now(0)
      == (old self).chance_now(0).times((old self).tickets_for(offered, result).chance())
  }

  weights = @accept(offered)
  option = if @ahead is some(fork) { fork.pick(edit bits) } else { weights.pick(edit bits) }
  @advance(Step(weights, option))
  option
}

// Takes the given option. Returns false, and stays where it is, if no path remains that way.
pub fn Walk.follow(edit self, offered: [Int], option: Int) -> Bool fails Problem {
  claim if succeeds and result {
    @has_stepped(old self, offered, option)
  } else {
    @has_stayed(old self)
  }

  claim if succeeds and old @ahead is some(fork) { result == fork.has_left(option) }
  claim (succeeds and result) == (old self).can_follow(Choice { weights: offered, option })

  weights = @accept(offered)
  if not 0 <= option < offered.size { fail :no_such_choice(@path() + [option]) }
  @advance_if_open(weights, option)
}

// The same, for a step of another walk, whose weights this one can share.
fn Walk.retake(edit self, step: Step) -> Bool fails Problem {
  claim if succeeds and result {
    @has_stepped(old self, step.weights.values, step.option)
  } else {
    identical(self, old self)
  }

  claim (succeeds and result) == (old self).can_follow(step.choice())

  @advance_if_open(@known_weights(step.weights.values) else step.weights, step.option)
}

// Takes an option that's known to have a path left, at a choice that's known too.
pub fn Walk.follow_known(edit self, option: Int) {
  claim old @ahead is some(fork) and @has_stepped(old self, fork.weights.values, option)
  claim @has_only_known_steps()

  weights = @ahead?.weights else panic("the choice is known")
  if not @advance_if_open(weights, option) { panic("the option has a path left") }
}

// The three calls above differ only in where they get the weights, and all end here.
inline fn Walk.advance_if_open(edit self, take weights: Frozen<Weights>, option: Int) -> Bool {
  proved require if @ahead is some(fork) { weights == fork.weights }

  is_open = if @ahead is some(fork) { fork.can_take(option) } else { weights.allows(option) }
  if is_open { @advance(Step(weights, option)) }
  is_open
}

fn Walk.advance(edit self, take step: Step) {
  proved require if @ahead is some(fork) {
    step.weights == fork.weights and fork.has_left(step.option)
  }

  claim @steps == old @steps + [old step] and identical(@root, old @root)
  claim @chance_now(0) == (old self).chance_now(0).times((old self).chance_of_next(old step)) by {
    a_step_multiplies_the_chance(old self, self, old step, 0)
  }

  if @ahead.take() is some(fork) {
    @ahead = fork.child(step.option).next_fork()
    @passed.push(fork)
  }

  @steps.push(step)
}

// Makes the same choices again, from `root`. A sampler can't trust the walk that a run ends with,
// since a procedure can swap its Run for that of another sampler.
pub fn Walk.retraced(take self, root: Node) -> Walk fails Problem {
  spec choices = choices_of(old @steps)
  claim if succeeds {
    identical(result.root, root) and choices_of(result.steps) == choices
  }

  // A run that can be drawn always fits.
  claim every whole: List<Choice> {
    if whole == choices and root.can_draw(whole) { succeeds and result.ahead is none }
  }

  steps = take @steps
  var walk = Walk.from(root, take @catalog) else panic("a run only starts if a path remains")
  walk.steps.reserve(steps.size)
  for at, step in steps {
    invariant identical(walk.root, root) and choices_of(walk.steps) == choices[..at]
    invariant path_of(walk.steps) == path_of(steps)[..at]

    prove every whole: List<Choice> {
      if whole == choices and root.can_draw(whole) { walk.can_follow(step.choice()) }
    } by {
      runs_can_be_followed(walk, whole)
    }

    if not walk.retake(step) { fail :swapped_run }
  }

  prove every whole: List<Choice> {
    if whole == choices and root.can_draw(whole) { walk.ahead is none }
  } by {
    runs_can_be_followed(walk, whole)
  }

  walk
}

// Checks that a path may end here.
pub fn Walk.check_end(self) fails Problem {
  claim fails == (@ahead is not none)
  claim every run: List<Choice> {
    if run == choices_of(@steps) { succeeds == @root.can_draw(run) }
  } by {
    a_finished_walk_can_be_drawn(self, run, 0)
    if @root.can_draw(run) { runs_can_be_followed(self, run) }
  }

  fork = @ahead else return
  fail :finished_early(Offer { after: @path(), weights: fork.weights.values })
}

// Returns the tree without the paths that start as this walk did. Only a ban may end at a fork.
pub fn Walk.close(self, is_ban: Bool = false) -> Closing {
  require is_ban or @ahead is none
  claim result.closes(@root, choices_of(@steps)) and result.is_ban == is_ban
  claim result.lost.ratio() == chance_of(@steps).times(node_of(@ahead).left())

  closing = if @ahead is some(fork) {
    Closing.of_fork(fork)
  } else {
    Closing.of_new_steps(@steps[@passed.size..], is_ban)
  }

  @carry_up(closing, proof_only([]))
}

// Returns the tree once it knows that this walk's next option has a weight of 0.
pub fn Walk.close_weightless(edit self, next: Choice) -> Node {
  require @ahead is none
  claim Closing { node: result, lost: Fraction(0) }.closes(@root, choices_of(@steps) + [next])

  weights = @catalog.weights_of(next.weights) else panic("the weights were accepted")
  closing = Closing.of_weightless(@steps[@passed.size..], weights, next.option)
  top = @carry_up(closing, proof_only([next]))
  prove top.node.left().equals(@root.left()) by {
    equals_is_transitive(top.node.left(), @root.left().minus(top.lost.ratio()), @root.left())
  }

  top.node
}

// Carries a change up through the forks that were passed. The prefix that it closes is the walk's
// steps, and then `beyond`.
fn Walk.carry_up(self, take closing: Closing, beyond: ProofOnly<List<Choice>>) -> Closing {
  proved require closing.closes(node_of(@ahead), choices_of(@steps[@passed.size..]) + beyond)

  spec loses_all_ahead =
    (old closing).lost.ratio() == chance_of(@steps[@passed.size..]).times(node_of(@ahead).left())
  claim result.closes(@root, choices_of(@steps) + beyond) and result.is_ban == (old closing).is_ban
  claim if loses_all_ahead {
    result.lost.ratio() == chance_of(@steps).times(node_of(@ahead).left())
  }

  claim if (old closing).lost.is_zero() { result.lost.is_zero() }

  for at, fork in reverse @passed {
    // The node at this depth has lost the rest of the path.
    invariant closing.closes(node_at(@passed, @ahead, at), choices_of(@steps[at..]) + beyond)
    invariant if loses_all_ahead {
      closing.lost.ratio() == chance_of(@steps[at..]).times(node_of(@ahead).left())
    }

    option = @steps[at].option
    spec below = choices_of(@steps[at + 1..]) + beyond
    proof closes_a_like_node(
      closing,
      node_at(@passed, @ahead, at + 1),
      fork.child_list[option],
      below,
    )
    prove choices_of(@steps[at..]) + beyond
      == [Choice { weights: fork.weights.values, option }] + below
    prove chance_of(@steps[at..]) == fork.weights.share(option).times(chance_of(@steps[at + 1..]))
    closing = closing.up_to(fork, option, proof_only(below))
  }

  closing
}
