// Why a survey refuses a prefix. Nothing here is compiled.
part of survey

// Whether each run that starts with `prefix` could, for all that a node knows, have ended after
// `depth` choices.
pub spec fn may_end(node: Node, prefix: [Int], depth: Int) -> Bool {
  opaque

  0 <= depth <= prefix.size and every run: List<Choice> {
    if node.can_draw(run) and prefix.is_prefix_of(options_of(run)) { node.can_draw(run[..depth]) }
  }
}

proof fn may_end_further_down(node: Node, prefix: [Int]) {
  require node.is_fork(), prefix.size > 0
  claim every depth: Size {
    if may_end(node.child_at(prefix[0]), prefix[1..], depth) { may_end(node, prefix, depth + 1) }
  }
}

proof fn certain_steps_leave_nothing(steps: [Step]) {
  claim if steps.all(step => step.is_certain()) { chance_of(steps).top == chance_of(steps).bottom }

  if steps.size > 0 { certain_steps_leave_nothing(steps[1..]) }
}

proof fn may_end_beside(trail: Frozen<Trail>, prefix: [Int], shared: Int) {
  require 0 <= shared < trail.steps().size, shared < prefix.size
  require trail.steps()[shared].option != prefix[shared]
  claim may_end(:trail(trail), prefix, shared + 1)

  prove every run: List<Choice> {
    if Node.trail(trail).can_draw(run) and prefix.is_prefix_of(options_of(run)) {
      Node.trail(trail).can_draw(run[..shared + 1])
    }
  } by {
    the_start_of_a_run(run, choices_of(trail.steps()), shared)
  }
}

// The start of a possible run is possible, and has branched off once it takes another option.
proof fn the_start_of_a_run(run: [Choice], other: [Choice], last: Int) {
  require 0 <= last < run.size, last < other.size, run[last].option != other[last].option
  claim if is_possible(run) { is_possible(run[..last + 1]) }
  claim if branches_off(run, other) { branches_off(run[..last + 1], other) }

  if last > 0 { the_start_of_a_run(run[1..], other[1..], last - 1) }
}
