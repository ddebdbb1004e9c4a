// Finds out whether a ban would take anything. Unlike a walk, it unfolds nothing and does no
// arithmetic, so a ban that's repeated or refused is quick however large the tree's numbers are.
part survey_laws

import ../numbers/weights { Weights }
import ./choice { Choice, branches_off, is_possible, options_of }
import ./node { Node, is_open_beside }
import ./problem { Problem }
import ./trail { Step, Trail, chance_of, choices_of }

// Whether any path that starts with `prefix` remains. It's false as soon as the prefix reaches an
// option with nothing left, and it fails if the prefix leaves the known choices before that.
pub fn has_paths_under(root: Node, prefix: [Int]) -> Bool fails Problem {
  claim if root.is_open(prefix) { (succeeds and result) or fails :unexplored(_) }
  claim if fails :unexplored(after) {
    after.size < prefix.size and after.is_prefix_of(prefix) and may_end(root, prefix, after.size)
  }

  var node = root
  for at, option in prefix {
    invariant if root.is_open(prefix) { node.is_open(prefix[at..]) }
    invariant every depth: Size {
      if may_end(node, prefix[at..], depth) { may_end(root, prefix, at + depth) }
    }

    if node.is_exhausted() { return false }
    if node is :trail(trail) { return has_paths_beside(trail, prefix, at) }
    weights = node.weights() else fail :unexplored(prefix[..at])
    check_offered(weights, prefix, at)
    proof may_end_further_down(node, prefix[at..])
    node = node.child(option) else return false
  }

  not node.is_exhausted()
}

// The same, for a prefix that reaches a trail after `start` options.
fn has_paths_beside(trail: Frozen<Trail>, prefix: [Int], start: Size) -> Bool fails Problem {
  require start <= prefix.size
  claim if is_open_beside(trail.steps(), prefix[start..]) {
    (succeeds and result) or fails :unexplored(_)
  }

  claim if fails :unexplored(after) {
    start <= after.size < prefix.size
      and after.is_prefix_of(prefix)
      and may_end(:trail(trail), prefix[start..], after.size - start)
  }

  steps = trail.steps()
  var shared = 0
  while steps.get(shared) is some(step) and prefix.get(start + shared) == step.option {
    invariant if is_open_beside(steps, prefix[start..]) {
      is_open_beside(steps[shared..], prefix[start + shared..])
    }

    shared += 1
  }

  proof certain_steps_leave_nothing(steps[shared..])
  if steps[shared..].all(step => step.is_certain()) { return false }

  at = start + shared
  option = prefix.get(at) else return true
  check_offered(steps[shared].weights, prefix, at)
  if not steps[shared].weights.allows(option) { return false }
  proof may_end_beside(trail, prefix[start..], shared)
  if at + 1 < prefix.size { fail :unexplored(prefix[..at + 1]) }
  true
}

fn check_offered(weights: Weights, prefix: [Int], at: Size) fails Problem {
  if not 0 <= prefix[at] < weights.values.size { fail :no_such_choice(prefix[..at + 1]) }
}
