// Finds out whether a ban would take anything. Unlike a walk, it unfolds nothing and does no
// arithmetic, so a ban that's repeated or refused is quick however large the tree's numbers are.
import ../numbers/weights { Weights }
import ./node { Node }
import ./problem { Problem }
import ./trail { Step }

// Whether any path that starts with `prefix` remains. It's false as soon as the prefix reaches an
// option with nothing left, and it fails if the prefix leaves the known choices before that.
pub fn has_paths_under(root: Node, prefix: [Int]) -> Bool fails Problem {
  var node = root
  for at, option in prefix {
    if node.is_exhausted() { return false }
    if node is :trail(trail) { return has_paths_beside(trail.steps(), prefix, at) }
    weights = node.weights() else fail :unexplored(prefix[..at])
    check_offered(weights, prefix, at)
    node = node.child(option) else return false
  }

  not node.is_exhausted()
}

// The same, for a prefix that reaches a trail after `start` options.
fn has_paths_beside(steps: [Step], prefix: [Int], start: Size) -> Bool fails Problem {
  var shared = 0
  while steps.get(shared) is some(step) and prefix.get(start + shared) == step.option {
    shared += 1
  }

  if steps[shared..].all(step => step.is_certain()) { return false }

  at = start + shared
  option = prefix.get(at) else return true
  check_offered(steps[shared].weights, prefix, at)
  if not steps[shared].weights.allows(option) { return false }
  if at + 1 < prefix.size { fail :unexplored(prefix[..at + 1]) }
  true
}

fn check_offered(weights: Weights, prefix: [Int], at: Size) fails Problem {
  if not 0 <= prefix[at] < weights.values.size { fail :no_such_choice(prefix[..at + 1]) }
}
