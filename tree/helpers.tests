import ../numbers/weights { Weights }
import ./trail { Step }

pub fn step(values: [Int], option: Int) -> Step {
  weights = Weights.of(values) else panic("the weights aren't valid")
  if not weights.allows(option) { panic("the option has no weight") }
  Step(Frozen.of(weights), option)
}
