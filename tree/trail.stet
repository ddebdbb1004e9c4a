// The part of a path that only one run has taken. Most of a long path stays that way, so it's kept
// as a list of steps with one probability, where forks would need large numbers at every step.
import ../numbers/fraction { Fraction, divide_exactly }
import ../numbers/ratio { Ratio, cancel, over }
import ../numbers/weights { Weights }
import ./choice { Choice, options_of, probability_of }

// One choice: what was offered, and what was taken.
pub type Step { pub readonly weights: Frozen<Weights>, pub readonly option: Int }
  claim @weights.allows(@option)

pub fn Step.new(take weights: Frozen<Weights>, option: Int) -> Step {
  require weights.allows(option)

  Step { weights, option }
}

pub fn Step.probability(self) -> Fraction { @weights.probability(@option) }

// Whether no other option had any chance.
pub fn Step.is_certain(self) -> Bool {
  claim result == (@weights.share(@option).top == @weights.share(@option).bottom)

  @weights.total.to_u64() == u64(@weights.values[@option])
}

pub spec fn path_of(steps: [Step]) -> [Int] { steps.map(step => step.option) }

// The original probability of a path, which is the product of its steps' shares.
pub spec fn chance_of(steps: [Step]) -> Ratio {
  claim 0 < result.top <= result.bottom

  first = steps.first() else return over(1, 1)
  first.weights.share(first.option).times(chance_of(steps[1..]))
}

pub spec fn Step.choice(self) -> Choice { Choice { weights: @weights.values, option: @option } }
pub spec fn choices_of(steps: [Step]) -> [Choice] { steps.map(step => step.choice()) }

pub proof fn steps_match_their_choices(steps: [Step]) {
  claim options_of(choices_of(steps)) == path_of(steps)
  claim probability_of(choices_of(steps)) == chance_of(steps)

  if steps.size > 0 {
    prove choices_of(steps)[1..] == choices_of(steps[1..])
    steps_match_their_choices(steps[1..])
  }
}

// The trail starts partway into its list, so that dropping a step copies none of the others.
pub type Trail {
  list: Frozen<List<Step>>,
  start: Size,
  pub readonly probability: Fraction,
  pub readonly is_banned: Bool,  // Whether a ban closed its end, so that it can be lifted.
}
  claim @start <= @list.size and @probability.ratio() == chance_of(@list[@start..])

pub fn Trail.new(steps: [Step], is_banned: Bool = false) -> Trail {
  claim result.steps() == steps and result.is_banned == is_banned

  var probability = Fraction(1)
  for at, step in reverse steps {
    invariant probability.ratio() == chance_of(steps[at..])

    probability = step.probability().mul(probability)
  }

  Trail { list: Frozen.of(copy steps), start: 0, probability, is_banned }
}

pub fn Trail.steps(self) -> [Step] { @list[@start..] }

// Whether every path from its start follows it.
pub fn Trail.is_certain(self) -> Bool {
  claim result == (chance_of(@steps()).top == chance_of(@steps()).bottom)

  @probability.numerator().compare(@probability.denominator()) == 0
}

pub fn Trail.starts_with(self, options: [Int]) -> Bool {
  claim result == options.is_prefix_of(path_of(@steps()))

  @steps().first_items(options.size).map(step => step.option) == options
}

// Returns the trail without its first step.
pub fn Trail.rest(self) -> Trail {
  require not @steps().is_empty()
  claim result.steps() == @steps()[1..] and result.is_banned == @is_banned

  first = @steps()[0].probability()
  probability = Fraction.from_nats(
    divide_exactly(@probability.numerator(), first.numerator()),
    divide_exactly(@probability.denominator(), first.denominator()),
  )

  spec others = chance_of(@list[@start + 1..])
  prove @probability.ratio() == first.ratio().times(others)
  proof cancel(first.ratio().top, probability.ratio().top, others.top)
  proof cancel(first.ratio().bottom, probability.ratio().bottom, others.bottom)
  Trail { list: @list, start: @start + 1, probability, is_banned: @is_banned }
}
