// The terms in which the public calls make their claims. Nothing here is compiled.
part of norepeat

// The probability that remains.
internal spec fn Sampler.left(self) -> Ratio { @root.left() }

// The probability that a lift of every ban would bring back.
internal spec fn Sampler.liftable_ratio(self) -> Ratio { @root.liftable_ratio() }

// Whether what's banned is part of what's covered, so that the drawn share isn't negative, and what
// can be lifted is part of what's banned.
internal spec fn Sampler.adds_up(self) -> Bool {
  fit_in_one(@left(), @banned_total.ratio()) and @liftable_ratio().is_at_most(@banned_total.ratio())
}

// Whether it differs from `other` only in how it's stored.
internal spec fn Sampler.is_like(self, other: Sampler) -> Bool {
  @root.is_like(other.root) and @banned_total.ratio() == other.banned_total.ratio()
}

// Whether it has the same shares and the same open paths as `other`.
spec fn Sampler.is_as_open_as(self, other: Sampler) -> Bool {
  @root.is_as_open_as(other.root) and identical(@banned_total, other.banned_total)
}

// Whether a run could still make these choices, as far as the sampler knows.
pub spec fn Sampler.is_open(self, path: [Int]) -> Bool { @root.is_open(path) }

// Whether a whole run, with these weights and options, can still be drawn.
internal spec fn Sampler.can_draw(self, run: [Choice]) -> Bool { @root.can_draw(run) }

// Whether it could be drawn once the prefix of its first `depth` options was lifted.
internal spec fn Sampler.can_draw_once_lifted(self, run: [Choice], depth: Int) -> Bool {
  @root.can_draw_once_lifted(run, depth)
}

// Whether no run starts with `prefix`, even after a lift of something longer.
internal spec fn Sampler.keeps_out(self, prefix: [Int]) -> Bool { @root.keeps_out(prefix) }

// Whether no lift would leave it a run that the same lift wouldn't leave in `before`.
internal spec fn Sampler.has_no_more_than(self, before: Sampler) -> Bool {
  @root.has_no_more_than(before.root)
}

spec fn Sampler.has_banned(self, before: Sampler, prefix: [Int]) -> Bool {
  @root.has_banned(before.root, prefix)
}

// Whether `prefix` was open in `before`, and this is what's left once it's closed and `lost` is
// subtracted.
spec fn Sampler.has_closed(
  self,
  before: Sampler,
  prefix: [Int],
  lost: Fraction,
  is_ban: Bool,
) -> Bool {
  options_of(@last_closed) == prefix
    and Closing { node: @root, lost, is_ban }.closes(before.root, @last_closed)
}

// Whether it has closed the part of `prefix` up to an option whose weight is 0, and lost nothing.
spec fn Sampler.has_closed_weightless(self, before: Sampler, prefix: [Int]) -> Bool {
  @last_closed.last() is some(last)
    and last.share().top == 0
    and options_of(@last_closed).is_prefix_of(prefix)
    and @has_closed(before, options_of(@last_closed), Fraction(0), false)
}

// A lift takes no run away, and one of something longer than a run doesn't bring it back.
internal proof fn lifts_only_add_runs(sampler: Sampler, run: [Choice], depth: Int) {
  claim if sampler.can_draw(run) { sampler.can_draw_once_lifted(run, depth) }
  claim if depth > run.size {
    sampler.can_draw_once_lifted(run, depth) == sampler.can_draw(run)
  }

  lifts_only_undo_bans(sampler.root, run, depth)
}

// The choices that this run has made.
internal spec fn Run.choices(self) -> [Choice] { choices_of(@walk.steps) }

// The weights that it has recorded, which in a replay may end with those of an option that it
// couldn't take.
internal spec fn Run.offers(self) -> [List<Int>] {
  taken = offers_of(@choices())
  if @progress is :blocked(choice) { taken + [choice.weights] } else { taken }
}

internal spec fn Run.is_replay(self) -> Bool { @replaying is not none }

// The problem that has stopped it, if one has.
internal spec fn Run.problem(self) -> Problem? {
  match @progress {
    :under_way => none
    :stopped(reason) => reason
    :replayed | :blocked(_) => Problem.replay_ended
  }
}

// The tickets that an option holds in its next choice.
internal spec fn Run.tickets_for(self, weights: [Int], option: Int) -> Tickets {
  @walk.tickets_for(weights, option)
}

// The chance that uniform numbers would make the choices that it has made.
internal spec fn Run.chance(self) -> Ratio { @walk.chance_now(0) }

// Whether a run can have this progress after `path`, if that's what it's replaying.
spec fn Progress.fits(self, path: [Int], replaying: List<Int>?) -> Bool {
  prefix = replaying else return self is :under_way | :stopped(_)
  path.is_prefix_of(prefix) and match self {
    :under_way | :stopped(_) => true
    :replayed => path.size == prefix.size
    :blocked(choice) => prefix.get(path.size) == choice.option
  }
}
