// How a sampler records a draw or a ban in its tree.
part of norepeat

// Makes a run's choices again, in this sampler's tree. The run's own walk can't be trusted, since a
// procedure can swap its Run for that of another sampler.
fn Sampler.retrace(self, run: Run) -> Walk fails Problem {
  claim if succeeds {
    identical(result.root, @root) and choices_of(result.steps) == run.choices()
  }

  // A run that can be drawn always fits.
  claim every whole: List<Choice> {
    if whole == run.choices() and @can_draw(whole) { succeeds and result.ahead is none }
  }

  var walk = Walk.from(@root) else panic("a run only starts if a path remains")
  for at, step in run.walk.steps {
    invariant identical(walk.root, @root) and choices_of(walk.steps) == run.choices()[..at]
    invariant path_of(walk.steps) == path_of(run.walk.steps)[..at]

    prove every whole: List<Choice> {
      if whole == run.choices() and @can_draw(whole) { walk.can_follow(step.choice()) }
    } by {
      runs_can_be_followed(walk, whole)
    }

    if not walk.retake(step) { fail :swapped_run }
  }

  prove every whole: List<Choice> {
    if whole == run.choices() and @can_draw(whole) { walk.ahead is none }
  } by {
    runs_can_be_followed(walk, whole)
  }

  walk
}

// Bans a prefix that has no path left, and returns 0.
fn Sampler.ban_used_up(edit self, prefix: [Int]) -> Fraction {
  claim result.is_zero() and @is_as_open_as(old self)
  claim if not (old self).is_open(prefix) { @has_banned(old self, prefix) }

  if with_outer_ban(@root, prefix) is some(root) { @set_root(root) }
  Fraction(0)
}

fn Sampler.close_as_banned(edit self, walk: Walk) -> Fraction {
  lost = @close(walk, is_ban: true)
  @banned_total = @banned_total.add(lost)
  lost
}

// This and the next are the only functions that close a path.
fn Sampler.close(edit self, walk: Walk, is_ban: Bool) -> Fraction {
  claim if identical(walk.root, old @root) {
    @has_closed(old self, path_of(walk.steps), result, is_ban)
  }

  claim if identical(walk.root, old @root) and not is_ban {
    @withheld().equals((old self).withheld())
  }

  claim not result.is_zero()
  claim @latest == choices_of(walk.steps) and options_of(@latest) == path_of(walk.steps)
  claim if walk.ahead is none { result.ratio() == probability_of(@latest) }

  claim every run: List<Choice> {
    if walk.ahead is none and run == @latest { walk.root.can_draw(run) }
  } by {
    a_finished_walk_can_be_drawn(walk, run, 0)
  }

  proof steps_match_their_choices(walk.steps)
  @latest = proof_only(choices_of(walk.steps))
  closing = walk.close(is_ban)
  @set_root(take closing.node)
  closing.lost
}

fn Sampler.close_weightless(edit self, walk: Walk, next: Choice, edit catalog: Catalog) {
  claim @latest == choices_of(walk.steps) + [next] and next.share().top == 0
  claim if identical(walk.root, old @root) {
    @has_closed(old self, path_of(walk.steps) + [next.option], Fraction(0), false)
  }

  proof steps_match_their_choices(walk.steps)
  @latest = proof_only(choices_of(walk.steps) + [next])
  @set_root(walk.close_weightless(next, edit catalog))
}

fn Sampler.set_root(edit self, take root: Node) {
  @remaining = root.remaining()
  @root = root
}
