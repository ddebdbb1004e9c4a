// How a sampler records a draw or a ban in its tree.
part of norepeat

// Bans a prefix that has no path left, and returns 0.
fn Sampler.ban_used_up(edit self, prefix: [Int]) -> Fraction {
  claim result.is_zero() and @is_as_open_as(old self)
  claim if not (old self).is_open(prefix) { @has_banned(old self, prefix) }

  if with_outer_ban(@root, prefix) is some(root) { @set_root(root) }
  Fraction(0)
}

fn Sampler.close_as_banned(edit self, take walk: Walk) -> Fraction {
  lost = @close(walk, is_ban: true)
  @banned_total = @banned_total.add(lost)
  lost
}

// This and the next are the only functions that close a path.
fn Sampler.close(edit self, take walk: Walk, is_ban: Bool) -> Fraction {
  claim if identical(old walk.root, old @root) {
    @has_closed(old self, path_of(old walk.steps), result, is_ban)
  }

  claim if identical(old walk.root, old @root) and not is_ban {
    @liftable_ratio().equals((old self).liftable_ratio())
  }

  claim not result.is_zero()
  claim @last_closed == choices_of(old walk.steps)
    and options_of(@last_closed) == path_of(old walk.steps)
  claim if old walk.ahead is none { result.ratio() == probability_of(@last_closed) }

  claim every run: List<Choice> {
    if old walk.ahead is none and run == @last_closed { (old walk.root).can_draw(run) }
  } by {
    a_finished_walk_can_be_drawn(old walk, run, 0)
  }

  proof steps_match_their_choices(walk.steps)
  @last_closed = proof_only(choices_of(walk.steps))
  closing = walk.close(is_ban)
  @set_root(take closing.node)
  @keep_offers_of(walk)
  closing.lost
}

// Bans the option after a walk, whose weight is 0. That returns 0, but the weights are kept.
fn Sampler.close_weightless(edit self, take walk: Walk, next: Choice) -> Fraction fails Problem {
  claim if succeeds { result.is_zero() } else { identical(self, old self) }
  claim if succeeds {
    @last_closed == choices_of(old walk.steps) + [next] and next.share().top == 0
  }

  claim if succeeds and identical(old walk.root, old @root) {
    @has_closed(old self, path_of(old walk.steps) + [next.option], Fraction(0), false)
  }

  // Like the walk's steps, this offer has to agree with the sampler's own tree.
  if walk.follow(next.weights, next.option) { panic("only a weight of 0 ends a replay early") }

  proof steps_match_their_choices(walk.steps)
  @last_closed = proof_only(choices_of(walk.steps) + [next])
  @set_root(walk.close_weightless(next))
  @keep_offers_of(walk)
  Fraction(0)
}

fn Sampler.set_root(edit self, take root: Node) {
  @remaining = root.remaining()
  @root = root
}

fn Sampler.keep_offers_of(edit self, take walk: Walk) {
  @catalog = walk.into_catalog().shelved(@root)
}
