// How a Run takes its procedure through a draw or a replay.
part of norepeat

// A problem is reported even if the procedure catches it, or fails with something else instead.
fn Run.perform<T: Owned, E>(edit self, procedure: fn(edit Run) -> T fails Problem | E) -> T
    fails Problem | E {
  value = procedure(edit self) catch failure {
    @check_not_stopped()
    fail failure
  }

  @check_not_stopped()
  value
}

// Runs the procedure to the end of the prefix, or until it meets a weight of 0.
fn Run.replay<T: Owned, E>(edit self, prefix: [Int], procedure: fn(edit Run) -> T fails Problem | E)
    fails Problem | E {
  claim if succeeds { path_of(@walk.steps).is_prefix_of(prefix) }

  _ = procedure(edit self) catch failure {
    if @stopped_by is none { fail failure }
  }

  if @replaying != prefix { fail :swapped_run }
  if @stopped_by is some(:replay_ended) { return }
  @check_not_stopped()
  @walk.check_end()
  fail :no_such_choice(prefix[..@walk.steps.size + 1])
}

fn Run.next_option(edit self, weights: [Int], edit source: any Bits) -> Int fails Problem {
  prefix = @replaying else return @walk.choose(weights, edit source)
  option = prefix[@walk.steps.size]
  if not @walk.follow(weights, option) {
    @blocking_offer = copy weights
    fail :replay_ended
  }

  if @walk.steps.size == prefix.size { fail :replay_ended }
  option
}

fn Run.check_not_stopped(self) fails Problem {
  if @stopped_by is some(reason) { fail reason }
}
