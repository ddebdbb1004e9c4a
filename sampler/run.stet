// How a Run takes its procedure through a draw or a replay.
part of norepeat

type Progress =
  | under_way
  | stopped(Problem)
  | replayed         // A replay has taken its whole prefix.
  | blocked(Choice)  // A replay couldn't take its next option, whose weight is 0.

// A problem is reported even if the procedure catches it, or fails with something else instead.
fn Run.perform<T: Owned, E>(edit self, procedure: fn(edit Run) -> T fails Problem | E) -> T
    fails Problem | E {
  value = procedure(edit self) catch failure {
    @check_not_stopped()
    fail failure
  }

  @check_not_stopped()
  value
}

// Runs the procedure to the end of the prefix, or else returns the choice that blocked it.
fn Run.perform_replay<T: Owned, E>(
  edit self,
  prefix: [Int],
  procedure: fn(edit Run) -> T fails Problem | E,
) -> Choice? fails Problem | E {
  claim if succeeds { path_of(@walk.steps).is_prefix_of(prefix) }
  claim if succeeds { result?.option == prefix.get(@walk.steps.size) }

  _ = procedure(edit self) catch failure {
    if @progress is :under_way { fail failure }
  }

  if @replaying != prefix { fail :swapped_run }
  match @progress {
    :stopped(reason) => fail reason
    :replayed => none
    :blocked(choice) => choice
    :under_way => {
      @walk.check_end()
      fail :no_such_choice(prefix[..@walk.steps.size + 1])
    }
  }
}

fn Run.next_option(edit self, weights: [Int], edit source: any Bits) -> Int fails Problem {
  prefix = @replaying else return @walk.choose(weights, edit source)
  option = prefix[@walk.steps.size]
  @progress = if not @walk.follow(weights, option) {
    :blocked(Choice { weights, option })
  } else if @walk.steps.size == prefix.size {
    :replayed
  } else {
    :under_way
  }

  option
}

fn Run.check_not_stopped(self) fails Problem {
  match @progress {
    :under_way => {}
    :stopped(reason) => fail reason
    :replayed | :blocked(_) => fail :replay_ended
  }
}
