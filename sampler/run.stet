// How a Run takes its procedure through a draw or a replay.
part of norepeat

// A run that takes the options of a prefix, in place of random ones.
data Replay { prefix: List<Int>, progress: Progress = :under_way }

type Progress =
  | under_way
  | finished         // It has taken the whole prefix.
  | blocked(Choice)  // It couldn't take the next option, whose weight is 0.

// A problem is reported even if the procedure catches it, or fails with something else instead.
fn Run.perform<T: Owned, E>(edit self, procedure: fn(edit Run) -> T fails Problem | E) -> T
    fails Problem | E {
  value = procedure(edit self) catch failure {
    @check_not_stopped()
    fail failure
  }

  @check_not_stopped()
  value
}

// Runs the procedure to the end of the prefix, or else returns the choice that blocked it.
fn Run.perform_replay<T: Owned, E>(
  edit self,
  prefix: [Int],
  procedure: fn(edit Run) -> T fails Problem | E,
) -> Choice? fails Problem | E {
  claim if succeeds { path_of(@walk.steps).is_prefix_of(prefix) }
  claim if succeeds { result?.option == prefix.get(@walk.steps.size) }

  _ = procedure(edit self) catch failure {
    if @stopped_by is none and not @has_replay_ended() { fail failure }
  }

  replay = @replay else fail :swapped_run
  if replay.prefix != prefix { fail :swapped_run }
  if @stopped_by is some(reason) { fail reason }
  match replay.progress {
    :finished => none
    :blocked(choice) => choice
    :under_way => {
      @walk.check_end()
      fail :no_such_choice(prefix[..@walk.steps.size + 1])
    }
  }
}

fn Run.next_option(edit self, weights: [Int], edit source: any Bits) -> Int fails Problem {
  edit replay = @replay else return @walk.choose(weights, edit source)
  option = replay.prefix[@walk.steps.size]
  replay.progress = if not @walk.follow(weights, option) {
    :blocked(Choice { weights, option })
  } else if @walk.steps.size == replay.prefix.size {
    :finished
  } else {
    :under_way
  }

  option
}

fn Run.has_replay_ended(self) -> Bool {
  @replay is some(replay) and replay.progress is not :under_way
}

fn Run.check_not_stopped(self) fails Problem {
  if @stopped_by is some(reason) { fail reason }
  if @has_replay_ended() { fail :replay_ended }
}
