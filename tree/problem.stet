// Why a run or a ban was stopped. `after` is always the choices that had been made by then.
pub type Problem =
  | bad_weights(Offer)
  | different_weights(Mismatch)
  // The procedure finished where it had once made this offer.
  | finished_early(Offer)
  // A prefix starts with these choices, and the last of them isn't on offer.
  | no_such_choice(List<Int>)
  // A prefix goes on after these choices, and no run has shown what's offered there.
  | unexplored(List<Int>)
  // A replay has learned all that it needs. Only the procedure sees this, and should pass it on.
  | replay_ended
  // The procedure swapped its Run for another sampler's, whose choices don't fit this call.
  | swapped_run

pub data Offer { after: List<Int>, weights: List<Int> }
pub data Mismatch { after: List<Int>, expected: List<Int>, offered: List<Int> }

Problem is Shown {
  fn text(self) -> LogLine {
    match self {
      :bad_weights(Offer { after, weights }) =>
        "after {after}, the weights {weights} need one that's positive, and none that's negative"
      :different_weights(Mismatch { after, expected, offered }) =>
        "after {after}, the procedure offered the weights {offered}, but earlier {expected}"
      :finished_early(Offer { after, weights }) =>
        "after {after}, the procedure finished, but earlier it offered the weights {weights}"
      :no_such_choice(choices) => "the procedure doesn't offer the last choice of {choices}"
      :unexplored(after) => "the weights after {after} aren't known yet, so use ban_by_replay"
      :replay_ended => "the replay has ended"
      :swapped_run => "the procedure swapped its Run for another sampler's"
    }
  }
}
