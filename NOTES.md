# Notes

## Rules that must always hold
1. I never get the same path twice.
2. I never get a path that starts with a prefix that I banned. A ban holds until I lift it, and a
   lift leaves every other ban in force.
3. Every other path is left, including those that a lift brought back, and they keep their exact
   odds against each other.
4. The numbers are exact, however wide the choice. A path's probability is what it was before
   anything was drawn, and drawing or banning takes just that much from what remains, once. A lift
   moves exactly what it reports from banned to remaining.
5. I'm told that the paths are exhausted when no probability remains, and at no other time.
6. If my procedure offers different weights after the same choices, even in one weight of a wide
   choice, it's stopped, I'm told where, and the sampler is left as it was.
7. A sampler that I save and load behaves just as if I had never stopped, so no drawn or banned path
   comes back by itself, and the rest keep their exact odds.
8. A damaged save, or one with another label, is refused, and never gives me a sampler that has
   forgotten something.
9. Repeating bans that are in force returns 0, changes nothing and takes no longer than making them
   did, also after a load.

## Other rules
- Weights are compared as they're written, so `[1, 2]` differs from `[2, 4]`.
- An option whose weight is 0 is never taken, and exhaustion doesn't wait for it.
- A run that fails is forgotten along with its weights, and leaves no trace in a save.
- An exhausted sampler doesn't run the procedure.
- A copy of a sampler goes on by itself.
- Banning the empty prefix bans everything.
- A path that was drawn before a ban covered it counts as drawn, and not as banned.
- A ban returns 0 as soon as its prefix reaches an option with nothing left, without checking that
  the rest of the prefix exists.
- A replay that ends at a weight of 0 removes nothing, but later runs are still compared with the
  weights that it saw.
- If a procedure swaps its Run for another sampler's, its path is the choices on the Run that it
  ends with, which were made with the other's odds.
- 20,000 shuffles of 52 cards save in 5 MB, and 5,000 phrases of three words out of 5,000 in 1 MB.
  Saving and loading either takes at most about twice as long as its draws. No path is too long.
- Ten packets of up to 65,536 bytes take at most 5 s and 200 MB. 5,000 sentences from a vocabulary
  of 5,000 words, or 1,000 shuffles of 1,000 items, take under 1 GB.
