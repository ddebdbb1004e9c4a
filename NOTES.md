# Notes

## Open questions
None.

## Rules that must always hold
1. I never get the same path twice.
2. I never get a path that starts with a prefix that I banned. A ban holds until I lift it, and a
   lift leaves every other ban in force.
3. Every other path is left, and they keep their exact odds against each other.
4. The numbers are exact. A path's probability is what it was before anything was drawn, and
   drawing or banning takes just that much from what remains, once. A lift moves exactly what it
   reports from banned to remaining, and the paths that come back have their exact odds against the
   rest.
5. I'm told that the paths are exhausted when no probability remains, and at no other time.
6. If my procedure offers different weights after the same choices, it's stopped, I'm told where,
   and the sampler is left as it was.
7. A sampler that I save and load behaves just as if I had never stopped, so no drawn or banned path
   comes back by itself, and the rest keep their exact odds.
8. A damaged save, or one with another label, is refused, and never gives me a sampler that has
   forgotten something.
9. Every answer is exact however wide the choice, and a change in even one of its weights counts as
   different weights.
10. Repeating a ban that's in force returns 0, changes nothing and is quick, also after a load.

## Other rules
- A ban counts as covered, so covered and remaining always add up to 1.
- Weights are compared as they're written, so `[1, 2]` differs from `[2, 4]`.
- A prefix that no run has reached is banned by replay, which needs the procedure.
- A run that fails is forgotten along with its weights, and leaves no trace in a save.
- Bits that aren't random may hang a choice, as endless 1 bits do for `[1, 2]`.
- Paths that share tens of thousands of choices can take gigabytes, and that cost is accepted.
- An option whose weight is 0 is never taken, and exhaustion doesn't wait for it.
- Once a run has met a problem, it's reported even if the procedure catches it and goes on, or fails
  with something else. The sampler can still be used.
- A path that was drawn before a ban covered it counts as drawn, and not as banned. No lift brings
  it back.
- A ban returns 0 as soon as its prefix reaches an option with nothing left, without checking that
  the rest of the prefix exists.
- A ban that returns 0 is still a ban, so the longer ones inside it can't be lifted by themselves.
- A lift that returns 0 leaves no trace in a save.
- A replay that ends at a weight of 0 removes nothing, but later runs are still compared with the
  weights that it saw.
- Banning the empty prefix bans everything.
- An exhausted sampler doesn't run the procedure.
- A copy of a sampler goes on by itself.
- If a procedure swaps its Run for another sampler's, its path is the choices on the Run that it
  ends with. They're refused unless they fit this sampler, but were made with the other's odds.
- The same draws, bans and lifts, in the same order and under the same label, give the same bytes,
  however often the sampler was saved and loaded in between.
- A load is refused as damaged, too new or wrongly labeled, whichever of those applies first.
- Forged bytes may load, but never crash the load, and whatever loads is a sound sampler.
- A save that any version has written loads in every later one.
- A ban from a save in the first format stays for good, even when a later ban around it is lifted.
- 20,000 shuffles of 52 cards save in 5 MB, and 5,000 phrases of three words out of 5,000 in 1 MB.
  Saving and loading either takes at most about twice as long as its draws. No path is too long.
- Repeating bans takes no longer than making them did.
- Ten packets of up to 65,536 bytes take at most 5 s and 200 MB. 5,000 sentences from a vocabulary
  of 5,000 words, or 1,000 shuffles of 1,000 items, take under 1 GB.
