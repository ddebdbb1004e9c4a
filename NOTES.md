# Notes

## Open questions
- Does a ban count toward the share that's covered? Here it does, so that covered and remaining
  always add up to 1. The drawn and the banned shares can be read separately too.
- Are weights of `[1, 2]` different from `[2, 4]`? Here they are, and the procedure is stopped,
  since its weights depend on something other than its choices.
- May a prefix be banned before any run has reached it? Here it may, but the caller has to pass the
  procedure, since the remaining probability can't stay exact without the prefix's weights.
- Should a run that failed count when weights are compared? Here it's forgotten, along with its
  weights, so a later run that offers others isn't stopped. Keeping them would catch that, but a
  failure would then change the sampler.
- Should `choose` give up on bits that aren't random? Here it draws a number again for as long as
  it's too large, so endless 1 bits hang a choice of `[1, 2]`. A limit on the tries would report
  that, but would also refuse a scripted source with a long stretch of 1 bits.
- Will paths share tens of thousands of choices? Here that can take gigabytes (README.md), since
  each shared choice keeps its own exact odds. Working them out as they're needed would take less.

## Rules that must always hold
1. I never get the same path twice.
2. I never get a path that starts with a prefix that I banned.
3. Every other path is left, and they keep their exact odds against each other.
4. The numbers are exact. A path's probability is what it was before anything was drawn, and
   drawing or banning takes just that much from what remains, once.
5. I'm told that the paths are exhausted when no probability remains, and at no other time.
6. If my procedure offers different weights after the same choices, it's stopped, I'm told where,
   and the sampler is left as it was.

## Other rules
- An option whose weight is 0 is never taken, and exhaustion doesn't wait for it.
- Once a run has met a problem, it's reported even if the procedure catches it and goes on, or fails
  with something else. The sampler can still be used.
- A path that was drawn before a ban covered it counts as drawn, and not as banned.
- A ban returns 0 as soon as its prefix reaches an option with nothing left, without checking that
  the rest of the prefix exists.
- A replay that ends at a weight of 0 removes nothing, but later runs are still compared with the
  weights that it saw.
- Banning the empty prefix bans everything.
- An exhausted sampler doesn't run the procedure.
- A copy of a sampler goes on by itself.
- If a procedure swaps its Run for another sampler's, its path is the choices on the Run that it
  ends with. They're refused unless they fit this sampler, but were made with the other's odds.
