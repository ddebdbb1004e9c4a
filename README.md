# norepeat
A Stet package that runs a procedure of weighted random choices again and again, and never takes the same path twice. It knows exactly how much probability is still unexplored. Use it for a generator of test cases or puzzles that would otherwise keep producing its likeliest results.

Add it to a program with `stet add DIR local/norepeat`, where DIR is this folder.

```stet
import local/norepeat { Run, Sampler }
import random { Rng }

fn drink(edit run: Run, edit rng: Rng) -> Text {
  if run.choose([3, 1], edit rng) == 1 { return "coffee" }
  ["black tea", "green tea", "mint tea"][run.choose([3, 2, 1], edit rng)]
}

fn main() {
  var sampler = Sampler.new(), rng = random.new(7)

  // No mint tea, which is option 0 and then option 2.
  _ = sampler.ban_by_replay([0, 2], (edit run) => drink(edit run, edit rng))

  while sampler.draw((edit run) => drink(edit run, edit rng)) is some(draw) {
    Console.print("{draw.value} {draw.path} had {draw.probability}, and {draw.covered} is covered")
  }
}
```
```text
coffee [1] had 1/4, and 3/8 is covered
black tea [0, 0] had 3/8, and 3/4 is covered
green tea [0, 1] had 1/4, and 1 is covered
```
A *path* is the list of options that a run took, each counted from 0. The weights of a choice are whole numbers, and may depend only on the choices before it. Two paths can still give the same value. demo/main.stet is a larger, recursive example.

| Call | What it does |
|-|-|
| `run.choose(weights, edit bits)` | Returns the position of an option. `bits` is a `random.Rng`, or your own type that's `Bits`. |
| `draw(procedure)` | Runs a new path, and returns its `value`, `path`, original `probability` and the share `covered`. Returns none when no path is left. |
| `ban(prefix)` | Rules out every path that starts with the prefix, and returns the probability that this removed. The sampler must have seen the weights of each of its choices, as it has for a prefix of a drawn path. |
| `ban_by_replay(prefix, procedure)` | The same, for any prefix. If it needs weights, it runs the procedure along the prefix, and stops it inside the last choice. |
| `remaining()`, `covered()` | The probability that's left, and the rest. |
| `drawn()`, `banned()` | The two parts of what's covered. |
| `is_exhausted()` | Whether the remaining probability is 0. |

Each probability is an exact `Fraction` of any size, with `==`, `compare`, `add`, `mul` and `to_float`.

A draw or a ban that fails changes nothing. It passes on the procedure's own failure, or fails with a `Problem` that says where it happened:

| Problem | Cause |
|-|-|
| `different_weights` | The procedure offered other weights than it did earlier after the same choices. |
| `finished_early` | It finished where it had earlier asked for a choice. |
| `bad_weights` | A weight is negative, or none is positive. |
| `no_such_choice` | A prefix has an option that the procedure doesn't offer. |
| `unexplored` | `ban` hasn't seen the prefix's weights, so use `ban_by_replay`. |

`choose` also fails with `replay_ended` to stop a replay, which the procedure should just pass on. A procedure that reaches a dead end should return none and not fail, so that its path is used up.

## What it costs
On one test machine, a draw of 20 to 200 choices took 15 to 70 µs, and all 1,048,576 paths of 20 coin flips took about 20 s and 180 MB. Memory grows with the paths drawn, and a subtree is freed once it's used up. The dearest case is a long prefix that several paths share, whose memory grows with the square of its length: 20 lopsided paths of 3,000 choices took 100 MB.

## What's proved
- No path is drawn twice, whatever draws and bans come in between.
- No path is drawn that starts with a prefix that `ban` or `ban_by_replay` accepted.
- A draw or a ban takes from the remaining probability exactly what it reports, and one that fails changes nothing. A finished path takes the product of its choices' original shares.
- `draw` returns none, and `is_exhausted` is true, exactly when the remaining probability is 0.
- The chance of drawing a path is its original probability divided by all that remains, provided that each choice's random number is uniform. Making that number from the bits is only tested.
- A choice is refused if its weights differ from those that the tree holds for it. That the tree holds the earlier run's weights, and that `draw` reports the refusal, are only tested.

The proofs cover calls that return. Those about `draw` and `ban_by_replay` are checked with `random.Rng`, for a procedure that makes any list of offers, and may ignore problems or fail (proved.stet). They don't cover one that swaps its `Run` with another sampler's. That a greatest common divisor divides its numbers is checked on every call.

## What's only tested
Tests compare the sampler with a plain list of the paths of generated procedures, and count the bit patterns that pick each option. Only the tests show that a sound procedure or ban is never refused, that no call panics or hangs, that every path is drawn in the end, and that `covered`, `drawn` and `banned` are right. Bits that aren't random, such as endless ones, can keep `choose` from returning.
