# norepeat
This Stet package runs a procedure of weighted random choices again and again, and never takes the same path twice. It knows exactly how much probability is still unexplored. Use it for a generator of test cases or puzzles that would otherwise keep producing its likeliest results.

## A first program
Make a project and add the package to it, where DIR is this folder:

```sh
stet new drinks tool empty
cd drinks
stet add DIR local/norepeat
```
Replace src/main.stet with this program, which draws every drink but mint tea:

```stet
import local/norepeat { Run, Sampler }
import random { Rng }

fn drink(edit run: Run, edit rng: Rng) -> Text {
  if run.choose([3, 1], edit rng) == 1 { return "coffee" }
  ["black tea", "green tea", "mint tea"][run.choose([3, 2, 1], edit rng)]
}

fn main() {
  var sampler = Sampler.new(), rng = random.new(7)

  // No mint tea, which is option 0 and then option 2.
  _ = sampler.ban_by_replay([0, 2], (edit run) => drink(edit run, edit rng))

  while sampler.draw((edit run) => drink(edit run, edit rng)) is some(draw) {
    Console.print("{draw.value} {draw.path} had {draw.probability}, and {draw.covered} is covered")
  }
}
```
Then `stet run` prints:

```text
coffee [1] had 1/4, and 3/8 is covered
black tea [0, 0] had 3/8, and 3/4 is covered
green tea [0, 1] had 1/4, and 1 is covered
```
A *path* is the list of options that a run took, each counted from 0, and a *prefix* is the start of a path. The weights of a choice are whole numbers, and may depend only on the choices before it. Two paths can still give the same value. demo/main.stet is a larger, recursive example.

## The calls
| Call | What it does |
|-|-|
| `run.choose(weights, edit bits)` | It returns the position of an option. `bits` is a `random.Rng`, or [your own source](#your-own-source-of-bits) of words whose 64 bits are all random. |
| `draw(procedure)` | It runs a new path, and returns its `value`, `path`, original `probability` and the share `covered`. It returns none when no path is left. |
| `ban(prefix)` | It rules out every path that starts with the prefix, and returns the probability that this removed. The sampler must have seen the weights of each choice in the prefix. |
| `ban_by_replay(prefix, procedure)` | It does the same for any prefix. If it needs weights, it runs the procedure along the prefix, and stops it inside the last choice. |
| `lift(prefix)` | It undoes every ban that starts with the prefix, and returns the probability that came back. It never fails. |
| `remaining()`, `covered()` | These are the probability that's left, and the rest. |
| `drawn()`, `banned()` | These are the two parts of what's covered. |
| `is_exhausted()` | It says whether the remaining probability is 0. |
| `save(label)` | It returns the sampler as bytes, and changes nothing. The label is any text that names the procedure. |
| `Sampler.load(bytes, label)` | It returns a sampler that carries on just as the saved one would have. |

Each probability is an exact `Fraction` of any size, with `==`, `compare`, `add`, `mul` and `to_float`.

## When a run fails
A draw or a ban that fails changes nothing, so the sampler can still be used. It passes on the procedure's own failure, or fails with a `Problem` that says where it happened:

| Problem | Cause |
|-|-|
| `different_weights` | The procedure offered other weights than it did earlier after the same choices. |
| `finished_early` | It finished where it had earlier asked for a choice. |
| `bad_weights` | A weight is negative, or none is positive. |
| `no_such_choice` | A prefix has an option that the procedure doesn't offer. |
| `unexplored` | `ban` hasn't seen the prefix's weights, so use `ban_by_replay`. |
| `swapped_run` | The procedure swapped its `Run` for another sampler's, whose choices don't fit this call. |

- A path that always fails is never used up, so draws keep failing until its prefix is banned. A procedure that reaches a dead end should return none instead.
- A procedure should pass on the failures of `choose`, which stops a replay by failing with `replay_ended`. One that catches them can loop for ever in a replay.
- A change in the procedure is only noticed when a run reaches it, so one in a part that's all been drawn is never reported.

## Lifting a ban
At the end of the first program, `sampler.lift([0, 2])` would return 1/8, and the sampler would then draw mint tea. So would `lift([0])`, and `lift([])` lifts every ban.

- The paths come back at their original probabilities, apart from those that were drawn before the ban. They can be banned again.
- A ban of a shorter prefix stays whole, even if that ban returned 0, so a lift inside it brings nothing back.
- With nothing to lift, it returns 0 and changes nothing, even if the prefix is unexplored or isn't on offer.
- A lift keeps the weights that were seen under the ban, so a fix that changes them makes draws there fail.
- A ban can be lifted after a save and a load, unless it comes from a save in format 1, which older copies of the package wrote. Such a ban counts as banned and stays for good, even when a later ban around it is lifted. Those copies refuse today's format 2 as `too_new`.

## Carrying on another day
Storing a save is up to you. This job rolls three dice 100 times, and remembers its rolls in a file:

```stet
import io
import local/norepeat { Run, Sampler }
import random { Rng }

const label = "dice v1"

fn roll(edit run: Run, edit rng: Rng) -> List<Int> {
  List.filled_by(3, _ => 1 + run.choose([1; 6], edit rng))
}

fn load_or_start() -> Sampler {
  // Only a missing file starts afresh. Any other failure stops the job, and leaves the save alone.
  save = io.read("dice.save") catch io.Error { reason: :missing, .. } { return Sampler.new() }
  Sampler.load(save, label)
}

fn main() {
  var sampler = load_or_start(), rng = random.new(Random.below(Int.max_value()))
  for _ in 0..100 {
    draw = sampler.draw((edit run) => roll(edit run, edit rng)) else break
    Console.print("{draw.value}")
  }

  io.save("dice.save", sampler.save(label))
}
```
To run it, put it in src/main.stet. It won't build until it may use that file, so add this line to package.stet, directly below the line `limits src/main.stet`:

```text
  may edit dice.save
```
The first four times, `stet run` then prints 100, 100, 16 and 0 rolls, which are all different.

**Going back to an older save repeats what was drawn since.** So paths can also come back if a job stops before it saves, or if two jobs load the same save.

A save doesn't hold your source of bits. Change the label when you change the procedure, and start a new save. A load fails with the first `LoadProblem` that applies:

| LoadProblem | Cause |
|-|-|
| `damaged` | The bytes aren't a save, or were cut short, added to or changed. |
| `too_new` | The save is intact, but in a later version of the format. Earlier versions' saves will always load. |
| `wrong_label` | The labels aren't exactly equal. It gives the one that was `saved` and the one `expected`. |

The checksum only catches accidents. A save that was forged on purpose may load, but only as a sound sampler, whose shares are true of the paths that it has left.

## Your own source of bits
A type of your own can be `Bits`. **All 64 bits that its `next_bits` returns have to be random, or the odds are skewed with no warning.** Even 63 are too few, as from a random Int that's never negative. Paths still never repeat and the shares are still exact, and short paths may hide the skew. Bits that aren't random at all, such as endless ones, can keep `choose` from returning.

If your generator's `next` returns a `u32`, call it twice for each word:

```stet
import local/norepeat { Bits }

data Paired { generator: Generator32 }

Paired is Bits {
  fn next_bits(edit self) -> u64 {
    high = u64(@generator.next())
    low = u64(@generator.next())
    (high << 32) | low
  }
}
```

## What it costs
A draw of up to 200 choices usually takes tens of microseconds, and all million paths of 20 coin flips take about 20 seconds and 200 MB. Memory grows with the paths drawn, and a part of the tree is freed once it's all been drawn. What's under a ban is kept, in memory and in saves. Repeating a ban is quick. These cases cost more:

- **A long shared prefix** takes memory that grows with the square of its length, whether paths or bans share it, and even after a lift. Weights aren't reduced, so write `[1, 0]` and not `[100, 0]`, of which 20,000 shared choices took 2 GB. Shared prefixes cost time as well: 10,000 draws of a "one more?" loop of `[1, 9]` took about four minutes.
- **A long path** takes time that grows with the square of its length. It also makes the short paths that branch off from it dearer.
- **Weights that keep adding up to new totals** make each draw slower than the last.
- **A wide choice** costs about what narrow ones with the same odds do, plus the time to read every weight on each call. An offer of over 64 weights is kept once, while a narrower one is kept again unless it's the same as the one just before. Wide offers of used-up paths are freed in batches, so they can hold about as much memory again as the sampler needed at its largest.
- **Printing an exact share** can cost far more than drawing it, so logs should use `to_float`.
- **Lifting bans one at a time** can cost many times as much as making them, and a lift can make a save several times as large.
- **Saving and loading** can take about as long as the draws did, and long shared prefixes make a save large. A load's memory is in proportion to the size of the save, even if it's forged, but its time can grow with the square of that size.

## What's proved
A path is *open* if the sampler could still draw it. Every path is open in a new sampler. The rules below leave out paths that contradict what the procedure has been seen to offer.

**Draws**
- No path is drawn twice, whatever draws, bans and lifts come in between. A draw closes no other path.
- A draw's path is exactly the options that `choose` returned, and its probability is the product of their shares of the weights.
- The chance of drawing a path is its original probability divided by all that remains, if the random number behind each choice is uniform and independent.
- Every open path has some chance, and a run that follows it is never refused.
- `draw` returns none, and `is_exhausted` is true, exactly when the remaining probability is 0. No path is open then.
- Any two draws that succeed had the same weights after the same choices.
- If `choose` meets a problem other than `replay_ended`, the draw or the ban fails with that problem, whatever the procedure offers or fails with next.

**Bans, lifts and totals**
- Once a ban succeeds, no path that starts with its prefix is drawn, until that prefix or the start of it is lifted. A ban closes no path outside its prefix.
- `ban` only refuses a prefix of an open path where the sampler hasn't seen the weights.
- Straight after a ban, a lift of its prefix, or of the start of it, brings back every path that the ban closed. A lift closes no path, and opens none outside its own prefix.
- A draw or a ban takes from `remaining` exactly what it reports, and one that fails changes nothing. A lift adds exactly what it reports, and one that reports 0 changes nothing.
- `banned` is what the bans reported less what the lifts did, `covered` is 1 less what remains, and `drawn` is `covered` less `banned`.

**Saves**
- A save loads under its own label, and is refused under any other.
- The loaded sampler has the same shares and the same open paths as the saved one, with the same weights. Any lift opens the same paths in both.
- A save is refused as damaged if any one byte is changed, or if it's cut short or added to at its end.
- A sampler from forged bytes may have forgotten earlier draws and bans, but its shares add up, and it keeps these rules from then on.

The proofs cover calls that return, and rely on the claims of Stet's `big`, `bytes` and `crc` packages. Those about `draw` and `ban_by_replay` use `random.Rng`, and a procedure that makes any list of offers, and may ignore problems or fail (proved.stet). If a procedure swaps its `Run` for another, it's proved that no drawn or banned path comes back and that each call takes what it reports, but the odds aren't kept.

Some things are checked on every call instead, which would panic if one were false. No probability may go below 0, no exact division may leave a remainder, and a ban or a lift has to find in the tree what its earlier steps said was there.

## What's only tested
- Random bits are turned into a uniform number.
- Every path is drawn in the end, and a sound replay, or a ban of what's already used up, is never refused.
- A lift brings back all that it should after a long history. That's only proved a call at a time.
- A loaded sampler makes the same draws from the same bits, and gives the same answers. The same draws, bans and lifts give the same save under the same label, even with loads in between.
- The same bits give the same draws from one version of the package to the next. Saves in format 1 still load, and a later format is refused. Damage to several bytes is left to a 64-bit checksum.
- No call panics or hangs, even on a forged save, and a source of bits may itself use a sampler.
- The right problem is reported, with the right place, weights and message.
- A `Fraction` is printed and turned into a float correctly.
- Wide choices and repeated bans stay within limits on time and memory, and large saves within limits on size. The other costs above were measured by hand.

To check all of this, run `stet prove --thorough` and `stet test --thorough --scripts` in this folder. That also runs the three examples above.
