# norepeat
A Stet package that runs a procedure of weighted random choices again and again, and never takes the same path twice. It knows exactly how much probability is still unexplored. Use it for a generator of test cases or puzzles that would otherwise keep producing its likeliest results.

Add it to a program with `stet add DIR local/norepeat`, where DIR is this folder.

```stet
import local/norepeat { Run, Sampler }
import random { Rng }

fn drink(edit run: Run, edit rng: Rng) -> Text {
  if run.choose([3, 1], edit rng) == 1 { return "coffee" }
  ["black tea", "green tea", "mint tea"][run.choose([3, 2, 1], edit rng)]
}

fn main() {
  var sampler = Sampler.new(), rng = random.new(7)

  // No mint tea, which is option 0 and then option 2.
  _ = sampler.ban_by_replay([0, 2], (edit run) => drink(edit run, edit rng))

  while sampler.draw((edit run) => drink(edit run, edit rng)) is some(draw) {
    Console.print("{draw.value} {draw.path} had {draw.probability}, and {draw.covered} is covered")
  }
}
```
```text
coffee [1] had 1/4, and 3/8 is covered
black tea [0, 0] had 3/8, and 3/4 is covered
green tea [0, 1] had 1/4, and 1 is covered
```
A *path* is the list of options that a run took, each counted from 0. The weights of a choice are whole numbers, and may depend only on the choices before it. Two paths can still give the same value. demo/main.stet is a larger, recursive example.

| Call | What it does |
|-|-|
| `run.choose(weights, edit bits)` | Returns the position of an option. `bits` is a `random.Rng`, or your own type that's `Bits`. **All 64 bits of every word that it gives have to be random,** or the odds are skewed with no warning. With a 32-bit generator, [join two of its numbers](#your-own-source-of-bits) for each word. |
| `draw(procedure)` | Runs a new path, and returns its `value`, `path`, original `probability` and the share `covered`. Returns none when no path is left. |
| `ban(prefix)` | Rules out every path that starts with the prefix, and returns the probability that this removed. The sampler must have seen the weights of each of its choices, as it has for a prefix of a drawn path. |
| `ban_by_replay(prefix, procedure)` | The same, for any prefix. If it needs weights, it runs the procedure along the prefix, and stops it inside the last choice. |
| `lift(prefix)` | Undoes every ban of the prefix, or of a longer one that starts with it, and returns the probability that came back. It never fails. |
| `remaining()`, `covered()` | The probability that's left, and the rest. |
| `drawn()`, `banned()` | The two parts of what's covered. |
| `is_exhausted()` | Whether the remaining probability is 0. |
| `save(label)` | Returns the sampler as bytes, and changes nothing. The label is any text that names the procedure. |
| `Sampler.load(bytes, label)` | Returns a sampler that carries on just as the saved one would have. |

Each probability is an exact `Fraction` of any size, with `==`, `compare`, `add`, `mul` and `to_float`.

A draw or a ban that fails changes nothing. It passes on the procedure's own failure, or fails with a `Problem` that says where it happened:

| Problem | Cause |
|-|-|
| `different_weights` | The procedure offered other weights than it did earlier after the same choices. |
| `finished_early` | It finished where it had earlier asked for a choice. |
| `bad_weights` | A weight is negative, or none is positive. |
| `no_such_choice` | A prefix has an option that the procedure doesn't offer. |
| `unexplored` | `ban` hasn't seen the prefix's weights, so use `ban_by_replay`. |
| `swapped_run` | The procedure swapped its `Run` for another sampler's, whose choices don't fit this call. |

`choose` also fails with `replay_ended` to stop a replay, which the procedure should just pass on. A procedure that reaches a dead end should return none and not fail, so that its path is used up.

## Lifting a ban
A lift needs no procedure and no random bits. In the example above, `sampler.lift([0, 2])` would return 1/8, and the exhausted sampler would then draw mint tea. So would `lift([0])`, and `lift([])` lifts every ban.

- The paths come back at their original probabilities, apart from those that were drawn before the ban. `remaining` goes up by what the lift returns, and `banned` and `covered` go down by it.
- A ban of a shorter prefix stays whole, even if that ban returned 0, so a lift inside it brings nothing back.
- With nothing to lift, it returns 0 and changes nothing, even if the prefix is unexplored or isn't on offer.
- The sampler still knows the weights that it saw, and the prefix can be banned again.
- A ban can be lifted after a save and a load. **But the bans in a save from before `lift` was added stay for good,** since those saves don't say where their bans are. They still count as banned, and bans that are made after loading one can be lifted. Versions without `lift` refuse today's saves as `too_new`.

## Carrying on another day
Storing a save is up to you. This job loads its save if there is one, draws, and saves again:

```stet
import io
import local/norepeat { Run, Sampler }
import random { Rng }

const label = "dice v1"

fn roll(edit run: Run, edit rng: Rng) -> List<Int> {
  List.filled_by(3, _ => 1 + run.choose([1; 6], edit rng))
}

fn load_or_start() -> Sampler {
  // Only a missing file starts afresh. Any other failure stops the job, and leaves the save alone.
  save = io.read("dice.save") catch io.Error { reason: :missing, .. } { return Sampler.new() }
  Sampler.load(save, label)
}

fn main() {
  var sampler = load_or_start(), rng = random.new(Random.below(Int.max_value()))
  for _ in 0..100 {
    draw = sampler.draw((edit run) => roll(edit run, edit rng)) else break
    Console.print("{draw.value}")
  }

  io.save("dice.save", sampler.save(label))
}
```
**Going back to an older save repeats what was drawn since.** Like a copy, a loaded sampler knows nothing that came after its save. So paths can also come back if a job stops before it saves, or if two jobs load the same save.

Given the same random bits, a loaded sampler makes the same draws as the saved one. A save doesn't hold your source of bits. Change the label when you change the procedure, and start a new save. A load fails with the first `LoadProblem` that applies:

| LoadProblem | Cause |
|-|-|
| `damaged` | The bytes aren't a save, or were cut short, added to or changed. |
| `too_new` | The save is intact, but in a later version of the format. Earlier versions' saves will always load. |
| `wrong_label` | The labels aren't exactly equal. It gives the one that was `saved` and the one `expected`. |

The checksum only catches accidents. A save that was forged on purpose may load, but only as a sound sampler, whose shares are true of the paths that it has left.

## Your own source of bits
Every one of the 64 bits that `next_bits` returns has to be random. A sampler can't tell a poor source from bad luck, so it doesn't try to. With fewer, paths still never repeat and the shares are still exact, but they're drawn with the wrong odds, and short paths may hide that. With 32 bits, the first of 10 dice looked fair, but the first of 20 came up 1 in 5,999 of 6,000 draws. With 63, as from a random Int that's never negative, the first of 99 dice was never 5 or 6.

If your generator's `next` returns a `u32`, call it twice for each word:

```stet
import local/norepeat { Bits }

data Paired { generator: Generator32 }

Paired is Bits {
  fn next_bits(edit self) -> u64 {
    high = u64(@generator.next())
    low = u64(@generator.next())
    (high << 32) | low
  }
}
```

## What it costs
On one test machine, a draw of 20 to 200 choices took 15 to 70 µs, and all 1,048,576 paths of 20 coin flips took about 20 s and 200 MB. Memory grows with the paths drawn, and a subtree is freed once it's all been drawn. What's under a ban is kept, in memory and in saves, so that it can be lifted. Lifting 100,000 bans of 18 coin flips took 0.3 s all at once, or 2 s one at a time, where making them took 1.5 s. Exact numbers make three cases dearer:
- A long prefix that several paths or bans share takes memory that grows with the square of its length, even if the earlier ban was lifted. 20 lopsided paths of 3,000 choices took 140 MB. Weights aren't reduced, so four paths that shared 20,000 choices of `[100, 0]` took 2 GB. Use small weights where you can, such as `[1, 0]`.
- A long path takes time that grows with the square of its length. One of 100,000 choices took about 1 s.
- If the weights keep adding up to new totals, each draw is slower than the last. With 20 choices that each had their own nine-digit total, 2,000 draws took 2 s and 4,000 took 7 s.

A wide choice costs about what narrow ones with the same odds do, plus the time to read its weights, since every one is checked on each call. Picking each of 100,000 words once took 2 s. Ten packets, each a length below 65,536 and then that many bytes, took 0.5 s and 15 MB.
- A choice that several paths share keeps a number for each option that they took, which is as long as the longest path after that choice. So one very long path makes the many short ones beside it dearer.
- An offer of more than 64 weights is kept once, however often it's made. 5,000 sentences of 20 words out of 5,000 took 30 MB, and 1,000 shuffles of 1,000 items took 80 MB. Such offers are freed in batches, so those of used-up paths may stay a while, in up to about as much memory as the sampler needed at its largest. A narrower offer is kept again for each choice, unless it's the same as the one just before.

Repeating a ban that's in force needs no arithmetic, and nor does a `ban` that's refused. After a load, 1,000 repeats took 1 ms, where making them took 0.8 s.

A save of 20,000 shuffles of 52 cards was 2.4 MB, and saving and loading it took nearly as long as the draws. One of 5,000 phrases of three words out of 5,000 was 0.1 MB, and took a quarter as long. The costs of long prefixes and paths apply here too: three paths that shared 20,000 choices of `[100, 0]` made a save of 166 MB, and a long path takes nearly as long to load as to draw. A load's memory is in proportion to the size of the save, even if it's forged, but its time can grow with the square of that size.

## What's proved
A path is *open* if the sampler could still draw it. Every path is open in a new sampler. Once a draw or a replay has shown what the procedure offers, paths that contradict that are closed for good, and the rules below leave those out.

**Draws**
- No path is drawn twice, whatever draws, bans and lifts come in between. A draw closes no other path.
- A draw's path is exactly the options that `choose` returned, and its probability is the product of their shares of the weights.
- The chance of drawing a path is its original probability divided by all that remains, if the random number behind each choice is uniform and independent.
- Every open path has some chance, and a run that follows it is never refused.
- `draw` returns none, and `is_exhausted` is true, exactly when the remaining probability is 0. No path is open then.

**Bans and lifts**
- Once a ban succeeds, no path that starts with its prefix is drawn, until that prefix or the start of it is lifted. A ban closes no path outside its prefix.
- `ban` only refuses a prefix of an open path as `unexplored`, where the sampler hasn't seen the weights.
- Straight after a ban, a lift of its prefix, or of the start of it, brings back every path that the ban closed. A lift closes no path, and opens none outside its own prefix.

**Totals**
- A draw or a ban takes from `remaining` exactly what it reports, and one that fails changes nothing. A lift adds exactly what it reports, and one that reports 0 changes nothing.
- `banned` is what the bans reported less what the lifts did, `covered` is 1 less what remains, and `drawn` is `covered` less `banned`.

**A procedure that changes**
- Any two draws that succeed had the same weights after the same choices. But a change is only noticed when a run reaches it, so one in a part that's all been drawn is never reported.
- If `choose` meets a problem, other than `replay_ended`, then `draw` or `ban_by_replay` fails with that problem, whatever the procedure offers or fails with next.

**Saves**
- A save loads under its own label. Under any other it's refused, with both labels.
- The loaded sampler has the same remaining and banned shares as the saved one, and just the same paths are open in it, with the same weights. Any lift opens the same paths in both. So a load brings back no path that was drawn or banned before the save, and the rest keep their odds.
- A save is refused as damaged if any one byte is changed, or if it's cut short or added to at its end.
- Even if a sampler was loaded from forged bytes, the rules above hold from then on, though it may have forgotten earlier draws and bans. Its remaining and banned shares add up to no more than 1, and no more can be lifted than is banned.

### Where the proofs stop
They cover calls that return, and rely on the claims of Stet's `big`, `bytes` and `crc` packages. Those about `draw` and `ban_by_replay` are proved with `random.Rng`, for a procedure that makes any list of offers, and may ignore problems or fail (proved.stet). A `Bits` that itself uses a sampler is only tested, and so is carrying on from an earlier version's save.

For a procedure that swaps its `Run` for any other, it's proved that a draw's path is new, that no drawn or banned path comes back, and that a draw or a ban takes just what it reports. Its odds aren't kept.

These things are checked on every call, and it would panic if one were false:
- No probability is taken below 0, and each division that should be exact leaves no remainder.
- A replay which ends early has met a weight of 0 somewhere unexplored.
- A ban that has found a path under its prefix can follow that prefix to its end.
- A lift finds a ban wherever the sampler's totals say that there is one.
- A ban that returns 0 around longer bans follows known choices to a place with no path left.

## What's only tested
- That random bits are turned into a uniform number. Bits that aren't random, such as endless ones, can keep `choose` from returning.
- That a sound replay, or a ban of what's already used up, is never refused, and that every path is drawn in the end.
- That a lift brings back all that it should after a long history. Its effect, and that of each draw and ban on it, are proved a call at a time.
- That a loaded sampler makes the same draws from the same bits, and gives the same answers to bans and lifts and the same reports.
- That the same bits give the same draws as they did before `lift` was added, that saves from then still load, and that their bans stay.
- That choices of up to 300 options give the same answers and saves as they did before wide choices were made cheap.
- What any call costs in time or memory.
- That the same history gives the same bytes, even with loads in between, and how large a save is.
- That a later version is refused as too new. Damage to several bytes is left to a 64-bit checksum.
- That no call panics or hangs, a lift included, even on a forged save.
- Which problem is reported, the place and the weights that it names, and its message.
- How a `Fraction` is printed, and its `to_float`.

tests/model.tests compares the sampler with a plain list of the paths of small procedures, and counts the bit patterns that pick each option. tests/unruly.tests predicts every result and problem for procedures of up to six choices and seven options, which may change their weights or fail among other draws, both kinds of ban and lifts. It also runs a sampler that keeps being saved and loaded beside one that never is. tests/forging.tests draws every path from forged saves, before and after lifting their bans, and tests/first_version.tests and tests/second_version.tests keep saves that every later version has to load. Other tests try the first and last number of each option's range, at up to 20,000 bits. test/costs.sh times wide choices and repeated bans, and measures their memory, in the jobs in costs/. test/importer.sh runs the three examples above from another program, and proves a claim there that relies on the package's.
