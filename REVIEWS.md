# Reviews

## 2027-01-08, at d2990c7
I found no wrong answer, lost path or panic. There's one bug, of speed.

### Bug: drawing from one wide choice takes minutes
- **Input:** pick each word of a 100,000-word list once. With `weights = List.filled(100_000, 1)`,
  call `sampler.draw((edit run) => run.choose(weights, edit rng))` 100,000 times.
- **Right answer:** seconds. A plain loop that scans those weights for each pick takes 3 s, and the
  sampler draws 100,000 paths of five ten-way choices in 0.5 s. README.md gives 20 s for a million
  paths and names three dearer cases, and this is none of them.
- **What it did:** it took 214 s, and 204 s with word frequencies for weights. Using up 20,000
  options took 6 s, and 5,000 took 0.3 s.

### For the owner to decide
Costs that README.md doesn't give:
- **Wide choices can take gigabytes.** 5,000 sentences of 20 words out of 5,000, with a choice of
  `[9, 1]` after each word, took 4.3 GB, though they save in 0.8 MB. With the same small choices
  after the last word, they took 0.44 GB. 1,000 shuffles of 1,000 items took 4.5 GB.
- **Lifting bans one at a time can cost far more than making them.** With 20 choices that each have
  their own nine-digit total, 4,000 bans of whole paths took 4 s. Lifting each took 62 s in all,
  where `lift([])` took 0.2 s.
- **A lift can make a save larger.** 20,000 banned shuffles of 52 cards save in 2.4 MB. After
  `lift([])`, with nothing drawn or banned, they save in 15.5 MB.

Gaps that look deliberate, but could hurt:
- **A path that always fails stalls the sampler.** With `[1, 1]` and a failure after option 0, 999 of
  1,000 draws failed, and 1/2 still remained. A job that logs failures and goes on would never end.
- **A change in a used-up part isn't noticed.** Ban coffee, draw the three teas, lift the ban, and
  add a fourth tea. The next draw is coffee with 1 covered, and the new tea is never drawn or reported.
- **Two jobs on one save repeat each other.** Two of README.md's dice jobs, started together, shared
  85 to 87 of their 100 rolls, with no warning. Going back to an older save repeated 85.
- **A mistyped ban can pass.** After a ban of the teas, `ban([0, 9])` returns 0 and isn't refused.
- **A ban from a first-format save can't be lifted,** and the 0 that `lift` returns looks just like
  there being no such ban.
- **Banning a long prefix again is dear.** A ban, a lift and a second ban of 20,000 choices of
  `[999, 1]` took 1.3 GB.
- **A swapped `Run` skews the odds.** With that of a sampler which had banned [0], a fair coin came
  up 1 in 1,000 of 1,000 new samplers, and no problem was reported.
- **Endless 1 bits hang** a choice of `[1, 2]`. I stopped it after 5 s.

### What I tried
All of it ran in programs that import the package. These found nothing:
- 20,000 random histories, 1.9 million calls in all, against a separate model with exact fractions.
  They mixed draws, both kinds of ban, lifts and loads, and ended by lifting and drawing everything.
  They had tied, zero and largest-Int weights, choices of one option, procedures with no choice, and
  nested, repeated, overlong and negative prefixes. Every share, refusal and `to_float` matched.
- The same histories without their loads, which gave the same answers and bytes. After a tenth of
  them, 5,000 draws from copies matched the expected odds.
- About a third began on the version before `lift`. It gave the same draws from the same bits, its
  saves loaded, and their bans stayed.
- Every value of every byte of a save with a ban inside a ban, with the checksum mended, and then
  lifts, a ban and draws. None panicked.
- Empty, accented and megabyte labels, a save that was cut short or reached through a link, and
  `stet release` of an importer.
