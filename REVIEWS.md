# Reviews

## 2027-01-08, at d2990c7
I found no wrong answer, lost path or panic. There's one bug, of speed.

### Bug: drawing from one wide choice takes minutes
- **Input:** pick each word of a 100,000-word list once. With `weights = List.filled(100_000, 1)`,
  call `sampler.draw((edit run) => run.choose(weights, edit rng))` 100,000 times.
- **Right answer:** seconds. A plain loop that scans those weights for each pick takes 3 s, and the
  sampler draws 100,000 paths of five ten-way choices in 0.5 s. README.md gives 20 s for a million
  paths and names three dearer cases, and this is none of them.
- **What it did:** it took 214 s, and 204 s with word frequencies for weights. Using up 20,000
  options took 6 s, and 5,000 took 0.3 s.

### For the owner to decide
Costs that README.md doesn't give:
- **Wide choices can take gigabytes.** 5,000 sentences of 20 words out of 5,000, with a choice of
  `[9, 1]` after each word, took 4.3 GB, though they save in 0.8 MB. With the same small choices
  after the last word, they took 0.44 GB. 1,000 shuffles of 1,000 items took 4.5 GB.
- **Lifting bans one at a time can cost far more than making them.** With 20 choices that each have
  their own nine-digit total, 4,000 bans of whole paths took 4 s. Lifting each took 62 s in all,
  where `lift([])` took 0.2 s.
- **A lift can make a save larger.** 20,000 banned shuffles of 52 cards save in 2.4 MB. After
  `lift([])`, with nothing drawn or banned, they save in 15.5 MB.

Gaps that look deliberate, but could hurt:
- **A path that always fails stalls the sampler.** With `[1, 1]` and a failure after option 0, 999 of
  1,000 draws failed, and 1/2 still remained. A job that logs failures and goes on would never end.
- **A change in a used-up part isn't noticed.** Ban coffee, draw the three teas, lift the ban, and
  add a fourth tea. The next draw is coffee with 1 covered, and the new tea is never drawn or reported.
- **Two jobs on one save repeat each other.** Two of README.md's dice jobs, started together, shared
  85 to 87 of their 100 rolls, with no warning. Going back to an older save repeated 85.
- **A mistyped ban can pass.** After a ban of the teas, `ban([0, 9])` returns 0 and isn't refused.
- **A ban from a first-format save can't be lifted,** and the 0 that `lift` returns looks just like
  there being no such ban.
- **Banning a long prefix again is dear.** A ban, a lift and a second ban of 20,000 choices of
  `[999, 1]` took 1.3 GB.
- **A swapped `Run` skews the odds.** With that of a sampler which had banned [0], a fair coin came
  up 1 in 1,000 of 1,000 new samplers, and no problem was reported.
- **Endless 1 bits hang** a choice of `[1, 2]`. I stopped it after 5 s.

### What I tried
All of it ran in programs that import the package. These found nothing:
- 20,000 random histories, 1.9 million calls in all, against a separate model with exact fractions.
  They mixed draws, both kinds of ban, lifts and loads, and ended by lifting and drawing everything.
  They had tied, zero and largest-Int weights, choices of one option, procedures with no choice, and
  nested, repeated, overlong and negative prefixes. Every share, refusal and `to_float` matched.
- The same histories without their loads, which gave the same answers and bytes. After a tenth of
  them, 5,000 draws from copies matched the expected odds.
- About a third began on the version before `lift`. It gave the same draws from the same bits, its
  saves loaded, and their bans stayed.
- Every value of every byte of a save with a ban inside a ban, with the checksum mended, and then
  lifts, a ban and draws. None panicked.
- Empty, accented and megabyte labels, a save that was cut short or reached through a link, and
  `stet release` of an importer.

## 2027-01-08, second review, at 269a5dd
I looked where the review above didn't, and found no wrong answer, lost path or panic. There are two
more bugs, both of speed. The version before `lift` (f6e06f4) has them too.

The inputs use these procedures, a new sampler and `random.new(1)`, in a program from `stet build`.
```stet
fn packet(n: Int, edit run: Run, edit rng: Rng) {
  size = run.choose(List.filled(n, 1), edit rng)
  for _ in 0..size { _ = run.choose([1; 256], edit rng) }
}

fn ranking(edit run: Run, edit rng: Rng) {
  var left = List.filled_by(50, i => 1_000_000 / (i + 1))
  while left.size > 0 { _ = left.remove(run.choose(left, edit rng)) }
}
```

### Bug: ten packets of random length take two minutes and 6.6 GB
- **Input:** draw 10 times from `packet(65_536, …)`, which picks a length and then that many bytes.
- **Right answer:** seconds, and megabytes. README.md gives 1 s for a path of 100,000 choices, and
  these are shorter, share no long prefix and have just two totals. With the length picked as two
  choices of 256, which gives each packet the same odds, 10 draws take 0.6 s and 33 MB.
- **What it did:** it took 118 s and 6.6 GB, for a sampler that saves in 0.6 MB. With `n` at 32,768,
  20 draws took 58 s and 1.9 GB, and at 16,384, 100 took 17 s and 0.5 GB. The first review's wide
  choice cost 2 ms a draw, where this one costs 12 s.

### Bug: repeating bans that are already in force takes minutes
A nightly job would do this, if it applies its list of bans each time that it starts.
- **Input A:** draw 3,000 times from `ranking`, and `ban` the first three options of each of the
  first 1,000 paths. Save and load, and make the same bans again.
- **Input B, with no save:** `ban_by_replay` 2,000 random whole paths of `packet(1500, …)`, and then
  make the same bans again.
- **Right answer:** 0 from each, in no more time than making them took, since they change nothing.
  That was 1.4 s in both. In A, repeating them before the save took under 1 ms in all, and a loaded
  sampler is to behave "just as if I had never stopped".
- **What it did:** each returned 0, but A took 130 s and B took 103 s. With one draw between the
  load and the bans, A took 5 s.

### For the owner to decide
- **A source of fewer than 64 bits skews the odds with no warning, and only on longer paths.** With
  32 good bits in each word, 6,000 draws of 10 dice looked fair, but with 20 dice the first came up 1
  in 5,999 of them. With `Random.below(Int.max_value())` as the source, the first of 99 dice was never
  5 or 6. The comment on `Bits` asks for 64, but README.md doesn't.
- **A fix that changes the weights under a ban stalls the sampler once the ban is lifted.** Offer
  `[1, 1]`, and three options after option 0. Ban [0, 1] by replay and then [0], add a fourth option,
  and lift [0]. It returned 1/2, but 999 of the next 1,000 draws failed, and 1/2 still remained.
  README.md says to start a new save, though avoiding that after a fix is what a lift is for.
- **A procedure that catches failures can loop in a replay.** In a replay of [1], a loop that goes on
  while `(run.choose([1, 1], edit rng) catch _ { 1 }) == 1` reached my limit of 10 million turns.
- **A plain "one more?" loop gets slow.** 2,000 draws of `while run.choose([1, 9], edit rng) == 1 {}`
  took 3 s, 4,000 took 16 s and 10,000 took 251 s. README.md gives the memory that shared prefixes
  take, but not their time.
- **Printing `covered`, as README.md's example does, can cost far more than drawing.** 2,000 draws
  from `ranking` took 3 s, or 124 s when each `covered` was turned into text. The last had over
  250,000 digits.

### What I tried
All of it ran in programs that import the package. These found nothing:
- One long history of a weighted shuffle of eight items, with 200 loads, 2,000 bans and 1,000 lifts.
  It gave all 40,320 paths once each. Every result, `remaining` and `banned` matched a separate model
  with exact fractions.
- A save that JavaScript and WebAssembly builds took turns to carry on, with weights up to the largest
  Int. After ten turns it had the same bytes as in a native build. Both also drew, saved and loaded
  paths of 200,000 choices.
- 20 nested bans, lifts, loads and a ban of a weight of 0, on paths of 300,000 choices, and on paths
  of 100,000 inside tasks.
- Four tasks that drew from copies of one sampler and waited mid-run, and a sampler passed in and out
  of `tasks.isolated` with a procedure that sometimes panics.
- An importer's proof that two draws differ, for a procedure that logs, returns a float, and uses two
  kinds of `Bits` and a second sampler.
- The time that nested JSON and Markov text take, and a message about the last of 5,000 weights.
