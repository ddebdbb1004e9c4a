#!/bin/sh
# A program that relies on the package's claims proves them again, for its own procedure and bits.
# That can fail while the package's own proof passes, so this tries it. It also runs the examples in
# README.md.
set -eu

package=$PWD
program=$(mktemp -d)
trap 'rm -rf "$program"' EXIT
cd "$program"

# Prints one of README.md's blocks in a language, counting from 1.
block() {
  awk -v opening='```'"$1" -v wanted="$2" '
    /^```/ { inside = ($0 == opening && ++seen == wanted); next }
    inside' "$package/README.md"
}

eval "$(block sh 1 | sed 's/DIR/"$package"/')"
block stet 1 >src/main.stet
block text 1 >expected.txt

cat >src/own_bits.stet <<'STET'
import local/norepeat { Bits, Fraction, Run, Sampler }

data Counter { word: u64 = 0 }
pub data DeadEnd {}

Counter is Bits {
  fn next_bits(edit self) -> u64 {
    @word = @word +% 1
    @word
  }
}

fn stumble(edit run: Run, edit counter: Counter) {
  while (run.choose([1, 2], edit counter) catch _ { 0 }) == 1 {
    if run.choose([9, 1], edit counter) == 1 { fail DeadEnd {} }
  }
}

pub fn draws_differ(edit sampler: Sampler) -> Bool {
  claim if succeeds { result }

  var counter = Counter {}
  first = sampler.draw((edit run) => stumble(edit run, edit counter)) else return true
  _ = sampler.ban_by_replay([1, 1], (edit run) => stumble(edit run, edit counter))
  _ = sampler.ban([0])
  second = sampler.draw((edit run) => stumble(edit run, edit counter)) else return true
  first.path != second.path
}

pub fn lift_all(edit sampler: Sampler) -> Fraction {
  claim sampler.remaining().ratio().equals((old sampler).remaining().ratio().plus(result.ratio()))

  sampler.lift([])
}
STET

stet prove --thorough
stet run >printed.txt
diff expected.txt printed.txt

# The job draws 100 of 216 rolls each time, so its fourth run has none left.
block stet 2 >src/main.stet
block text 2 >grant.txt
sed '/^limits src.main.stet/r grant.txt' package.stet >granted.txt
mv granted.txt package.stet
stet build src/main.stet --dev -o job
for count in 100 100 16 0; do
  ./job >latest.txt
  test "$(wc -l <latest.txt)" -eq "$count"
  cat latest.txt >>rolls.txt
done

test "$(sort -u rolls.txt | wc -l)" -eq 216

# A damaged save stops it, and isn't replaced.
echo >>dice.save
cp dice.save damaged.save
status=0
./job 2>refusal.txt || status=$?
test "$status" -eq 1
grep -q 'the save is damaged' refusal.txt
cmp dice.save damaged.save

# A 32-bit generator, used as README.md says, gives a fair first die of 20.
{ echo 'import random'; block stet 3; } >src/main.stet
cat >>src/main.stet <<'STET'

fn main() {
  var sampler = norepeat.Sampler.new(), counts = [0; 6]
  var bits = Paired { generator: Generator32 { rng: random.new(1) } }
  for _ in 0..6000 {
    draw = sampler.draw((edit run) => for _ in 0..20 { _ = run.choose([1; 6], edit bits) })
    counts[draw?.path[0] else panic("a path remains")] += 1
  }

  for count in counts { Console.print("{count}") }
}

data Generator32 { rng: random.Rng }

fn Generator32.next(edit self) -> u32 { u32(@rng.next() >> 32) }
STET

stet run >counts.txt
test "$(awk '850 <= $1 && $1 <= 1150' counts.txt | wc -l)" -eq 6
