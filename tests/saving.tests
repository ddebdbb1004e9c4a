import norepeat { Fraction, Labels, Mismatch, Offer, Sampler }
import random { Rng }
import ../saving/envelope { seal, unseal }
import ./common { reloaded }
import ./helpers { drink, offer_each, shares_of }

const label = "drinks v1"

fn next_drink(edit sampler: Sampler, edit rng: Rng) -> Text? {
  draw = try sampler.draw((edit run) => drink(edit run, edit rng))
  "{draw.path} {draw.probability} {draw.covered}"
}

// Bans mint tea and draws coffee, as README.md does.
fn after_coffee() -> (Sampler, Rng) {
  var sampler = Sampler.new(), rng = random.new(7)
  _ = sampler.ban_by_replay([0, 2], (edit run) => drink(edit run, edit rng))
  expect next_drink(edit sampler, edit rng) == "[1] 1/4 3/8"
  (sampler, rng)
}

fn coffee_save() -> List<u8> { after_coffee().0.save(label) }

test "a loaded sampler carries on by itself from where the saved one was" {
  (saved, bits) = after_coffee()
  var loaded = reloaded(saved, label), rng = copy bits
  expect "{shares_of(loaded)}" == "[5/8, 3/8, 1/4, 1/8]"
  expect loaded.save(label) == saved.save(label)

  expect next_drink(edit loaded, edit rng) == "[0, 0] 3/8 3/4"
  expect next_drink(edit loaded, edit rng) == "[0, 1] 1/4 1"
  expect next_drink(edit loaded, edit rng) is none
  expect saved.remaining() == Fraction(5, 8)
}

test "a loaded sampler bans with no replay, and stays exhausted" {
  var sampler = Sampler.load(coffee_save(), label), rng = random.new(1), runs = 0
  expect sampler.ban([0, 1]) == Fraction(1, 4) and sampler.ban([0, 2]) == Fraction(0)
  expect next_drink(edit sampler, edit rng) == "[0, 0] 3/8 1"

  sampler = reloaded(sampler, label)
  expect sampler.is_exhausted() and "{shares_of(sampler)}" == "[0, 1, 5/8, 3/8]"
  expect sampler.draw(_ => runs += 1) is none and runs == 0
}

fn draw_offers(edit sampler: Sampler, offers: [List<Int>]) {
  var rng = random.new(1)
  _ = sampler.draw((edit run) => offer_each(offers, edit run, edit rng))
}

test "a loaded sampler stops a changed procedure, which leaves no trace in a save" {
  var sampler = Sampler.load(coffee_save(), label)
  expect draw_offers(edit sampler, [[6, 2]]) fails :different_weights(Mismatch {
    after: [],
    expected: [3, 1],
    offered: [6, 2],
  })

  expect draw_offers(edit sampler, [[3, 1], [3, 2, 2]]) fails :different_weights(Mismatch {
    after: [0],
    expected: [3, 2, 1],
    offered: [3, 2, 2],
  })

  expect draw_offers(edit sampler, [[3, 1]]) fails :finished_early(Offer {
    after: [0],
    weights: [3, 2, 1],
  })

  expect sampler.save(label) == coffee_save()
}

test "a save keeps the weights from a replay that removed nothing" {
  var sampler = reloaded(Sampler.new(), ""), rng = random.new(1)
  expect sampler.remaining() == Fraction(1)
  expect sampler.ban([1]) fails :unexplored([])
  expect sampler.ban_by_replay([1], (edit run) => run.choose([1, 0], edit rng)) == Fraction(0)

  sampler = reloaded(sampler, "")
  expect sampler.remaining() == Fraction(1)
  expect draw_offers(edit sampler, [[1, 1]]) fails :different_weights(Mismatch {
    after: [],
    expected: [1, 0],
    offered: [1, 1],
  })
}

test "a label has to be exactly the one that was saved" {
  expect Sampler.load(coffee_save(), "drinks v2") fails :wrong_label(Labels {
    saved: "drinks v1",
    expected: "drinks v2",
  })

  expect Sampler.load(
    coffee_save(),
    each("Drinks v1", "drinks v1 ", "drinks", ""),
  ) fails :wrong_label(_)
}

test "a label may be any text" (generated: Text) {
  text = each(generated, "drinks\nthé")
  expect reloaded(after_coffee().0, text).save(label) == coffee_save()
}

test "bytes that aren't a save, or were cut short or added to, are damaged" {
  save = coffee_save()
  expect Sampler.load("hello", label) fails :damaged
  expect Sampler.load(save + [0], label) fails :damaged
  for size in 0..save.size { expect Sampler.load(save[..size], label) fails :damaged }
}

test "a save with any one byte changed is damaged" {
  save = coffee_save()
  for at in 0..save.size {
    for flipped in 1..=255 {
      var changed = copy save
      changed[at] ^= u8(flipped)
      expect Sampler.load(changed, label) fails :damaged
    }
  }
}

test "a later version is too new whatever its label or contents, unless it's damaged" {
  save = coffee_save()
  envelope = unseal(save) else panic("the save is intact")
  later = seal(envelope.version + 1, each(envelope.contents, "anything".bytes))
  expected = each(label, "drinks v2")
  expect Sampler.load(later, expected) fails :too_new
  expect Sampler.load(later + [0], expected) fails :damaged
  expect Sampler.load(seal(0, envelope.contents), expected) fails :damaged
}

fn refusal(save: [u8], expected: Str) -> Text? {
  _ = Sampler.load(save, expected) catch problem { return "{problem}" }
  none
}

test "each refusal has a plain message" {
  expect refusal([], label) == "the save is damaged, or isn't a save"
  expect refusal(seal(3, []), label)
    == "the save is in a later format, so it needs a newer version of norepeat"
  expect refusal(coffee_save(), "") == `the save has the label "drinks v1", but "" was expected`
}
