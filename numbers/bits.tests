import ./helpers { Script }

test "each number comes from one pattern of bits, and the other patterns are drawn again" {
  limit = each(9..=16)
  pattern = each(0..16)
  var script = Script { words: [0xabc0 + u64(pattern), 3] }
  number = random_below(Nat.from_u64(u64(limit)), edit script)
  if pattern < limit {
    expect number.to_u64() == u64(pattern) and script.words.size == 1
  } else {
    expect number.to_u64() == 3 and script.words.is_empty()
  }
}

test "a limit of 1 takes no bits" {
  var script = Script { words: [] }
  expect random_below(Nat.from_u64(1), edit script).is_zero()
}

test "a large limit takes several words, and draws them all again" {
  var script = Script { words: [5, 2, 4, 2] }
  expect random_below(Nat.from_limbs([5, 2]), edit script) == Nat.from_limbs([4, 2])
}

test "each bit of a number comes from one bit of the words, at any width" {
  width = each(1..=260)
  limit = Nat.from_u64(1).shl(width)
  word_count = width.ceil_div(64)
  for bit in 0..64 * word_count {
    pattern = Nat.from_u64(1).shl(bit)
    var script = Script { words: pattern.low_limbs(word_count) }
    expect random_below(limit, edit script) == if bit < width { pattern } else { Nat.zero() }
    expect script.words.is_empty()
  }
}

test "a number is drawn again however often it's too large" {
  var script = Script { words: List.filled(1000, u64(3)) + [2] }
  expect random_below(Nat.from_u64(3), edit script).to_u64() == 2 and script.words.is_empty()
}
