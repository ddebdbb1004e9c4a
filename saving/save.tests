import ./outline { Entry, ForkEntry, TrailEntry }

fn forged(
  outline: Outline,
  banned_numerator: [u8] = [],
  banned_denominator: [u8] = [1],
) -> List<u8> {
  seal(version, bytes.encode(Contents { label: "", outline, banned_numerator, banned_denominator }))
}

test "more can't have been banned than is covered, and that comes before a wrong label" {
  quarter = Outline {
    offers: [[3, 1]],
    entries: [:trail(TrailEntry { offers: [0], options: [1] })],
  }

  expect read_save(forged(quarter, [1], [4]), "").banned == Fraction(1, 4)

  label = each("", "another")
  expect read_save(forged(quarter, [1], [3]), label) fails :damaged
  expect read_save(forged(quarter, [], [0]), label) fails :damaged
}

test "no more can be liftable than was banned" {
  quarter = Outline {
    offers: [[3, 1]],
    entries: [:banned_trail(TrailEntry { offers: [0], options: [1] })],
  }

  expect read_save(forged(quarter, [1], [4]), "").root.liftable() == Fraction(1, 4)
  expect read_save(forged(quarter, [1], [5]), "") fails :damaged
}

// With every option's tickets, either of these would take over 100 GB.
test "a forged save of very wide forks loads and saves in little memory" {
  set_time_limit(120s)
  (width, count) = (200_000, 20_000)
  parent = Entry.fork(ForkEntry { offer: 0, scale: [1], explored: List.filled_by(count, at => at) })
  child = Entry.fork(ForkEntry { offer: 0, scale: [1], explored: [] })
  finely_split =
    Entry.fork(ForkEntry { offer: 0, scale: List.filled(1_000_000, u8(1)), explored: [] })
  cases: List<List<Entry>> = [[parent] + List.filled(count, child), [finely_split]]
  for entries in cases {
    save = forged(Outline { offers: [List.filled(width, 1)], entries })
    state = read_save(save, "")
    expect state.root.remaining().complement().is_zero() and write_save(state, "") == save
  }
}
