// A wide choice's tickets (spread.stet) and children (tree/children.stet) are both kept in halves,
// and halves of those, so that a change to one option copies only a few of the others.

// Up to this many options, it's quickest to keep something for each of them in a plain list.
const few_options = 64

// Returns where the second half of this many options starts, or none if they're too few to halve.
pub fn middle_of(count: Size) -> Size? {
  claim if result is some(middle) { 0 < middle < count }

  if count <= few_options { none } else { count / 2 }
}
