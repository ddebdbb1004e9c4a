// A fork as it's loaded from a save. A Fork holds a number of any size for each of its options, so
// making them all could turn a few forged kilobytes into gigabytes. This holds little more than the
// save did, and like a trail, it only becomes a Fork when a run gets there.
part of node

pub type Folded {
  pub readonly weights: Frozen<Weights>,
  pub readonly scale: Nat,                // The same as `Fork.scale`.
  pub readonly explored: Map<Int, Node>,  // The children of the other options are unexplored.
  pub readonly remaining: Fraction,
}

// The number of tickets that each unit of weight has been split into. It decides which option some
// random bits pick, and it can't be worked out again, since it depends on paths that were freed.
pub fn Fork.scale(self) -> Nat { divide_exactly(@odds.denominator, @weights.total) }

// Makes one that has lost nothing.
pub fn Folded.new(take weights: Frozen<Weights>, take scale: Nat) -> Folded {
  require not scale.is_zero()

  total = scale.mul(weights.total)
  Folded { weights, scale, explored: Map(), remaining: Fraction.from_nats(total, total) }
}

// Gives an unexplored option a child. Returns false if there's no such option, or if it wouldn't be
// left with a whole number of tickets.
pub fn Folded.add(edit self, option: Int, take child: Node) -> Bool {
  if not 0 <= option < @weights.values.size or @explored.has(option) { return false }
  all = @all_tickets(option)
  kept = tickets_left(all, child) else return false
  total = @remaining.numerator().add(kept).checked_sub(all) else panic("the option held them all")
  @remaining = Fraction.from_nats(total, @remaining.denominator())
  @explored[option] = child
  true
}

pub fn Folded.child(self, option: Int) -> Node { @explored.get(option) else Node.unexplored }

fn Folded.unfold(self) -> Fork {
  children = List.filled_by(@weights.values.size, option => @child(option))
  var tickets = List<Nat>()
  for option, child in children {
    tickets.push(tickets_left(@all_tickets(option), child) else panic("`add` found them whole"))
  }

  odds = Odds.from_tickets(tickets, @remaining.denominator())
  Fork { weights: @weights, odds, children }
}

// The tickets that an option holds until it has lost something.
fn Folded.all_tickets(self, option: Int) -> Nat {
  @scale.mul(Nat.from_u64(u64(@weights.values[option])))
}

// The part of `all` that remains in a child, or none if that isn't a whole number.
fn tickets_left(all: Nat, child: Node) -> Nat? {
  if child is :unexplored { all } else { whole_share(child.remaining(), all) }
}
