// What a ban has closed, which is kept so that the ban can be lifted.
part of node

pub type Ban {
  pub readonly under: Node,         // The node as it was, which may have bans of its own below it.
  pub readonly liftable: Fraction,  // What would come back if they were all lifted.
}
  claim @under is not :banned(_)

pub fn Ban.new(take under: Node) -> Ban {
  require under is not :banned(_)

  remaining = under.remaining()
  liftable = if under.has_bans() { remaining.add(under.liftable()) } else { remaining }
  Ban { under, liftable }
}

// The probability that would come back if every ban at or below this node were lifted.
pub fn Node.liftable(self) -> Fraction {
  match self {
    :unexplored | :closed => Fraction(0)
    :trail(trail) => if trail.is_banned { trail.probability } else { Fraction(0) }
    :fork(fork) => fork.odds.liftable()
    :folded(folded) => Fraction.from_nats(folded.banned, folded.remaining.denominator())
    :banned(ban) => ban.liftable
  }
}

// Whether that's more than 0.
pub fn Node.has_bans(self) -> Bool {
  match self {
    :unexplored | :closed => false
    :trail(trail) => trail.is_banned
    :fork(fork) => not fork.odds.banned.is_zero()
    :folded(folded) => not folded.banned.is_zero()
    :banned(ban) => not ban.liftable.is_zero()
  }
}

// Returns the first option that has something to lift.
pub fn Fork.first_with_bans(self) -> Int? {
  for option, child in @children {
    if @weights.allows(option) and child.has_bans() { return option }
  }

  none
}

// Replaces a child by what a lift has made of it.
internal fn Fork.with_lifted(self, option: Int, take child: Node) -> Node {
  require 0 <= option < @children.size

  gained = difference(@children[option].liftable(), child.liftable())
  odds = @odds.regaining(option, @weights.probability(option).mul(gained))
  var children = copy @children
  children[option] = child
  :fork(Frozen.of(Fork { weights: @weights, odds, children }))
}
