// What a ban has closed, which is kept so that the ban can be lifted.
part of node

pub type Ban {
  pub readonly under: Node,         // The node as it was, which may have bans of its own below it.
  pub readonly liftable: Fraction,  // What would come back if they were all lifted.
}
  claim @under is not :banned(_)
  claim @liftable.ratio().equals(@under.total())

pub fn Ban.new(take under: Node) -> Ban {
  require under is not :banned(_)
  claim identical(result.under, old under)

  remaining = under.remaining()
  liftable = if under.has_bans() { remaining.add(under.liftable()) } else { remaining }
  Ban { under, liftable }
}

// The probability that would come back if every ban at or below this node were lifted.
pub spec fn Node.liftable_ratio(self) -> Ratio {
  claim result.top >= 0 and result.bottom > 0

  match self {
    :unexplored | :closed => over(0, 1)
    :trail(trail) => liftable_part(chance_of(trail.steps()), trail.is_banned)
    :fork(fork) => fork.odds.liftable_ratio()
    :folded(folded) => over(folded.liftable_total.value(), folded.remaining.ratio().bottom)
    :banned(ban) => ban.liftable.ratio()
  }
}

// The part of a loss that can be lifted.
pub spec fn liftable_part(lost: Ratio, is_ban: Bool) -> Ratio {
  if is_ban { lost } else { over(0, 1) }
}

// The probability that would remain if every ban were lifted.
pub spec fn Node.total(self) -> Ratio { @left().plus(@liftable_ratio()) }
pub spec fn Node.has_the_total_of(self, other: Node) -> Bool { @total().equals(other.total()) }

pub fn Node.liftable(self) -> Fraction {
  claim result.ratio() == @liftable_ratio()

  match self {
    :unexplored | :closed => Fraction(0)
    :trail(trail) => if trail.is_banned { trail.probability } else { Fraction(0) }
    :fork(fork) => fork.odds.liftable()
    :folded(folded) => Fraction.from_nats(folded.liftable_total, folded.remaining.denominator())
    :banned(ban) => ban.liftable
  }
}

pub fn Node.has_bans(self) -> Bool {
  claim result == (@liftable_ratio().top > 0)

  match self {
    :unexplored | :closed => false
    :trail(trail) => trail.is_banned
    :fork(fork) => not fork.odds.liftable_total.is_zero()
    :folded(folded) => not folded.liftable_total.is_zero()
    :banned(ban) => not ban.liftable.is_zero()
  }
}
