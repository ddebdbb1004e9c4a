import ../numbers/fraction { Fraction }
import ../tree/catalog { Catalog }
import ../tree/helpers { tickets_of }
import ../tree/walk { Walk }

// Draws each path of three options and bans each shorter one, in a procedure that offers [3, 1] and
// then [1, 1, 1] twice.
fn tree_without(paths: [List<Int>]) -> Node {
  var root = Node.unexplored
  for path in paths {
    var walk = Walk.from(root, Catalog.new()) else panic("a path remains")
    for at, option in path {
      weights: List<Int> = if at == 0 { [3, 1] } else { [1, 1, 1] }
      expect walk.follow(weights, option)
    }

    root = walk.close(is_ban: path.size < 3).node
  }

  root
}

fn fork(offer: Int, scale: u8, explored: [Int]) -> Entry {
  :fork(ForkEntry { offer, scale: [scale], explored })
}

fn trail(offers: [Int], options: [Int]) -> Entry { :trail(TrailEntry { offers, options }) }

fn banned_trail(offers: [Int], options: [Int]) -> Entry {
  :banned_trail(TrailEntry { offers, options })
}

test "an outline lists each offer once, and only the children that were explored" {
  expect Outline.of(tree_without([[1, 2, 0], [0, 1], [0, 2, 2]])) == Outline {
    offers: [[3, 1], [1, 1, 1]],
    entries: [
      fork(0, 9, [0, 1]),
      fork(1, 3, [1, 2]),
      trail([1, 1], [2, 0]),
      banned_trail([], []),
      trail([1], [2]),
    ],
  }
}

test "an outline keeps what's under a ban" {
  tree = tree_without([[1, 2, 0], [1, 0], [1]])
  expect tree.liftable() == Fraction(2, 9)
  expect Outline.of(tree).entries
    == [fork(0, 9, [1]), :banned, fork(1, 3, [0, 2]), banned_trail([], []), trail([1], [0])]
}

test "a tree that's made from an outline has the same outline" {
  paths: List<List<Int>> = [[1, 2, 0], [0, 1], [0, 2, 2], [1], [0]]
  tree = tree_without(paths[..each(0..=5)])
  outline = Outline.of(tree)
  again = outline.to_tree() else panic("it's a tree's outline")
  expect Outline.of(again) == outline and again.remaining() == tree.remaining()
  expect again.liftable() == tree.liftable()
}

test "a fork keeps the tickets that a freed or banned path split" {
  all_nine = List.filled_by(9, at => copy [1, at / 3, at % 3][..])
  tree = tree_without(each(all_nine, [all_nine[0], [1]]))
  again = Outline.of(tree).to_tree() else panic("it's a tree's outline")
  root = again.next_fork() else panic("the root is a fork")
  expect tickets_of(root) == [27, 0] and root.odds.remaining() == Fraction(3, 4)
}

test "entries that aren't a tree are refused" {
  cases: List<List<Entry>> = [
    [],
    [:closed, :closed],          // No parent.
    [fork(0, 1, [0])],           // No child.
    [:closed, fork(0, 1, [0])],  // Its own child.
    [fork(0, 1, [0, 0]), :closed, :closed],
    [fork(0, 1, [3]), :closed],
    [fork(1, 1, [])],
    [fork(0, 0, [])],
    [fork(0, 1, [0]), trail([0], [0])],                                    // Half a ticket.
    [fork(0, 1, [0]), fork(0, 1, [0, 1]), :closed, :banned, :unexplored],  // Half a liftable one.
    [:banned],
    [:banned, :banned, :unexplored],
    [trail([0], [])],
    [trail([-1], [0])],
    [trail([0], [2])],  // A weight of 0.
  ]

  expect Outline { offers: [[1, 1, 0]], entries: each(cases) }.to_tree() is none
}

test "bad weights are refused" {
  cases: List<List<Int>> = [[], [0], [2, -1]]
  expect Outline { offers: [each(cases)], entries: [:unexplored] }.to_tree() is none
}
