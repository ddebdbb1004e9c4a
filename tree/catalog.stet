// The wide offers that a sampler has met, so that one which is made again shares the first's
// memory. It only saves memory: no answer depends on what's in it.
import ../numbers/weights { Weights, fingerprint_of, is_worth_sharing }
import ./node { Node }

// Offers by their fingerprints.
type Shelf = Map<u64, Frozen<Weights>>

// Each walk adds to its own copy, so that one which fails leaves no trace. The shelves are frozen
// to make that copy cheap, and each is over twice the size of the next, so they're few.
pub type Catalog {
  shelves: List<Frozen<Shelf>> = [],
  recent: Shelf = Map(),  // What this walk has added.
  room: Int = 0,          // How many more weights may be added before it's rebuilt.
}

// A node or a step takes at least as much memory as this many weights.
const weights_per_place = 16

pub fn Catalog.new() -> Catalog { Catalog {} }

// The same as `Weights.of`, but it returns the copy that it has, if there is one.
pub fn Catalog.weights_of(edit self, offered: [Int]) -> Frozen<Weights>? {
  claim (result is not none) == (offered.all(weight => weight >= 0) and offered.sum() > 0)
  claim if result is some(weights) { weights.values == offered }

  if not is_worth_sharing(offered) { return Frozen.of(try Weights.of(offered)) }
  if @find(fingerprint_of(offered)) is some(known) and known.values == offered { return known }

  weights = Frozen.of(try Weights.of(offered))
  @recent[weights.fingerprint] = weights
  @room -= offered.size
  weights
}

fn Catalog.find(self, fingerprint: u64) -> Frozen<Weights>? {
  if @recent.get(fingerprint) is some(weights) { return weights }
  for shelf in @shelves {
    if shelf.get(fingerprint) is some(weights) { return weights }
  }

  none
}

// Returns the catalog to keep, once a run's path is in the tree.
pub fn Catalog.shelved(take self, root: Node) -> Catalog {
  if @recent.is_empty() { return self }
  if @room < 0 { return Catalog.of(root) }

  var shelves = take @shelves, shelf = take @recent
  while shelves.last() is some(last) and last.size <= 2 * shelf.size {
    for fingerprint, weights in last { shelf[fingerprint] = weights }
    _ = shelves.pop()
  }

  shelves.push(Frozen.of(shelf))
  Catalog { shelves, room: @room }
}

// Lists just the offers that a tree still has, which frees those of paths that are used up. There's
// room for as much again as the tree takes, so this visits it seldom, and wastes no more than that.
fn Catalog.of(root: Node) -> Catalog {
  var shelf = Shelf(), places = 0, unvisited: List<Node> = [root]
  while unvisited.pop() is some(node) {
    places += 1
    if node.weights() is some(weights) { note(edit shelf, weights) }
    match node {
      :unexplored | :closed => {}
      :banned(ban) => unvisited.push(ban.under)
      :fork(fork) => for option in fork.explored() { unvisited.push(fork.child(option)) }
      :folded(folded) => unvisited.append(folded.explored.values())
      :trail(trail) => {
        places += trail.steps().size
        for step in trail.steps() { note(edit shelf, step.weights) }
      }
    }
  }

  room = weights_per_place * places + shelf.values().sum(weights => weights.values.size)
  Catalog { shelves: [Frozen.of(shelf)], room }
}

fn note(edit shelf: Shelf, weights: Frozen<Weights>) {
  if is_worth_sharing(weights.values) { shelf[weights.fingerprint] = weights }
}
