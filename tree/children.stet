// A fork's children. Like its tickets (numbers/spread.stet), those of a wide choice are kept in
// halves, so that unexplored ones take no room, and a change copies only a few of the others.
part of node

// The children of a range of options.
type Children =
  | unexplored(Size)  // There are this many, and they're all unexplored.
  | few(List<Node>)
  | halves(Halves)

type Halves { middle: Size, first: Frozen<Children>, second: Frozen<Children> }
  claim @middle == @first.count() and @middle > 0 and @second.count() > 0

spec fn Children.count(self) -> Int {
  claim result >= 0

  match self {
    :unexplored(count) => count
    :few(nodes) => nodes.size
    :halves(halves) => halves.middle + halves.second.count()
  }
}

// An option's child, for claims.
spec fn Children.at(self, option: Int) -> Node {
  match self {
    :unexplored(_) => :unexplored
    :few(nodes) => nodes.get(option) else Node.unexplored
    :halves(Halves { middle, first, second }) => if option < middle {
      first.at(option)
    } else {
      second.at(option - middle)
    }
  }
}

// Returns the children of the options from `start` on.
fn Children.of(explored: Map<Int, Node>, start: Size, count: Size) -> Children {
  decreases count
  claim result.count() == count
  claim every at in 0..count { identical(result.at(at), child_in(explored, start + at)) }

  middle = middle_of(count) else {
    nodes = List.filled_by(count, at => explored.get(start + at) else Node.unexplored)
    return if nodes.all(node => node is :unexplored) { :unexplored(count) } else { :few(nodes) }
  }

  first = Children.of(explored, start, middle)
  second = Children.of(explored, start + middle, count - middle)
  if first is :unexplored(_) and second is :unexplored(_) { return :unexplored(count) }
  :halves(Halves { middle, first: Frozen.of(first), second: Frozen.of(second) })
}

const unexplored_child: Node = :unexplored

fn Children.get(self, option: Int) -> read Node {
  proved require 0 <= option < @count()
  claim identical(result, @at(option))

  match self {
    :unexplored(_) => unexplored_child
    :few(nodes) => nodes[option]
    :halves(Halves { middle, first, second }) => if option < middle {
      first.get(option)
    } else {
      second.get(option - middle)
    }
  }
}

fn Children.replacing(take self, option: Int, take child: Node) -> Children {
  proved require 0 <= option < @count()
  decreases (@count(), Int(self is :unexplored(_)))
  claim terminates
  claim result.count() == (old self).count()
  claim every other in 0..result.count() {
    identical(result.at(other), if other == option { old child } else { (old self).at(other) })
  }

  match take self {
    // allow(deep-input): it takes at most two calls to halve the options.
    :unexplored(count) => Children.spelled_out(count).replacing(option, child)
    :few(stored) => {
      var nodes = stored
      nodes[option] = child
      :few(nodes)
    }
    :halves(Halves { middle, first, second }) => if option < middle {
      half = (copy first.value).replacing(option, child)
      :halves(Halves { middle, first: Frozen.of(half), second })
    } else {
      half = (copy second.value).replacing(option - middle, child)
      :halves(Halves { middle, first, second: Frozen.of(half) })
    }
  }
}

// Returns the same as `:unexplored(count)`, as a list or as halves, so that it can hold a child.
fn Children.spelled_out(count: Size) -> Children {
  claim result is not :unexplored(_) and result.count() == count
  claim every at in 0..count { result.at(at) is :unexplored }

  middle = middle_of(count) else return :few(List.filled(count, Node.unexplored))
  (first, second) = (Children.unexplored(middle), Children.unexplored(count - middle))
  :halves(Halves { middle, first: Frozen.of(first), second: Frozen.of(second) })
}

// Returns the options whose children aren't unexplored, in order and counted from `start`.
fn Children.explored(self, start: Size) -> List<Int> {
  claim every option in result { start <= option < start + @count() }
  claim is_rising(result)
  claim every at in 0..@count() { result.has(start + at) or @at(at) is :unexplored }

  match self {
    :unexplored(_) => []
    :few(nodes) => {
      var options = List<Int>()
      for at, node in nodes {
        if node is not :unexplored { options.push(start + at) }
      }

      options
    }
    :halves(Halves { middle, first, second }) =>
      first.explored(start) + second.explored(start + middle)
  }
}

pub spec fn is_rising(options: [Int]) -> Bool {
  every at in 0..options.size {
    every earlier in 0..at { options[earlier] < options[at] }
  }
}
