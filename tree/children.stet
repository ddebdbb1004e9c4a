// A fork's children. Like its tickets (numbers/spread.stet), those of a wide choice are kept in
// halves, so that unexplored ones take no room, and a change copies only a few of the others.
part of node

// The children of a range of options. Its methods are told how many options that is.
type Children = unexplored | few(List<Node>) | halves(Frozen<Children>, Frozen<Children>)

// An option's child, for claims.
spec fn Children.at(self, count: Int, option: Int) -> Node {
  decreases count

  middle = count / 2
  match self {
    :few(nodes) if count <= few_options => nodes.get(option) else Node.unexplored
    :halves(first, second) if count > few_options => if option < middle {
      first.at(middle, option)
    } else {
      second.at(count - middle, option - middle)
    }
    else => :unexplored
  }
}

// Returns the children of the options from `start` on.
fn Children.of(explored: Map<Int, Node>, start: Size, count: Size) -> Children {
  decreases count
  claim every at in 0..count {
    identical(result.at(count, at), child_in(explored, start + at))
  }

  if count <= few_options {
    nodes = List.filled_by(count, at => explored.get(start + at) else Node.unexplored)
    return if nodes.all(node => node is :unexplored) { :unexplored } else { :few(nodes) }
  }

  middle = count / 2
  first = Children.of(explored, start, middle)
  second = Children.of(explored, start + middle, count - middle)
  if first is :unexplored and second is :unexplored { return :unexplored }
  :halves(Frozen.of(first), Frozen.of(second))
}

const unexplored_child: Node = :unexplored

fn Children.get(self, count: Size, option: Int) -> read Node {
  require 0 <= option < count
  decreases count
  claim identical(result, @at(count, option))

  middle = count / 2
  match self {
    :few(nodes) if count <= few_options => nodes[option]
    :halves(first, second) if count > few_options => if option < middle {
      first.get(middle, option)
    } else {
      second.get(count - middle, option - middle)
    }
    else => unexplored_child
  }
}

fn Children.replacing(self, count: Size, option: Int, take child: Node) -> Children {
  require 0 <= option < count
  decreases count
  claim every other in 0..count {
    identical(result.at(count, other), if other == option { old child } else { @at(count, other) })
  }

  if count <= few_options {
    var nodes = if self is :few(kept) { kept } else { List.filled(count, Node.unexplored) }
    nodes[option] = child
    return :few(nodes)
  }

  middle = count / 2
  (first, second) = if self is :halves(a, b) {
    (a, b)
  } else {
    (Frozen.of(Children.unexplored), Frozen.of(Children.unexplored))
  }

  if option < middle {
    :halves(Frozen.of(first.replacing(middle, option, child)), second)
  } else {
    :halves(first, Frozen.of(second.replacing(count - middle, option - middle, child)))
  }
}

// Returns the options from `start` on whose children aren't unexplored, in order.
fn Children.explored(self, start: Size, count: Size) -> List<Int> {
  decreases count
  claim every option in result { start <= option < start + count }
  claim is_rising(result)
  claim every at in 0..count { result.has(start + at) or @at(count, at) is :unexplored }

  middle = count / 2
  match self {
    :few(nodes) if count <= few_options => {
      var options = List<Int>()
      for at in 0..count {
        if nodes[at] is not :unexplored { options.push(start + at) }
      }

      options
    }
    :halves(first, second) if count > few_options =>
      first.explored(start, middle) + second.explored(start + middle, count - middle)
    else => []
  }
}

pub spec fn is_rising(options: [Int]) -> Bool {
  every at in 0..options.size {
    every earlier in 0..at { options[earlier] < options[at] }
  }
}
