// A fork's children. Like its tickets (numbers/spread.stet), those of a wide choice are kept in
// halves, so that unexplored ones take no room, and a change copies only a few of the others.
part of node

// The children of a range of options. Its methods are told how many options that is.
type Children = unexplored | few(List<Node>) | halves(Frozen<Children>, Frozen<Children>)

spec fn Children.are(self, nodes: [Node]) -> Bool {
  decreases nodes.size

  middle = nodes.size / 2
  match self {
    :unexplored => every node in nodes { node is :unexplored }
    :few(listed) => nodes.size <= few_options and identical(listed[..], nodes)
    :halves(first, second) =>
      nodes.size > few_options and first.are(nodes[..middle]) and second.are(nodes[middle..])
  }
}

// Returns the children of the options from `start` on.
fn Children.of(explored: Map<Int, Node>, start: Size, count: Size) -> Children {
  decreases count

  if count <= few_options {
    nodes = List.filled_by(count, at => explored.get(start + at) else Node.unexplored)
    return if nodes.all(node => node is :unexplored) { :unexplored } else { :few(nodes) }
  }

  middle = count / 2
  first = Children.of(explored, start, middle)
  second = Children.of(explored, start + middle, count - middle)
  if first is :unexplored and second is :unexplored { return :unexplored }
  :halves(Frozen.of(first), Frozen.of(second))
}

fn Children.get(self, count: Size, option: Int) -> Node {
  require 0 <= option < count
  decreases count

  middle = count / 2
  match self {
    :unexplored => :unexplored
    :few(nodes) => nodes[option]
    :halves(first, second) => if option < middle {
      first.get(middle, option)
    } else {
      second.get(count - middle, option - middle)
    }
  }
}

fn Children.replacing(self, count: Size, option: Int, take child: Node) -> Children {
  require 0 <= option < count
  decreases count

  if count <= few_options {
    var nodes = if self is :few(kept) { kept } else { List.filled(count, Node.unexplored) }
    nodes[option] = child
    return :few(nodes)
  }

  middle = count / 2
  (first, second) = if self is :halves(a, b) {
    (a, b)
  } else {
    (Frozen.of(Children.unexplored), Frozen.of(Children.unexplored))
  }

  if option < middle {
    :halves(Frozen.of(first.replacing(middle, option, child)), second)
  } else {
    :halves(first, Frozen.of(second.replacing(count - middle, option - middle, child)))
  }
}

// Returns the options from `start` on whose children aren't unexplored, in order.
fn Children.explored(self, start: Size, count: Size) -> List<Int> {
  decreases count

  middle = count / 2
  match self {
    :unexplored => []
    :few(nodes) => {
      var options = List<Int>()
      for at, node in nodes {
        if node is not :unexplored { options.push(start + at) }
      }

      options
    }
    :halves(first, second) =>
      first.explored(start, middle) + second.explored(start + middle, count - middle)
  }
}
