// A list of slots that's read and edited by rank in logarithmic time, and always knows which slot
// is due first. So it serves as both the order and the queue of crossings.
//
// It's a weight-balanced tree, since ranks need each subtree's size anyway.

import ./fraction { Fraction }

pub data Slot<Item: Copy + Owned> { item: Item, due: Fraction? }

// The slot that's due first. Of several that are due together, it's the one with the lowest rank.
pub data Soonest { time: Fraction, rank: Size }

// The size and the soonest slot are kept outside the box, so that an edit reads only the nodes on
// its path, and not their siblings.
pub type Tree<Item: Copy + Owned> {
  pub readonly size: Size,
  pub readonly soonest: Soonest?,
  root: Box<Node<Item>>?,
}

type Node<Item: Copy + Owned> { left: Tree<Item>, right: Tree<Item>, slot: Slot<Item> }

pub fn Tree.new() -> Tree<Item> { Tree { size: 0, soonest: none, root: none } }

pub fn Tree.get(self, rank: Int) -> read Item {
  node = @root else panic("the rank is in the tree")
  middle = node.left.size
  if rank < middle { return node.left.get(rank) }
  if rank > middle { return node.right.get(rank - middle - 1) }
  node.slot.item
}

pub fn Tree.set(edit self, rank: Int, take slot: Slot<Item>) {
  var node = @take_root()
  middle = node.left.size
  if rank < middle {
    node.left.set(rank, slot)
  } else if rank > middle {
    node.right.set(rank - middle - 1, slot)
  } else {
    node.slot = slot
  }

  self = Tree.of(node)
}

pub fn Tree.insert(edit self, rank: Int, take slot: Slot<Item>) {
  if @size == 0 {
    self = Tree.of(Box.of(Node { left: Tree.new(), right: Tree.new(), slot }))
    return
  }

  var node = @take_root()
  middle = node.left.size
  if rank <= middle {
    node.left.insert(rank, slot)
  } else {
    node.right.insert(rank - middle - 1, slot)
  }

  self = Tree.balanced(node)
}

pub fn Tree.remove(edit self, rank: Int) -> Slot<Item> {
  var node = @take_root()
  middle = node.left.size
  if rank == middle and node.right.size == 0 {
    self = replace(edit node.left, Tree.new())
    return node.slot
  }

  removed = if rank < middle {
    node.left.remove(rank)
  } else if rank > middle {
    node.right.remove(rank - middle - 1)
  } else {
    replace(edit node.slot, node.right.remove(0))
  }

  self = Tree.balanced(node)
  removed
}

// Counts the items that pass a test, which all have to come before those that don't.
pub fn Tree.partition_point(self, passes: fn(Item) -> Bool) -> Size {
  node = @root else return 0
  if passes(node.slot.item) {
    node.left.size + 1 + node.right.partition_point(passes)
  } else {
    node.left.partition_point(passes)
  }
}

// Returns the items whose ranks are at least `start` and less than `end`.
pub fn Tree.slice(self, start: Int, end: Int) -> List<Item> {
  var items = List<Item>()
  @collect(start, end, edit items)
  items
}

fn Tree.collect(self, start: Int, end: Int, edit items: List<Item>) {
  node = @root else return
  middle = node.left.size
  if start < middle { node.left.collect(start, min(end, middle), edit items) }
  if start <= middle < end { items.push(node.slot.item) }
  if end > middle + 1 {
    node.right.collect(max(start - middle - 1, 0), end - middle - 1, edit items)
  }
}

// Leaves the tree empty.
fn Tree.take_root(edit self) -> Box<Node<Item>> {
  @size = 0
  @soonest = none
  @root.take() else panic("an empty tree has no root")
}

// Makes a tree of a node, by working out the size and the soonest slot from its children's.
fn Tree.of(take node: Box<Node<Item>>) -> Tree<Item> {
  middle = node.left.size
  var soonest = copy node.left.soonest
  if node.slot.due is some(time) and is_sooner(time, soonest) {
    soonest = Soonest { time, rank: middle }
  }

  if node.right.soonest is some(other) and is_sooner(other.time, soonest) {
    soonest = Soonest { time: other.time, rank: middle + 1 + other.rank }
  }

  Tree { size: middle + 1 + node.right.size, soonest, root: node }
}

fn is_sooner(time: Fraction, soonest: Soonest?) -> Bool {
  if soonest is some(other) { time.is_less_than(other.time) } else { true }
}

// Makes a balanced tree of a node that has had one insertion or removal. The factors 3 and 2 are
// the only whole numbers for which that always works (Hirai and Yamamoto, "Balancing
// weight-balanced trees").
fn Tree.balanced(take node: Box<Node<Item>>) -> Tree<Item> {
  if node.right.weight() > 3 * node.left.weight() {
    if node.right.root is some(heavy) and heavy.left.weight() >= 2 * heavy.right.weight() {
      node.right = Tree.rotated_right(node.right.take_root())
    }

    return Tree.rotated_left(node)
  }

  if node.left.weight() > 3 * node.right.weight() {
    if node.left.root is some(heavy) and heavy.right.weight() >= 2 * heavy.left.weight() {
      node.left = Tree.rotated_left(node.left.take_root())
    }

    return Tree.rotated_right(node)
  }

  Tree.of(node)
}

fn Tree.weight(self) -> Int { @size + 1 }

// The node's right child takes its place.
fn Tree.rotated_left(take node: Box<Node<Item>>) -> Tree<Item> {
  var top = node.right.take_root()
  swap(edit node.right, edit top.left)
  top.left = Tree.of(node)
  Tree.of(top)
}

// The node's left child takes its place.
fn Tree.rotated_right(take node: Box<Node<Item>>) -> Tree<Item> {
  var top = node.left.take_root()
  swap(edit node.left, edit top.right)
  top.right = Tree.of(node)
  Tree.of(top)
}
