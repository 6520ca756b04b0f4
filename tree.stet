// A list of slots that's read and edited by rank in logarithmic time, and always knows which slot
// is due first. So it serves as both the order and the queue of crossings.
//
// It's a weight-balanced tree, since ranks need each subtree's size anyway.

import ./fraction { Fraction }

pub data Slot<Item: Copy + Owned> { item: Item, due: Fraction? }

// The slot that's due first. Of several that are due together, it's the one with the lowest rank.
pub data Soonest { time: Fraction, rank: Size }

pub type Tree<Item: Copy + Owned> { root: Box<Node<Item>>? }

// The size and the soonest slot are those of the whole subtree.
type Node<Item: Copy + Owned> {
  left: Tree<Item>,
  right: Tree<Item>,
  size: Size,
  soonest: Soonest?,
  slot: Slot<Item>,
}

pub fn Tree.new() -> Tree<Item> { Tree { root: none } }

pub fn Tree.size(self) -> Size {
  if @root is some(node) { node.size } else { 0 }
}

pub fn Tree.soonest(self) -> Soonest? {
  if @root is some(node) { node.soonest } else { none }
}

pub fn Tree.get(self, rank: Int) -> read Item {
  node = @root else panic("the rank is in the tree")
  middle = node.left.size()
  if rank < middle { return node.left.get(rank) }
  if rank > middle { return node.right.get(rank - middle - 1) }
  node.slot.item
}

pub fn Tree.set(edit self, rank: Int, take slot: Slot<Item>) {
  edit node = @root else panic("the rank is in the tree")
  middle = node.left.size()
  if rank < middle {
    node.left.set(rank, slot)
  } else if rank > middle {
    node.right.set(rank - middle - 1, slot)
  } else {
    node.slot = slot
  }

  node.refresh()
}

pub fn Tree.insert(edit self, rank: Int, take slot: Slot<Item>) {
  edit node = @root else {
    var leaf = Node { left: Tree.new(), right: Tree.new(), size: 0, soonest: none, slot }
    leaf.refresh()
    @root = Box.of(leaf)
    return
  }

  middle = node.left.size()
  if rank <= middle {
    node.left.insert(rank, slot)
  } else {
    node.right.insert(rank - middle - 1, slot)
  }

  node.rebalance()
}

pub fn Tree.remove(edit self, rank: Int) -> Slot<Item> {
  edit node = @root else panic("the rank is in the tree")
  middle = node.left.size()
  if rank == middle and node.right.size() == 0 {
    removed = copy node.slot
    self = replace(edit node.left, Tree.new())
    return removed
  }

  removed = if rank < middle {
    node.left.remove(rank)
  } else if rank > middle {
    node.right.remove(rank - middle - 1)
  } else {
    replace(edit node.slot, node.right.remove(0))
  }

  node.rebalance()
  removed
}

// Counts the items that pass a test, which all have to come before those that don't.
pub fn Tree.partition_point(self, passes: fn(Item) -> Bool) -> Size {
  node = @root else return 0
  if passes(node.slot.item) {
    node.left.size() + 1 + node.right.partition_point(passes)
  } else {
    node.left.partition_point(passes)
  }
}

// Returns the items whose ranks are at least `start` and less than `end`.
pub fn Tree.slice(self, start: Int, end: Int) -> List<Item> {
  var items = List<Item>()
  @collect(start, end, edit items)
  items
}

fn Tree.collect(self, start: Int, end: Int, edit items: List<Item>) {
  node = @root else return
  middle = node.left.size()
  if start < middle { node.left.collect(start, min(end, middle), edit items) }
  if start <= middle < end { items.push(node.slot.item) }
  if end > middle + 1 {
    node.right.collect(max(start - middle - 1, 0), end - middle - 1, edit items)
  }
}

// Works out the size and the soonest slot again, from the children's.
fn Node.refresh(edit self) {
  middle = @left.size()
  @size = middle + 1 + @right.size()
  var soonest = @left.soonest()
  if @slot.due is some(time) and is_sooner(time, soonest) {
    soonest = Soonest { time, rank: middle }
  }

  if @right.soonest() is some(other) and is_sooner(other.time, soonest) {
    soonest = Soonest { time: other.time, rank: middle + 1 + other.rank }
  }

  @soonest = soonest
}

fn is_sooner(time: Fraction, soonest: Soonest?) -> Bool {
  if soonest is some(other) { time.is_less_than(other.time) } else { true }
}

// Restores the balance after one insertion or removal. The factors 3 and 2 are the only whole
// numbers for which that always works (Hirai and Yamamoto, "Balancing weight-balanced trees").
fn Node.rebalance(edit self) {
  if @right.weight() > 3 * @left.weight() {
    if edit @right.root is some(heavy) and heavy.left.weight() >= 2 * heavy.right.weight() {
      heavy.rotate_right()
    }

    @rotate_left()
  } else if @left.weight() > 3 * @right.weight() {
    if edit @left.root is some(heavy) and heavy.right.weight() >= 2 * heavy.left.weight() {
      heavy.rotate_left()
    }

    @rotate_right()
  } else {
    @refresh()
  }
}

fn Tree.weight(self) -> Int { @size() + 1 }

// The right child takes this node's place.
fn Node.rotate_left(edit self) {
  var other = @right.root.take() else panic("the heavier side has a node")
  swap(edit @right, edit other.left)
  @refresh()
  swap(edit self, edit other.value)
  @left.root = other
  @refresh()
}

// The left child takes this node's place.
fn Node.rotate_right(edit self) {
  var other = @left.root.take() else panic("the heavier side has a node")
  swap(edit @left, edit other.right)
  @refresh()
  swap(edit self, edit other.value)
  @right.root = other
  @refresh()
}
