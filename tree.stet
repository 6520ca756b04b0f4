// A list of slots that's read and edited by rank in logarithmic time, and always knows which slot
// is due first. So it serves as the lineup, which is both the order and the queue of crossings, and
// as the agenda, which is the queue of steps.
//
// It's a weight-balanced tree, since ranks need each subtree's size anyway.

import ./fraction { Fraction, order_is_transitive }

pub data Slot<Item: Copy + Owned> { item: Item, due: Fraction? }

// The slot that's due first. Of several that are due together, it's the one with the lowest rank.
pub data Soonest { time: Fraction, rank: Size }

// A place between two items, to search for. Unlike a closure, it can tell a proof what it means.
pub trait Boundary<Item> {
  spec lies_after(self, item: Item) -> Bool
  is_after(self, item: Item) -> Bool
    claim result == @lies_after(item)
}

// The size and the soonest slot are kept outside the box, so that an edit reads only the nodes on
// its path, and not their siblings.
pub type Tree<Item: Copy + Owned> {
  pub readonly size: Size,
  pub readonly soonest: Soonest?,
  root: Box<Node<Item>>?,
}
  claim @size == slots_under(@root).size
  claim is_soonest(@soonest, slots_under(@root))

type Node<Item: Copy + Owned> { left: Tree<Item>, right: Tree<Item>, slot: Slot<Item> }

pub fn Tree.new() -> Tree<Item> {
  claim result.slots().size == 0 and result.has_balance()

  Tree { size: 0, soonest: none, root: none }
}

pub fn Tree.get(self, rank: Int) -> read Item {
  proved require 0 <= rank < @size
  claim identical(result, @slots()[rank].item)

  node = @root else panic("the rank is in the tree")
  middle = node.left.size
  if rank < middle { return node.left.get(rank) }
  if rank > middle { return node.right.get(rank - middle - 1) }
  node.slot.item
}

pub fn Tree.set(edit self, rank: Int, take slot: Slot<Item>) {
  proved require 0 <= rank < @size
  claim identical(@slots(), (old self).slots().with_item_at(rank, old slot))
  claim if (old self).has_balance() { @has_balance() }
  claim terminates

  var node = @take_root()
  middle = node.left.size
  if rank < middle {
    // allow(deep-input): the tree is balanced, so its depth is logarithmic.
    node.left.set(rank, slot)
  } else if rank > middle {
    node.right.set(rank - middle - 1, slot)
  } else {
    node.slot = slot
  }

  self = Tree.of(node)
}

pub fn Tree.insert(edit self, rank: Int, take slot: Slot<Item>) {
  spec before = (old self).slots()
  proved require 0 <= rank <= @size
  claim identical(@slots(), before[..rank] + [old slot] + before[rank..])
  claim if (old self).has_balance() { @has_balance() }
  claim terminates

  if @size == 0 {
    self = Tree.of(Box.of(Node { left: Tree.new(), right: Tree.new(), slot }))
    return
  }

  var node = @take_root()
  middle = node.left.size
  if rank <= middle {
    // allow(deep-input): the tree is balanced, so its depth is logarithmic.
    node.left.insert(rank, slot)
  } else {
    node.right.insert(rank - middle - 1, slot)
  }

  self = Tree.balanced(node)
}

pub fn Tree.remove(edit self, rank: Int) -> Slot<Item> {
  spec before = (old self).slots()
  proved require 0 <= rank < @size
  claim identical(@slots(), before.without(rank)) and identical(result, before[rank])
  claim if (old self).has_balance() { @has_balance() }
  claim terminates

  var node = @take_root()
  middle = node.left.size
  if rank == middle and node.right.size == 0 {
    self = replace(edit node.left, Tree.new())
    return node.slot
  }

  removed = if rank < middle {
    // allow(deep-input): the tree is balanced, so its depth is logarithmic.
    node.left.remove(rank)
  } else if rank > middle {
    node.right.remove(rank - middle - 1)
  } else {
    replace(edit node.slot, node.right.remove(0))
  }

  self = Tree.balanced(node)
  removed
}

// Counts the items before a boundary, which all have to come before those that aren't.
pub fn Tree.count_before(self, boundary: any Boundary<Item>) -> Size {
  claim result <= @size
  claim result == 0 or boundary.lies_after(@slots()[result - 1].item)
  claim result == @size or not boundary.lies_after(@slots()[result].item)

  node = @root else return 0
  if boundary.is_after(node.slot.item) {
    node.left.size + 1 + node.right.count_before(boundary)
  } else {
    node.left.count_before(boundary)
  }
}

// Returns the items whose ranks are at least `start` and less than `end`.
pub fn Tree.slice(self, start: Int, end: Int) -> List<Item> {
  proved require 0 <= start <= end <= @size
  claim identical(result, @slots()[start..end].map(slot => slot.item))

  var items = List<Item>()
  @collect(start, end, edit items)
  items
}

fn Tree.collect(self, start: Int, end: Int, edit items: List<Item>) {
  proved require 0 <= start <= end <= @size
  claim identical(items, old items + @slots()[start..end].map(slot => slot.item))

  node = @root else return
  middle = node.left.size
  if start < middle { node.left.collect(start, min(end, middle), edit items) }
  if start <= middle < end { items.push(node.slot.item) }
  if end > middle + 1 {
    node.right.collect(max(start - middle - 1, 0), end - middle - 1, edit items)
  }
}

// Leaves the tree empty.
fn Tree.take_root(edit self) -> Box<Node<Item>> {
  proved require @size > 0
  claim identical(result.slots(), (old self).slots())

  replace(edit self, Tree.new()).root else panic("an empty tree has no root")
}

// Makes a tree of a node, by working out the size and the soonest slot from its children's.
fn Tree.of(take node: Box<Node<Item>>) -> Tree<Item> {
  claim identical(result.slots(), (old node).slots())
  claim result.root is some(root) and identical(root, old node)

  middle = node.left.size
  size = Size.of(middle + 1 + node.right.size) else too_many_slots()
  var soonest = copy node.left.soonest
  if node.slot.due is some(time) and is_sooner(time, soonest) {
    soonest = Soonest { time, rank: middle }
  }

  spec so_far = soonest
  if node.right.soonest is some(other) and is_sooner(other.time, soonest) {
    soonest = Soonest { time: other.time, rank: middle + 1 + other.rank }
  }

  proof soonest_of_join(
    so_far,
    node.left.slots() + [node.slot],
    node.right.soonest,
    node.right.slots(),
    soonest,
  )

  Tree { size, soonest, root: node }
}

// This has a name so that a claim can allow this one panic.
pub fn too_many_slots() -> never { panic("no memory holds more slots than a Size can count") }

fn is_sooner(time: Fraction, soonest: Soonest?) -> Bool {
  if soonest is some(other) { time.is_less_than(other.time) } else { true }
}

// Makes a balanced tree of a node that has had one insertion or removal. The factors 3 and 2 are
// the only whole numbers for which that always works (Hirai and Yamamoto, "Balancing
// weight-balanced trees").
fn Tree.balanced(take node: Box<Node<Item>>) -> Tree<Item> {
  claim identical(result.slots(), (old node).slots())
  claim if (old node).is_one_off_balance() { result.has_balance() }

  if node.right.weight() > 3 * node.left.weight() {
    if node.right.root is some(heavy) and heavy.left.weight() >= 2 * heavy.right.weight() {
      node.right = Tree.rotated_right(node.right.take_root())
    }

    return Tree.rotated_left(node)
  }

  if node.left.weight() > 3 * node.right.weight() {
    if node.left.root is some(heavy) and heavy.right.weight() >= 2 * heavy.left.weight() {
      node.left = Tree.rotated_left(node.left.take_root())
    }

    return Tree.rotated_right(node)
  }

  Tree.of(node)
}

fn Tree.weight(self) -> Int { @size + 1 }

// The node's right child takes its place.
fn Tree.rotated_left(take node: Box<Node<Item>>) -> Tree<Item> {
  proved require node.right.size > 0
  claim identical(result.slots(), (old node).slots())

  var top = node.right.take_root()
  swap(edit node.right, edit top.left)
  top.left = Tree.of(node)
  Tree.of(top)
}

// The node's left child takes its place.
fn Tree.rotated_right(take node: Box<Node<Item>>) -> Tree<Item> {
  proved require node.left.size > 0
  claim identical(result.slots(), (old node).slots())

  var top = node.left.take_root()
  swap(edit node.left, edit top.right)
  top.right = Tree.of(node)
  Tree.of(top)
}

// The claims are written in terms of these definitions.

// The list that the tree stands for.
pub spec fn Tree.slots(self) -> [Slot<Item>] { slots_under(@root) }

spec fn Node.slots(self) -> [Slot<Item>] { @left.slots() + [@slot] + @right.slots() }

spec fn slots_under<Item: Copy + Owned>(root: Box<Node<Item>>?) -> [Slot<Item>] {
  node = root else return []
  slots_under(node.left.root) + [node.slot] + slots_under(node.right.root)
}

// At every node, neither side weighs more than three times the other.
pub spec fn Tree.has_balance(self) -> Bool {
  node = @root else return true
  are_in_proportion(node.left.size, node.right.size)
    and node.left.has_balance()
    and node.right.has_balance()
}

spec fn are_in_proportion(left_size: Int, right_size: Int) -> Bool {
  left_size + 1 <= 3 * (right_size + 1) and right_size + 1 <= 3 * (left_size + 1)
}

// Both sides are balanced, and were in proportion until one of them gained or lost a slot.
spec fn Node.is_one_off_balance(self) -> Bool {
  (left, right) = (@left.size, @right.size)
  @left.has_balance()
    and @right.has_balance()
    and (are_in_proportion(left - 1, right)
      or are_in_proportion(left + 1, right)
      or are_in_proportion(left, right - 1)
      or are_in_proportion(left, right + 1))
}

// No slot is due before the soonest one, and none of a lower rank is due with it. There's none only
// if no slot is ever due.
pub spec fn is_soonest<Item: Copy + Owned>(soonest: Soonest?, slots: [Slot<Item>]) -> Bool {
  first = soonest else return every slot in slots { slot.due is none }
  first.rank < slots.size and slots[first.rank].due == first.time and every rank, slot in slots {
    if slot.due is some(time) { is_no_sooner(time, rank, first) }
  }
}

pub spec fn is_no_sooner(time: Fraction, rank: Int, first: Soonest) -> Bool {
  if rank < first.rank { first.time.is_below(time) } else { not time.is_below(first.time) }
}

// The soonest slot of two lists is the sooner of their own.
proof fn soonest_of_join<Item: Copy + Owned>(
  left: Soonest?,
  lefts: [Slot<Item>],
  right: Soonest?,
  rights: [Slot<Item>],
  both: Soonest?,
) {
  require is_soonest(left, lefts), is_soonest(right, rights)
  require if right is some(b) and (left is none or (left is some(a) and b.time.is_below(a.time))) {
    both is some(first) and first.time == b.time and first.rank == lefts.size + b.rank
  } else {
    both == left
  }

  claim is_soonest(both, lefts + rights)

  if left is some(a) and right is some(b) {
    prove every rank, slot in lefts + rights {
      if slot.due is some(time) and both is some(first) { is_no_sooner(time, rank, first) }
    } by {
      if slot.due is some(time) { order_is_transitive(b.time, a.time, time) }
    }
  }
}
