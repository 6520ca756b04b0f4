fn Tree.is_balanced(self) -> Bool {
  node = @root else return true
  node.left.weight() <= 3 * node.right.weight()
    and node.right.weight() <= 3 * node.left.weight()
    and node.left.is_balanced()
    and node.right.is_balanced()
}

// With so few times, several slots are often due together.
type Time = Int where 0 <= it <= 3
type Edit = insert(u8, Time?) | set(u8, Time?) | remove(u8)

fn slot_of(item: Int, due: Time?) -> Slot<Int> {
  Slot { item, due: due.map(time => Fraction(time)) }
}

fn first_due(slots: [Slot<Int>]) -> Soonest? {
  for time in 0..=3 {
    if slots.find_where(slot => slot.due == Fraction(time)) is some(rank) {
      return Soonest { time: Fraction(time), rank }
    }
  }

  none
}

test "a tree agrees with a plain list, and stays balanced" (start: List<Time?>, edits: List<Edit>) {
  var tree = Tree<Int>.new(), model = List<Slot<Int>>()
  for item, change in start.map(due => Edit.insert(0, due)) + edits {
    match change {
      :insert(pick, due) => {
        rank = Int(pick) % (model.size + 1)
        tree.insert(rank, slot_of(item, due))
        model.insert(rank, slot_of(item, due))
      }
      :set(pick, due) => if not model.is_empty() {
        rank = Int(pick) % model.size
        tree.set(rank, slot_of(item, due))
        model[rank] = slot_of(item, due)
      }
      :remove(pick) => if not model.is_empty() {
        rank = Int(pick) % model.size
        expect tree.remove(rank) == model.remove(rank)
      }
    }

    expect tree.size == model.size and tree.is_balanced()
    expect tree.soonest == first_due(model)
    expect List.filled_by(model.size, rank => copy tree.get(rank)) == model.map(slot => slot.item)
  }
}

fn counting_to(size: Int) -> Tree<Int> {
  var tree = Tree<Int>.new()
  for item in 0..size { tree.insert(item, slot_of(item, none)) }
  tree
}

data Limit { end: Int }

Limit is Boundary<Int> {
  spec fn lies_after(self, item: Int) -> Bool { item < @end }
  fn is_after(self, item: Int) -> Bool { item < @end }
}

test "every slice and boundary of a small tree is right" {
  tree = counting_to(12)
  end = each(0..=12)
  start = each(0..=end)
  expect tree.slice(start, end) == List.filled_by(end - start, offset => start + offset)
  expect tree.count_before(Limit { end }) == end
}

test "a large tree stays balanced, wherever it's edited" {
  quarter = each(0..=4)
  var tree = Tree<Int>.new()
  for item in 0..2000 { tree.insert(item * quarter / 4, slot_of(item, none)) }
  for last in reverse 0..2000 {
    if last % 50 == 0 { expect tree.is_balanced() }
    _ = tree.remove(last * quarter / 4)
  }

  expect tree.size == 0
}
