// Collars sorted into sets. Two collars are in the same set if they have the same label.

pub type Partition { pub readonly labels: List<Size> }
  claim every label in @labels { label < @labels.size }

// Starts each collar in a set of its own.
pub fn Partition.new(count: Size) -> Partition {
  claim result.labels.size == count
  claim every collar in 0..count { result.labels[collar] == collar }

  Partition { labels: List.filled_by(count, collar => collar) }
}

// This is asked of every pair at every hour. It's inline so that its indexes are proved there.
pub inline fn Partition.are_joined(self, a: Size, b: Size) -> Bool { @labels[a] == @labels[b] }

// No set has both a collar on this side and one that isn't.
pub spec fn Partition.respects(self, side: Set<Size>) -> Bool {
  every a in 0..@labels.size {
    every b in 0..@labels.size {
      if @are_joined(a, b) { side.has(a) == side.has(b) }
    }
  }
}

// Sets have only been joined since `earlier`, so each pair that was in one set still is.
pub spec fn grew(earlier: Partition, later: Partition) -> Bool {
  later.labels.size == earlier.labels.size and every a in 0..earlier.labels.size {
    every b in 0..earlier.labels.size {
      if earlier.are_joined(a, b) { later.are_joined(a, b) }
    }
  }
}

// Returns the size of each collar's set.
pub fn Partition.sizes(self) -> List<Int> {
  var by_label = List.filled(@labels.size, 0)
  for label in @labels { by_label[label] += 1 }
  @labels.map(label => by_label[label])
}

// Merges the sets of two collars.
pub fn Partition.join(edit self, a: Size, b: Size) {
  require a < @labels.size, b < @labels.size
  claim @labels.size == old @labels.size
  claim every collar in 0..@labels.size {
    was = (old @labels)[collar]
    @labels[collar] == if was == (old @labels)[b] { (old @labels)[a] } else { was }
  }

  (kept, replaced) = (@labels[a], @labels[b])
  for edit label in @labels {
    label = if label == replaced { kept } else { label }
  }
}

test "joining two collars joins their whole sets, and no others" {
  var sets = Partition.new(5)
  sets.join(0, 1)
  sets.join(3, 2)
  sets.join(1, 2)
  expect sets.are_joined(0, 3) and not sets.are_joined(3, 4)
  expect sets.sizes() == [4, 4, 4, 4, 1]
}
