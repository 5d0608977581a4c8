// Places things in a column, in order, as near as they can be to where they'd like to be.

pub data Item { wish: Int, height: Size }  // `wish` is where its top would be if it were alone

// Neighbours that pushed each other aside. `total` adds up where each would have the column start.
data Clump { total: Int, count: Int }

// Returns each item's top.
pub fn stack(items: [Item], ceiling: Int) -> List<Int> {
  claim result.size == items.size
  claim every top in result { top >= ceiling }

  // Nothing overlaps, and the order is kept.
  claim every lower in 0..items.size {
    every upper in 0..lower { result[upper] + items[upper].height <= result[lower] }
  }

  ideal = balanced(items)
  var tops = List<Int>(), free = ceiling
  for at, item in items {
    top = max(ideal[at], free)
    tops.push(top)
    free = top + item.height
  }

  tops
}

// Items that collide move as one clump, to the average of their wishes, so that they share the
// detour. This is isotonic regression, by pooling adjacent violators.
fn balanced(items: [Item]) -> List<Int> {
  var clumps = List<Clump>(), offsets = List<Int>(), offset = 0
  for item in items {
    var clump = Clump { total: item.wish - offset, count: 1 }
    while clumps.last() is some(above) and above.start() > clump.start() {
      clump = Clump { total: above.total + clump.total, count: above.count + clump.count }
      _ = clumps.pop()
    }

    clumps.push(clump)
    offsets.push(offset)
    offset += item.height
  }

  starts = clumps.flat_map(clump => List.filled(clump.count, clump.start()))
  List.filled_by(items.size, at => starts[at] + offsets[at])
}

fn Clump.start(self) -> Int { @total.floor_div(@count) }
