// Keeps track of where every qubit is. A *position* is one bit of an index into the state, and
// qubit q starts at position q.

// Two positions whose qubits trade places.
pub data Swap { low: Size, high: Size } where low < high

// No position is in two of the swaps, so they can all be made at once.
pub spec fn are_disjoint(swaps: [Swap]) -> Bool {
  every at, pair in swaps {
    every other in 0..at {
      not pair.has(swaps[other].low) and not pair.has(swaps[other].high)
    }
  }
}

pub spec fn Swap.has(self, position: Int) -> Bool { position == @low or position == @high }

// Where the qubit that ends up in this position was before the swaps.
pub spec fn source_of(position: Int, swaps: [Swap]) -> Int {
  claim result == position or any pair in swaps { pair.has(position) }
  claim result == position or any pair in swaps { pair.has(result) }

  pair = swaps.last() else return position
  before = if pair.has(position) { pair.low + pair.high - position } else { position }
  source_of(before, swaps[..swaps.size - 1])
}

// `order` has the qubit in each position. This is what it becomes after the swaps, one at a time.
pub spec fn swapped(order: [Size], swaps: [Swap]) -> [Size] {
  claim result.size == order.size

  pair = swaps.last() else return order
  before = swapped(order, swaps[..swaps.size - 1])
  if pair.high >= order.size { return before }
  before.with_item_at(pair.low, before[pair.high]).with_item_at(pair.high, before[pair.low])
}

pub type Layout { pub readonly qubit_at: List<Size>, pub readonly position_of: List<Size> }
  // Each list undoes the other, so no qubit is lost, and no two share a position.
  claim @qubit_at.size == @position_of.size
  claim every position, qubit in @qubit_at {
    qubit < @position_of.size and @position_of[qubit] == position
  }
  claim every qubit, position in @position_of {
    position < @qubit_at.size and @qubit_at[position] == qubit
  }

pub spec fn Layout.is_original(self) -> Bool {
  every position, qubit in @qubit_at { qubit == position }
}

pub fn Layout.new(qubit_count: Size) -> Layout {
  claim result.qubit_count() == qubit_count and result.is_original()

  in_order: List<Size> = List.filled_by(qubit_count, qubit => qubit)
  Layout { qubit_at: in_order, position_of: in_order }
}

pub fn Layout.qubit_count(self) -> Size { @qubit_at.size }

pub fn Layout.is_in_order(self) -> Bool {
  claim result == @is_original()

  every position, qubit in @qubit_at { qubit == position }
}

pub fn Layout.swap(edit self, pair: Swap) {
  require pair.high < @qubit_count()
  claim @qubit_count() == (old self).qubit_count()
  claim @qubit_at[pair.low] == (old @qubit_at)[pair.high]
  claim @qubit_at[pair.high] == (old @qubit_at)[pair.low]
  claim every position, qubit in @qubit_at {
    position == pair.low or position == pair.high or qubit == (old @qubit_at)[position]
  }

  @qubit_at.swap(pair.low, pair.high)
  @position_of[@qubit_at[pair.low]] = pair.low
  @position_of[@qubit_at[pair.high]] = pair.high
}

pub fn Layout.swap_all(edit self, swaps: [Swap]) {
  claim @qubit_at == swapped(old @qubit_at, swaps)

  for pair in swaps { @swap(pair) }
}

// Sends every qubit home, and returns the swaps that do so. Each of the two rounds uses a position
// at most once, so it takes just one pass over the state. Either may be empty.
pub fn Layout.restore(edit self) -> [List<Swap>; 2] {
  claim @qubit_count() == (old self).qubit_count() and @is_original()
  claim @qubit_at == swapped(swapped(old @qubit_at, result[0]), result[1])

  first = @reflect_cycles()
  var second = List<Swap>()
  for home in 0..@qubit_count() {
    // Earlier qubits are already home, so this one can only be further up.
    invariant every position in 0..home { @qubit_at[position] == position }

    if @position_of[home] == home { continue }
    pair = Swap { low: home, high: @position_of[home] }
    @swap(pair)
    second.push(pair)
  }

  [first, second]
}

// The qubits on a cycle all have to move one step around it, and any rotation is two reflections.
// This makes the first, which leaves each qubit at home, or one swap from it.
fn Layout.reflect_cycles(edit self) -> List<Swap> {
  claim @qubit_at == swapped(old @qubit_at, result)

  var swaps = List<Swap>()
  for cycle in @cycles() {
    for step in 1..(cycle.size + 1) / 2 {
      (ahead, behind) = (cycle[step], cycle[cycle.size - step])
      swaps.push(Swap { low: min(ahead, behind), high: max(ahead, behind) })
    }
  }

  @swap_all(swaps)
  swaps
}

// In a cycle, each position is followed by the home of the qubit that's in it.
fn Layout.cycles(self) -> List<List<Size>> {
  claim terminates

  var cycles = List<List<Size>>(), is_seen = List.filled(@qubit_count(), false)
  for start in 0..@qubit_count() {
    if is_seen[start] { continue }
    var cycle = List<Size>(), position: Size = start
    while not is_seen[position] {
      decreases is_seen.count(seen => not seen)

      is_seen[position] = true
      cycle.push(position)
      position = @qubit_at[position]
    }

    cycles.push(cycle)
  }

  cycles
}
