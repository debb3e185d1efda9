// The words in which the planner's claims say what a plan promises.
part of planner

// `order` has the qubit in each position before the swaps, and `next_uses` says when each qubit is
// next needed. Each swap moves out the qubit that's needed latest, of the low ones that no earlier
// swap has moved. Every qubit that comes in is needed sooner than every one that goes out.
pub spec fn latest_make_way(
  order: [Size],
  swaps: [Swap],
  next_uses: [Size],
  low_count: Int,
) -> Bool {
  every qubit in order { qubit < next_uses.size }
    and every pair in swaps { pair.low < low_count <= pair.high < order.size }
    and every at, pair in swaps {
      every low in 0..low_count {
        next_uses[order[low]] + Int(low > pair.low) <= next_uses[order[pair.low]]
          or any earlier in 0..at { swaps[earlier].low == low }
      }
    }
    and every leaving in swaps {
      every coming in swaps {
        next_uses[order[coming.high]] < next_uses[order[leaving.low]]
      }
    }
}
