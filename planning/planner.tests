type Qubit = Int where 0 <= it < 6
type FewLow = Int where 2 <= it <= 7

fn need_of(pair: (Qubit, Qubit)?) -> Need {
  (first, second) = pair else return :nothing
  if first == second { :one(first) } else { :two(first, second) }
}

// The model's own reading of a need, which shares nothing with the planner's.
fn names(need: Need) -> List<Int> {
  match need {
    :nothing => []
    :one(target) => [target]
    :two(first, second) => [first, second]
  }
}

fn wait_for(qubit: Int, upcoming: [Need]) -> Int {
  upcoming.find_where(need => names(need).has(qubit)) else upcoming.size
}

// Replays a plan on a plain list, and checks each decision in it.
fn check_plan(needs: [Need], low_count: LowCount) {
  var layout = Layout.new(6), order: List<Size> = [0, 1, 2, 3, 4, 5], done = 0
  for stage in plan(edit layout, needs, low_count) {
    expect stage.start == done
    upcoming = needs[done..]
    var used = Set<Size>()
    for pair in stage.swaps {
      expect pair.low < low_count <= pair.high
      longest_wait = wait_for(order[pair.low], upcoming)
      expect order[..low_count].all(qubit => wait_for(qubit, upcoming) <= longest_wait)
      expect wait_for(order[pair.high], upcoming) < longest_wait
      order.swap(pair.low, pair.high)
      used.extend([pair.low, pair.high])
    }

    expect used.size == 2 * stage.swaps.size
    expect stage.swaps.sorted_by(pair => pair.low).is_sorted_by(pair => pair.high)
    for qubit in needs[done..stage.end].flat_map(names) {
      expect order.first_items(low_count).has(qubit)
    }

    // No order could have made the stage longer, so no plan has fewer stages.
    if stage.end < needs.size {
      expect Set.of(needs[done..stage.end + 1].flat_map(names)).size > low_count
    }

    done = stage.end
  }

  expect done == needs.size and layout.qubit_at == order
}

test "the qubit moved out is the one needed latest" (pairs: List<(Qubit, Qubit)?>, low: FewLow) {
  check_plan(pairs.map(need_of), low)
}

test "every short run of one-qubit operations is planned well" {
  for number in 0..6.pow(4) {
    check_plan(List.filled_by(4, at => Need.one(number / 6.pow(at) % 6)), 2)
  }
}

test "a qubit that's needed later makes way, and comes back" {
  var layout = Layout.new(3)
  expect plan(edit layout, [:one(2), :one(1), :one(0), :one(2)], 2) == [
    Stage { swaps: [Swap { low: 0, high: 2 }], start: 0, end: 2 },
    Stage { swaps: [Swap { low: 1, high: 2 }], start: 2, end: 4 },
  ]
}

test "of qubits that are never needed again, the highest is moved out" {
  var layout = Layout.new(4)
  _ = plan(edit layout, [:one(3)], 3)
  expect layout.qubit_at == [0, 1, 3, 2]
}

test "nothing moves unless it's needed" {
  var layout = Layout.new(4)
  expect plan(edit layout, [], 2).is_empty()
  expect plan(edit layout, [:nothing, :two(1, 0)], 2) == [Stage { swaps: [], start: 0, end: 2 }]
}
